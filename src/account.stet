// The written account of the area that a plan leaves uncovered.
import unicode
import ./coverage { Coverage, Tally }
import ./geometry { Metres }
import ./grid { origin_number }
import ./plan { Plan }
import ./stretches { Loss }
import ./survey { Survey, Zone }

pub fn text(plan: Plan, coverage: Coverage) -> Text {
  survey = plan.survey
  zones = survey.zones
  var sections: List<Text> = [introduction(plan, coverage), totals(survey, coverage)]
  if not zones.is_empty() { sections.push(losses_by_zone(survey, coverage)) }
  if not coverage.gaps.is_empty() { sections.push(gap_list(zones, coverage)) }
  sections.join("\n")
}

pub fn summary(plan: Plan, coverage: Coverage) -> Text {
  lines = plan.lines.size.with_noun("line")
  points = coverage.covered.points.with_noun("point")
  uncovered = coverage.uncovered()
  "{plan.survey.name}: {lines}, {points}, {area(uncovered.area)} m² uncovered ({share(uncovered, coverage)})"
}

fn introduction(plan: Plan, coverage: Coverage) -> Text {
  survey = plan.survey
  """
    {summary(plan, coverage)}

    Line {origin_number}, point {origin_number} is at {plan.grid.origin}, and the heading is {survey.heading}°.
    Lines are {length(survey.line_spacing)} apart, and points {length(survey.point_spacing)}.
    The ship sails {distances(plan)}.

    """
}

fn distances(plan: Plan) -> Text {
  lines = "{length(plan.lines.sum(line => line.length(plan.grid)))} of lines"
  approaches = "{length(plan.lines.sum(line => line.approach))} of approaches"
  if not plan.survey.has_run_out() { return "{lines}, and {approaches}" }
  "{lines}, {approaches}, and {length(plan.lines.sum(line => line.run_out))} of run-outs"
}

fn totals(survey: Survey, coverage: Coverage) -> Text {
  var parts: List<(Text, Tally)> = [
    ("Inside the boundary", coverage.whole()),
    ("Covered", coverage.covered),
    ("Uncovered", coverage.uncovered()),
    ("  in a zone or its margin", coverage.lost(loss => loss is :in_zone(_))),
    ("  no room for an approach", coverage.lost(loss => loss is :no_approach(_))),
  ]

  if survey.has_run_out() {
    parts.push(("  no room for a run-out", coverage.lost(loss => loss is :no_run_out(_))))
  }

  parts.push(("  too short to use", coverage.lost(loss => loss is :too_short)))
  parts.push(("  fringe of the boundary", coverage.fringe()))

  var rows: List<List<Text>> = [["Area", "Points", "m²", "Share"]]
  for (title, tally) in parts {
    rows.push([title, tally.points.with_commas(), area(tally.area), share(tally, coverage)])
  }

  unicode.format_table(rows, [:left, :right, :right, :right])
}

fn losses_by_zone(survey: Survey, coverage: Coverage) -> Text {
  var titles: List<Text> = ["Zone", "m² in zone", "m² for approaches"]
  if survey.has_run_out() { titles.push("m² for run-outs") }

  areas = coverage.areas_lost()
  var rows: List<List<Text>> = [titles]
  for index, zone in survey.zones {
    var losses: List<Loss> = [:in_zone(index), :no_approach(index)]
    if survey.has_run_out() { losses.push(:no_run_out(index)) }
    rows.push([zone.name] + losses.map(loss => area(areas.get(loss) else 0.0)))
  }

  unicode.format_table(rows, [:left, :right, :right, :right])
}

fn gap_list(zones: [Zone], coverage: Coverage) -> Text {
  var rows: List<List<Text>> = [["Line", "From", "To", "Points", "m²", "Reason"]]
  for (gap, lost) in coverage.gaps {
    numbers = [gap.line, gap.low, gap.high, lost.points].map(number => "{number}")
    rows.push(numbers + [area(lost.area), reason(zones, gap.loss)])
  }

  unicode.format_table(rows, [:right, :right, :right, :right, :right])
}

pub fn reason(zones: [Zone], loss: Loss) -> Text {
  match loss {
    :in_zone(zone) => "in {zones[zone].name} or its margin"
    :no_approach(zone) => "approach blocked by {zones[zone].name}"
    :no_run_out(zone) => "run-out blocked by {zones[zone].name}"
    :too_short => "too short to use"
  }
}

pub fn length(millimetres: Int) -> Text {
  "{Metres.units(millimetres).text().without_trailing_zeros().with_commas()} m"
}

fn area(square_metres: F64) -> Text { square_metres.to_fixed(0).with_commas() }

fn share(tally: Tally, coverage: Coverage) -> Text {
  // A boundary that's under a millimetre wide can be rounded to no area at all.
  if coverage.boundary_area == 0.0 { return "-" }
  "{(100.0 * tally.area / coverage.boundary_area).to_fixed(2)}%"
}
