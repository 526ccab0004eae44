// The written account of the area that a plan leaves uncovered.
import unicode
import ./coverage { Coverage, Tally }
import ./geometry { Metres }
import ./grid { origin_number }
import ./plan { Plan }
import ./stretches { Loss }
import ./survey { Survey, Zone }

// How the account words each kind of loss: as a row of the totals, as a column of the zones' table
// if it's a zone's doing, and as the reason for a gap.
table Cause | row: Str                  | column: Str?        | reason: Str {
  in_zone   | "in a zone or its margin" | "m² in zone"        | "in ZONE or its margin"
  approach  | "no room for an approach" | "m² for approaches" | "approach blocked by ZONE"
  run_out   | "no room for a run-out"   | "m² for run-outs"   | "run-out blocked by ZONE"
  too_short | "too short to use"        | none                | "too short to use"
}

// A loss's cause, and the index of the zone that it's charged to, if there is one.
data Charge { cause: Cause, zone: Size? }

fn Charge.new(loss: Loss) -> Charge {
  match loss {
    :in_zone(zone) => Charge { cause: :in_zone, zone }
    :no_approach(zone) => Charge { cause: :approach, zone }
    :no_run_out(zone) => Charge { cause: :run_out, zone }
    :too_short => Charge { cause: :too_short, zone: none }
  }
}

fn causes_in(survey: Survey) -> List<Cause> {
  Cause.all.filter(cause => cause != :run_out or survey.has_run_out())
}

pub fn text(plan: Plan, coverage: Coverage) -> Text {
  survey = plan.survey
  zones = survey.zones
  var sections: List<Text> = [introduction(plan, coverage), totals(survey, coverage)]
  if not zones.is_empty() { sections.push(losses_by_zone(survey, coverage)) }
  if not coverage.gaps.is_empty() { sections.push(gap_list(zones, coverage)) }
  sections.join("\n")
}

pub fn summary(plan: Plan, coverage: Coverage) -> Text {
  lines = plan.lines.size.with_noun("line")
  points = coverage.covered.points.with_noun("point")
  uncovered = coverage.uncovered()
  "{plan.survey.name}: {lines}, {points}, {area(uncovered.area)} m² uncovered ({share(uncovered, coverage)})"
}

fn introduction(plan: Plan, coverage: Coverage) -> Text {
  survey = plan.survey
  """
    {summary(plan, coverage)}

    Line {origin_number}, point {origin_number} is at {plan.grid.origin}, and the heading is {survey.heading}°.
    Lines are {length(survey.line_spacing)} apart, and points {length(survey.point_spacing)}.
    The ship sails {distances(plan)}.

    """
}

fn distances(plan: Plan) -> Text {
  lines = "{length(plan.lines.sum(line => line.length(plan.grid)))} of lines"
  approaches = "{length(plan.lines.sum(line => line.approach))} of approaches"
  if not plan.survey.has_run_out() { return "{lines}, and {approaches}" }
  "{lines}, {approaches}, and {length(plan.lines.sum(line => line.run_out))} of run-outs"
}

fn totals(survey: Survey, coverage: Coverage) -> Text {
  var parts: List<(Text, Tally)> = [
    ("Inside the boundary", coverage.whole()),
    ("Covered", coverage.covered),
    ("Uncovered", coverage.uncovered()),
  ]

  for cause in causes_in(survey) {
    parts.push(("  {cause.row}", coverage.lost(loss => Charge(loss).cause == cause)))
  }

  parts.push(("  fringe of the boundary", coverage.fringe()))

  var rows: List<List<Text>> = [["Area", "Points", "m²", "Share"]]
  for (title, tally) in parts {
    rows.push([title, tally.points.with_commas(), area(tally.area), share(tally, coverage)])
  }

  unicode.format_table(rows, [:left, :right, :right, :right])
}

fn losses_by_zone(survey: Survey, coverage: Coverage) -> Text {
  var areas = Map<Charge, F64>()
  for (gap, lost) in coverage.gaps { areas.get_or_insert(Charge(gap.loss), 0.0) += lost.area }

  causes = causes_in(survey).filter(cause => cause.column is not none)
  var rows: List<List<Text>> = [["Zone"] + causes.filter_map(cause => Text(try cause.column))]
  for index, zone in survey.zones {
    cells = causes.map(cause => area(areas.get(Charge { cause, zone: index }) else 0.0))
    rows.push([zone.name] + cells)
  }

  unicode.format_table(rows, [:left, :right, :right, :right])
}

fn gap_list(zones: [Zone], coverage: Coverage) -> Text {
  var rows: List<List<Text>> = [["Line", "From", "To", "Points", "m²", "Reason"]]
  for (gap, lost) in coverage.gaps {
    numbers = [gap.line, gap.low, gap.high, lost.points].map(number => "{number}")
    rows.push(numbers + [area(lost.area), reason(zones, gap.loss)])
  }

  unicode.format_table(rows, [:right, :right, :right, :right, :right])
}

pub fn reason(zones: [Zone], loss: Loss) -> Text {
  Charge { cause, zone } = Charge(loss)
  if zone is some(index) { cause.reason.replace("ZONE", zones[index].name) } else { cause.reason }
}

pub fn length(millimetres: Int) -> Text {
  "{Metres.units(millimetres).text().without_trailing_zeros().with_commas()} m"
}

fn area(square_metres: F64) -> Text { square_metres.to_fixed(0).with_commas() }

fn share(tally: Tally, coverage: Coverage) -> Text {
  // A boundary that's under a millimetre wide can be rounded to no area at all.
  if coverage.boundary_area == 0.0 { return "-" }
  "{(100.0 * tally.area / coverage.boundary_area).to_fixed(2)}%"
}
