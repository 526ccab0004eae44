import random
import ./coverage { Coverage }
import ./model
import ./picture { Picture, Pixel }
import ./polygon { Polygon }
import ./samples {
  arm, at, block, circle, crowded_survey, random_survey, reef, ring, ring_mm, strip,
}
import ./survey { Survey }

// With this cable, the map spans 1,800 m, at 2 m to a pixel.
fn drawn(zones: [Zone]) -> Text {
  svg(Plan(Survey { ..strip(zones), name: "A <&> B", cable_length: 800_000 })).text()
}

test "a line and its approach are drawn to scale, with north at the top" {
  map = drawn([])
  expect map.contains("<polyline points='450.00,550.00 450.00,50.00'><title>L1001_P1001<")
  expect map.contains("<polyline points='450.00,950.00 450.00,550.00'><title>Approach to L1001_")
  expect map.contains(">1003</text>") and map.contains(`width="50.00"`) and map.contains(">100 m<")
}

test "zones are drawn with their margins and the gaps that they cause" {
  map = drawn([circle(150, 900, radius: 20, margin: 30), reef([(0, 0), (9, 0), (0, 9)], margin: 7)])
  expect map.contains("cx='500.00' cy='100.00' r='25.00'") and map.contains("r='10.00'")
  expect map.contains("stroke-width='7.00'><title>Reef<")
  expect map.contains("Line 1002, points 1035 to 1039: in Rig or its margin")
}

// The map spans 106 km, so a hundredth of a pixel is over a metre.
fn well(zone: Zone) -> Survey {
  Survey {
    ..block([zone]),
    name: "Well",
    boundary: ring([(0, 0), (100_000, 0), (100_000, 80_000), (0, 80_000)]),
    origin: none,
    point_spacing: 250_000,
    cable_length: 6_000_000,
    min_line_length: 6_000_000,
  }
}

// The name that the map gives for a zone or a margin at this position, if it shows one there.
fn Shading.name_at(self, position: Position, ink: Ink) -> Text? {
  @picture.at(@view.pixel(position)).last_where(((fill, _)) => fill == ink.colour).map(top => top.1)
}

test "a wellhead half a metre across is marked, with a margin 4 km across" {
  (north, summary) = each(
    (82_500, "Well: 160 lines, 64,160 points, 0 m² uncovered (0.00%)"),
    (40_000, "Well: 168 lines, 63,868 points, 36,500,000 m² uncovered (0.46%)"),
  )

  site = at(30_000, north)
  square = ring_mm([(0, 0), (500, 0), (500, 500), (0, 500)].map(((eastward, northward)) => {
    (site.east + eastward, site.north + northward)
  }))

  wellhead = Zone { name: "Wellhead", shape: :polygon(square), margin: 2_000_000 }
  plan = Plan(well(wellhead))
  expect account.summary(plan, Coverage(plan)) == summary

  shading = Shading(plan)
  expect shading.name_at(site, :zone) == "Wellhead"
  for (eastward, northward) in [(1, 0), (0, 1), (-1, 0), (0, -1)] {
    inside = at(30_000 + 1995 * eastward, north + 1995 * northward)
    outside = at(30_000 + 2005 * eastward, north + 2005 * northward)
    expect shading.name_at(inside, :margin) == "Wellhead"
    expect shading.name_at(outside, :margin) is none
  }
}

fn any_length(edit rng: random.Rng) -> Int { 1 + rng.below(Int(10).pow(rng.below(8))) }

fn moved(position: Position, distance: Int, angle: F64) -> Position {
  Position {
    east: position.east + (F64(distance) * angle.sin()).round().to_int_clamped(-distance, distance),
    north: position.north
      + (F64(distance) * angle.cos()).round().to_int_clamped(-distance, distance),
  }
}

fn is_within(position: Position, zone: Zone, margin: Size) -> Bool {
  model.touches(position, position, Zone { ..zone, margin })
}

// A pixel of this map is 118 m. Nothing is drawn under a pixel wide, so that it can be seen.
test "every zone is marked, with its margin to scale and its name, however small or thin" (
  seed: u32,
) {
  set_time_limit(120s)
  var rng = random.new(seed)
  site = Position { east: rng.below(100_000_000), north: rng.below(80_000_000) }
  angle = rng.float() * 7.0
  (length, width) = (any_length(edit rng), any_length(edit rng))
  corners = [site, moved(site, length, angle), moved(site, width, angle + 1.0 + rng.float())]
  triangle = Polygon(corners[..]) catch _ { return }  // The program refuses a flat one.
  zone = Zone {
    name: "Wreck",
    shape: each(:polygon(triangle), :circle(site, length)),
    margin: each(0, any_length(edit rng), 2_000_000),
  }

  shading = Shading(Plan(Survey { ..well(zone), line_spacing: 20_000_000 }))
  expect shading.name_at(site, :zone) == "Wreck"
  for corner in corners {
    for distance in [zone.reach() - 20_000, zone.reach() + 20_000, zone.reach() + 140_000] {
      position = moved(corner, max(distance, 0), rng.float() * 7.0)
      if is_within(position, zone, max(zone.margin - 15_000, 0)) {
        expect shading.name_at(position, :margin) == "Wreck"
      } else if not is_within(position, zone, max(zone.margin + 15_000, 135_000)) {
        expect shading.name_at(position, :margin) is none
      }
    }
  }
}

test "a name can't break the markup" { expect drawn([]).contains("A &lt;&amp;&gt; B") }

// Line 1002 is sailed west, and is broken by the rig. The map spans 12 km, at 75 pixels to each,
// with east 5,000 and north 1,000 at its centre.
fn rig() -> Plan {
  Plan(Survey { ..block([circle(5000, 1500, radius: 100, margin: 110)]), alternate: true })
}

test "an approach is drawn to its line's first point, even if that's its highest" {
  plan = rig()
  expect account.summary(plan, Coverage(plan))
    == "Block: 6 lines, 1,948 points, 712,500 m² uncovered (2.85%)"

  // From east 11,000 to 10,000, at north 1,500.
  expect svg(plan).text().contains("'950.00,462.50 875.00,462.50'><title>Approach to L1002_P1401<")
}

test "a run-out is drawn from its line's last point, in a colour of its own that's in the key" {
  map = svg(Plan(Survey { ..rig().survey, run_out: 400_000 })).text()
  colour = Ink.run_out.colour
  expect Ink.all.count(ink => ink.colour == colour) == 1

  // From east 5,625 to 5,225, at north 1,500.
  group = (map.cut_text("stroke=\"{colour}\"").1 else "").cut_text("</g>").0
  expect group.contains("'546.88,462.50 516.88,462.50'><title>Run-out from L1002_P1401<")
  expect group.count("Run-out from") == 6 and map.count("Run-out from") == 6
  expect map.contains("fill=\"{colour}\"/>\n<text x=\"334\" y=\"1080\">Run-out<")
  expect map.contains("<text x=\"900\" y=\"1080\">Boundary<")
}

test "either way, each piece has an arrowhead that points from its first point to its last" (
  seed: u32,
) {
  plan = Plan(crowded_survey(seed))
  view = View(plan)
  arrowheads = Picture(svg(plan).xml()).patches.filter(patch => patch.fill == Ink.line.colour)
  expect arrowheads.size == plan.lines.size

  for index, line in plan.lines {
    first = view.pixel(plan.grid.point_position(line.line, line.first_point()))
    last = view.pixel(plan.grid.point_position(line.line, line.last_point()))
    (east, south) = (last.x - first.x, last.y - first.y)
    length = east.hypot(south)

    // Each corner's pixels ahead of the piece's middle, and to the side of it.
    corners = arrowheads[index].rings[0].map(corner => {
      (x, y) = (corner.x - first.x - east / 2.0, corner.y - first.y - south / 2.0)
      (((x * east + y * south) / length).round(), ((y * east - x * south) / length).abs().round())
    })

    expect corners == [(6.0, 0.0), (-6.0, 4.0), (-6.0, 4.0)]
  }
}

test "the view holds every approach and run-out whole" (seed: u32) {
  sample = random_survey(seed)
  plan = Plan(Survey {
    ..sample,
    cable_length: each(sample.cable_length, 5_000_000),
    run_out: each(sample.run_out, 9_000_000),
  })

  view = View(plan)
  for track in plan.lines.map(line => line.track(plan.grid)) {
    for end in [track.from, track.to] {
      expect [view.x(F64(end.east)), view.y(F64(end.north))].all(
        text => text.to_float() is some(pixels) and 49.9 < pixels < 950.1
      )
    }
  }
}

test "a gap is shaded over its own points' cells" {
  map = svg(rig()).text()

  // From north 1,750 to 1,250, and from east 3,787.5 to 4,787.5 and on to 5,212.5.
  expect map.contains(
    "'409.06,443.75 484.06,443.75 484.06,481.25 409.06,481.25'>"
      + "<title>Line 1002, points 1153 to 1192: approach blocked by Rig<"
  )

  expect map.contains(
    "'484.06,443.75 515.94,443.75 515.94,481.25 484.06,481.25'>"
      + "<title>Line 1002, points 1193 to 1209: in Rig or its margin<"
  )
}

fn View.pixel(self, position: Position) -> Pixel {
  Pixel {
    x: 500.0 + @pixels(position.east - @centre.east),
    y: 500.0 - @pixels(position.north - @centre.north),
  }
}

data Shading { view: View, picture: Picture }

fn Shading.new(plan: Plan) -> Shading {
  Shading { view: View(plan), picture: Picture(svg(plan).xml()) }
}

// The text for the shading at a position, or none if it isn't shaded. Nothing but a zone may be
// painted over shading, since that would hide it, or let it show through as a seam.
fn Shading.at(self, position: Position) -> Text? {
  layers = @picture.at(@view.pixel(position))
    .filter(((fill, _)) => fill != Ink.zone.colour and fill != Ink.margin.colour)
  if not layers.any(((fill, _)) => fill == Ink.gap.colour) { return none }

  (fill, title) = layers[layers.size - 1]
  expect fill == Ink.gap.colour
  title
}

const fringe_title = "Fringe of the boundary"

test "an arm of the boundary that falls between two lines is shaded" {
  shading = Shading(Plan(arm()))
  expect shading.at(at(each(4013, 7000, 9999), each(101, 250, 399))) == fringe_title
  for (east, north) in [(4012, 250), (2000, 250), (7000, 99), (7000, 401), (10_001, 250)] {
    expect shading.at(at(east, north)) is none
  }
}

test "along a slanted edge, the fringe is shaded and a gap stops at the boundary" {
  boundary = ring([(0, -250), (5000, -250), (0, 2250)])
  plan = Plan(Survey { ..block([]), name: "Wedge", boundary })
  expect account.summary(plan, Coverage(plan))
    == "Wedge: 4 lines, 484 points, 487,656 m² uncovered (7.80%)"

  shading = Shading(plan)
  expect shading.at(at(400, 2200)) is none
  expect shading.at(at(400, 2000)) == "Line 1001, points 1001 to 1021: too short to use"
  expect shading.at(at(600, 1800)) == fringe_title
  expect shading.at(at(4600, -200)) == fringe_title
}

// What the account makes of the water in a point's cell, as far as that's inside the boundary.
fn counted_as(plan: Plan, line: Int, point: Int) -> Text? {
  if plan.lines.any(piece => piece.line == line and piece.low <= point <= piece.high) {
    return none
  }

  gap = plan.gaps.first_where(gap => gap.line == line and gap.low <= point <= gap.high)
    else return fringe_title
  "Line {line}, points {gap.low} to {gap.high}: {account.reason(plan.survey.zones, gap.loss)}"
}

// The map is drawn to a hundredth of a pixel, which for these surveys is under 3 cm.
test "water is shaded just if the account counts it as uncovered" (seed: u32) {
  set_time_limit(120s)
  plan = Plan(random_survey(seed))
  (grid, boundary, shading) = (plan.grid, plan.survey.boundary, Shading(plan))
  (half_length, half_width) = (grid.point_spacing / 2, grid.line_spacing / 2)
  middle = grid.offset_of(at(0, 0))
  for line in grid.last_line_by(middle.across - 950_000)..=grid.last_line_by(
    middle.across + 1_100_000
  ) {
    for point in grid.last_point_by(middle.along - 950_000)..=grid.last_point_by(
      middle.along + 1_100_000
    ) {
      // Sounds the cell 5 cm from two opposite corners, and any seam with the next covered line.
      expected = counted_as(plan, line, point)
      var soundings: List<(Int, Int)> = [
        (50 - half_length, 50 - half_width),
        (half_length - 50, half_width - 50),
      ]
      if expected is none and counted_as(plan, line + 1, point) is none {
        soundings.push((0, half_width))
      }

      for (ahead, aside) in soundings {
        position = grid.position_of(Offset {
          along: grid.point_offset(point) + ahead,
          across: grid.line_offset(line) + aside,
        })

        if model.is_near_edge(position, boundary.corners, 0.05) { continue }
        expect shading.at(position) == if boundary.surrounds(position) { expected } else { none }
      }
    }
  }
}

test "cells end on half a millimetre when the spacings are odd" {
  // The map spans 900 mm, at one to a pixel. Line 1002 is at 301 mm east.
  boundary = ring_mm([(0, 0), (900, 0), (900, 800), (0, 800)])
  survey = Survey {
    ..strip([]),
    boundary,
    origin: at(0, 0),
    line_spacing: 301,
    point_spacing: 301,
    cable_length: 100,
  }

  expect svg(Plan(survey))
    .text()
    .contains(
      "'200.50,850.00 200.50,97.50 501.50,97.50 501.50,850.00'><title>Line 1002, points 1001 to 1003:"
    )
}

test "zones, margins and lines are drawn on top of the shading" {
  map = svg(rig()).text()
  for title in [fringe_title, "Line 1002, points"] {
    (_, some(after)) = map.cut_text(title) else panic("the map has {title}")
    for later in ["<circle", "<polyline"] { expect after.count(later) == map.count(later) }
  }
}

test "the fringe of nearly 100,000 lines is all drawn, with no attribute over 10 MB" {
  set_time_limit(120s)
  boundary = ring([(0, 200), (50_000, 0), (100_000, 200), (50_000, 390)])
  plan = Plan(Survey {
    ..strip([]),
    boundary,
    line_spacing: 1000,
    point_spacing: 1000,
    min_line_length: 1,
  })

  map = svg(plan).text()
  expect map.lines().all(line => line.size < 10_000_000)
  expect map.count("Z") == coverage.unsailed(plan, Cells.around_boundary(plan)).size
}
