// A slow model of the planner. It judges one point at a time, in metres and in the survey's own
// coordinates, and takes only the grid's origin from the real code.
import ./geometry { Position }
import ./survey { Survey, Zone }

data Place { x: F64, y: F64 }

fn metres(millimetres: Int) -> F64 { F64(millimetres) / 1000.0 }

fn place(position: Position) -> Place {
  Place { x: metres(position.east), y: metres(position.north) }
}

fn sides(corners: [Position]) -> List<(Place, Place)> {
  List.filled_by(corners.size, at => (place(corners[at]), place(corners[(at + 1) % corners.size])))
}

fn turn(a: Place, b: Place, c: Place) -> F64 {
  (b.x - a.x) * (c.y - a.y) - (b.y - a.y) * (c.x - a.x)
}

fn dot(a: Place, b: Place, c: Place) -> F64 {
  (b.x - a.x) * (c.x - a.x) + (b.y - a.y) * (c.y - a.y)
}

fn is_wound_by(spot: Place, corners: [Position]) -> Bool {
  var angle = 0.0
  for (a, b) in sides(corners) { angle += turn(spot, a, b).atan2(dot(spot, a, b)) }
  angle.abs() > 3.0
}

fn distance_to_side(spot: Place, a: Place, b: Place) -> F64 {
  share = if a == b { 0.0 } else { (dot(a, b, spot) / dot(a, b, b)).clamp(0.0, 1.0) }
  (a.x + share * (b.x - a.x) - spot.x).hypot(a.y + share * (b.y - a.y) - spot.y)
}

fn passes_within(from: Place, to: Place, corners: [Position], distance: F64) -> Bool {
  sides(corners).any(((a, b)) => {
    crosses =
      turn(a, b, from) * turn(a, b, to) < -1e-9 and turn(from, to, a) * turn(from, to, b) < -1e-9
    crosses
      or [from, to].any(end => distance_to_side(end, a, b) <= distance)
      or [a, b].any(end => distance_to_side(end, from, to) <= distance)
  })
}

fn enters(from: Place, to: Place, zone: Zone, extra: F64) -> Bool {
  margin = metres(zone.margin) + extra
  match zone.shape {
    :circle(centre, radius) => passes_within(from, to, [centre], metres(radius) + margin)
    :polygon(ring) =>
      is_wound_by(from, ring.corners) or passes_within(from, to, ring.corners, margin)
  }
}

fn locate(survey: Survey, origin: Position, line: Int, point: Int, ahead: F64 = 0.0) -> Place {
  along = metres((point - 1001) * survey.point_spacing) + ahead
  across = metres((line - 1001) * survey.line_spacing)
  angle = survey.heading.to_radians()
  Place {
    x: place(origin).x + along * angle.sin() + across * angle.cos(),
    y: place(origin).y + along * angle.cos() - across * angle.sin(),
  }
}

// Line and point numbers.
pub data Verdicts { inside: Set<(Int, Int)>, in_zone: Set<(Int, Int)>, sailed: Set<(Int, Int)> }

// The planner's tolerances are 10 mm, give or take 4 mm of rounding. A strict model settles every
// such doubt against sailing, and a lenient one in favour.
pub fn judge(survey: Survey, origin: Position, is_strict: Bool) -> Verdicts {
  (tolerance, extra) = if is_strict { (0.006, 0.014) } else { (0.014, 0.006) }
  corners = survey.boundary.corners
  (lines, points) = (2_000_000 / survey.line_spacing, 2_000_000 / survey.point_spacing)

  var verdicts = Verdicts { inside: Set(), in_zone: Set(), sailed: Set() }
  for line in 1001 - lines..=1001 + lines {
    approach = metres(survey.cable_length)
      * if survey.alternate and line % 2 == 0 { 1.0 } else { -1.0 }
    var run = List<(Int, Int)>()
    for point in 1001 - points..=1001 + points {
      here = locate(survey, origin, line, point)
      if here.x.hypot(here.y) > 1000.0 { continue }  // No sample's boundary reaches this far.

      previous = locate(survey, origin, line, point - 1)
      start = locate(survey, origin, line, point, approach)
      is_inside = is_wound_by(here, corners) or passes_within(here, here, corners, tolerance)
      if is_inside { verdicts.inside.add((line, point)) }
      if survey.zones.any(zone => enters(here, here, zone, extra)) {
        verdicts.in_zone.add((line, point))
      }

      is_usable = is_inside and not survey.zones.any(zone => enters(start, here, zone, extra))
      is_cut_off = survey.zones.any(zone => enters(previous, here, zone, extra))
        or (is_strict and passes_within(previous, here, corners, 0.001))
      if is_cut_off or not is_usable { run.clear() }
      if is_usable { run.push((line, point)) }
      if (run.size - 1) * survey.point_spacing >= survey.min_line_length {
        verdicts.sailed.extend(run)
      }
    }
  }

  verdicts
}
