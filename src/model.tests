// A slow model of the planner. It judges one point at a time, in metres and in the survey's own
// coordinates, and takes only the grid's origin from the real code.
import ./geometry { Position }
import ./survey { Survey, Zone }

data Place { x: F64, y: F64 }

fn metres(millimetres: Int) -> F64 { F64(millimetres) / 1000.0 }

fn place(position: Position) -> Place {
  Place { x: metres(position.east), y: metres(position.north) }
}

fn sides(corners: [Position]) -> List<(Place, Place)> {
  List.filled_by(corners.size, at => (place(corners[at]), place(corners[(at + 1) % corners.size])))
}

fn turn(a: Place, b: Place, c: Place) -> F64 {
  (b.x - a.x) * (c.y - a.y) - (b.y - a.y) * (c.x - a.x)
}

fn dot(a: Place, b: Place, c: Place) -> F64 {
  (b.x - a.x) * (c.x - a.x) + (b.y - a.y) * (c.y - a.y)
}

fn is_wound_by(spot: Place, corners: [Position]) -> Bool {
  var angle = 0.0
  for (a, b) in sides(corners) { angle += turn(spot, a, b).atan2(dot(spot, a, b)) }
  angle.abs() > 3.0
}

fn distance_to_side(spot: Place, a: Place, b: Place) -> F64 {
  share = if a == b { 0.0 } else { (dot(a, b, spot) / dot(a, b, b)).clamp(0.0, 1.0) }
  (a.x + share * (b.x - a.x) - spot.x).hypot(a.y + share * (b.y - a.y) - spot.y)
}

fn passes_within(from: Place, to: Place, corners: [Position], distance: F64) -> Bool {
  sides(corners).any(((a, b)) => {
    crosses =
      turn(a, b, from) * turn(a, b, to) < -1e-9 and turn(from, to, a) * turn(from, to, b) < -1e-9
    crosses
      or [from, to].any(end => distance_to_side(end, a, b) <= distance)
      or [a, b].any(end => distance_to_side(end, from, to) <= distance)
  })
}

fn enters(from: Place, to: Place, zone: Zone, extra: F64) -> Bool {
  margin = metres(zone.margin) + extra
  match zone.shape {
    :circle(centre, radius) => passes_within(from, to, [centre], metres(radius) + margin)
    :polygon(ring) =>
      is_wound_by(from, ring.corners) or passes_within(from, to, ring.corners, margin)
  }
}

fn locate(survey: Survey, origin: Position, line: Int, point: Int, ahead: F64 = 0.0) -> Place {
  along = metres((point - 1001) * survey.point_spacing) + ahead
  across = metres((line - 1001) * survey.line_spacing)
  angle = survey.heading.to_radians()
  Place {
    x: place(origin).x + along * angle.sin() + across * angle.cos(),
    y: place(origin).y + along * angle.cos() - across * angle.sin(),
  }
}

// Whether a position is, to within its rounding, `ahead` metres along the heading from a point.
pub fn is_at(
  position: Position,
  survey: Survey,
  origin: Position,
  line: Int,
  point: Int,
  ahead: F64 = 0.0,
) -> Bool {
  (given, exact) = (place(position), locate(survey, origin, line, point, ahead))
  max((given.x - exact.x).abs(), (given.y - exact.y).abs()) < 0.000501
}

fn is_inside(spot: Place, corners: [Position], tolerance: F64) -> Bool {
  is_wound_by(spot, corners) or passes_within(spot, spot, corners, tolerance)
}

pub fn is_near_edge(position: Position, corners: [Position], distance: F64) -> Bool {
  passes_within(place(position), place(position), corners, distance)
}

// Halves the way until each part is plainly inside, follows one side, or is under a millimetre.
fn stays_inside(from: Place, to: Place, corners: [Position], tolerance: F64) -> Bool {
  if not [from, to].all(end => is_inside(end, corners, tolerance)) { return false }
  if not passes_within(from, to, corners, 0.001) and is_wound_by(from, corners) { return true }
  for (a, b) in sides(corners) {
    if [from, to].all(end => distance_to_side(end, a, b) <= tolerance) { return true }
  }

  if (to.x - from.x).hypot(to.y - from.y) < 0.001 { return true }
  middle = Place { x: (from.x + to.x) / 2.0, y: (from.y + to.y) / 2.0 }
  stays_inside(from, middle, corners, tolerance) and stays_inside(middle, to, corners, tolerance)
}

fn zones_entered(from: Place, to: Place, zones: [Zone], extra: F64) -> List<Int> {
  List.filled_by(zones.size, at => at).filter(at => enters(from, to, zones[at], extra))
}

pub type Fate = sailed | too_short | no_approach | no_run_out | in_zone

// What becomes of one point. It `is_joined` if it's in one piece with the point numbered below it,
// whether that piece is sailed or too short.
pub data Verdict { line: Int, point: Int, fate: Fate, is_joined: Bool }

// The pairs are line and point numbers.
pub data Verdicts {
  points: List<Verdict>,                 // Those inside the boundary, in order.
  culprits: Map<(Int, Int), List<Int>>,  // The zones that could be blamed for each.
  in_zone: Set<(Int, Int)>,              // Inside the boundary or not.
}

// The planner's tolerances are 10 mm, give or take 4 mm of rounding. A strict model settles every
// such doubt against sailing, and a lenient one in favour.
pub fn judge(survey: Survey, origin: Position, is_strict: Bool) -> Verdicts {
  (tolerance, extra) = if is_strict { (0.006, 0.014) } else { (0.014, 0.006) }
  corners = survey.boundary.corners
  (lines, points) = (2_000_000 / survey.line_spacing, 2_000_000 / survey.point_spacing)

  var verdicts = Verdicts { points: [], culprits: Map(), in_zone: Set() }
  for line in 1001 - lines..=1001 + lines {
    ahead = if survey.alternate and line % 2 == 0 { -1.0 } else { 1.0 }
    var run_size = 0
    for point in 1001 - points..=1001 + points {
      here = locate(survey, origin, line, point)
      if here.x.hypot(here.y) > 1000.0 { continue }  // No sample's boundary reaches this far.

      covering = zones_entered(here, here, survey.zones, extra)
      if not covering.is_empty() { verdicts.in_zone.add((line, point)) }
      if not is_inside(here, corners, tolerance) { continue }

      previous = locate(survey, origin, line, point - 1)
      start = locate(survey, origin, line, point, -ahead * metres(survey.cable_length))
      end = locate(survey, origin, line, point, ahead * metres(survey.run_out))
      hindrances: List<(Fate, List<Int>)> = [
        (:in_zone, covering),
        (:no_approach, zones_entered(start, here, survey.zones, extra)),
        (:no_run_out, zones_entered(here, end, survey.zones, extra)),
      ]

      if hindrances.first_where(((_, zones)) => not zones.is_empty()) is some((fate, zones)) {
        verdicts.points.push(Verdict { line, point, fate, is_joined: false })
        verdicts.culprits[(line, point)] = zones
        run_size = 0
        continue
      }

      is_joined = run_size > 0
        and zones_entered(previous, here, survey.zones, extra).is_empty()
        and stays_inside(previous, here, corners, tolerance)
      run_size = if is_joined { run_size + 1 } else { 1 }
      verdicts.points.push(Verdict { line, point, fate: :too_short, is_joined })
      if (run_size - 1) * survey.point_spacing >= survey.min_line_length {
        run_start = verdicts.points.size - run_size
        for edit verdict in verdicts.points[run_start..] { verdict.fate = :sailed }
      }
    }
  }

  verdicts
}

// Line and point numbers.
pub fn Verdicts.numbers(self, is_wanted: fn(Fate) -> Bool) -> Set<(Int, Int)> {
  Set.of(@points.filter(each => is_wanted(each.fate)).map(each => (each.line, each.point)))
}

pub fn Verdicts.on(self, line: Int) -> List<Verdict> { @points.filter(each => each.line == line) }
