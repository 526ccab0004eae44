// A slow model of the planner. It judges one point at a time, in metres and in the survey's own
// coordinates, and takes only the grid's origin from the real code.
import ./geometry { Position }
import ./survey { Survey, Zone }

data Place { x: F64, y: F64 }

fn metres(millimetres: Int) -> F64 { F64(millimetres) / 1000.0 }

fn place(position: Position) -> Place {
  Place { x: metres(position.east), y: metres(position.north) }
}

fn sides(corners: [Position]) -> List<(Place, Place)> {
  List.filled_by(corners.size, at => (place(corners[at]), place(corners[(at + 1) % corners.size])))
}

fn turn(a: Place, b: Place, c: Place) -> F64 {
  (b.x - a.x) * (c.y - a.y) - (b.y - a.y) * (c.x - a.x)
}

fn dot(a: Place, b: Place, c: Place) -> F64 {
  (b.x - a.x) * (c.x - a.x) + (b.y - a.y) * (c.y - a.y)
}

fn is_wound_by(spot: Place, corners: [Position]) -> Bool {
  var angle = 0.0
  for (a, b) in sides(corners) { angle += turn(spot, a, b).atan2(dot(spot, a, b)) }
  angle.abs() > 3.0
}

fn distance_to_side(spot: Place, a: Place, b: Place) -> F64 {
  share = if a == b { 0.0 } else { (dot(a, b, spot) / dot(a, b, b)).clamp(0.0, 1.0) }
  (a.x + share * (b.x - a.x) - spot.x).hypot(a.y + share * (b.y - a.y) - spot.y)
}

fn passes_within(from: Place, to: Place, corners: [Position], distance: F64) -> Bool {
  sides(corners).any(((a, b)) => {
    crosses =
      turn(a, b, from) * turn(a, b, to) < -1e-9 and turn(from, to, a) * turn(from, to, b) < -1e-9
    crosses
      or [from, to].any(end => distance_to_side(end, a, b) <= distance)
      or [a, b].any(end => distance_to_side(end, from, to) <= distance)
  })
}

fn enters(from: Place, to: Place, zone: Zone, extra: F64) -> Bool {
  margin = metres(zone.margin) + extra
  match zone.shape {
    :circle(centre, radius) => passes_within(from, to, [centre], metres(radius) + margin)
    :polygon(ring) =>
      is_wound_by(from, ring.corners) or passes_within(from, to, ring.corners, margin)
  }
}

// Whether a straight leg touches a zone or its margin, to within a micron.
pub fn touches(from: Position, to: Position, zone: Zone) -> Bool {
  enters(place(from), place(to), zone, extra: 1e-6)
}

fn locate(survey: Survey, origin: Position, line: Int, point: Int, ahead: F64 = 0.0) -> Place {
  along = metres((point - 1001) * survey.point_spacing) + ahead
  across = metres((line - 1001) * survey.line_spacing)
  angle = survey.heading.to_radians()
  Place {
    x: place(origin).x + along * angle.sin() + across * angle.cos(),
    y: place(origin).y + along * angle.cos() - across * angle.sin(),
  }
}

// Whether a position is, to within its rounding, `ahead` metres along the heading from a point.
pub fn is_at(
  position: Position,
  survey: Survey,
  origin: Position,
  line: Int,
  point: Int,
  ahead: F64 = 0.0,
) -> Bool {
  (given, exact) = (place(position), locate(survey, origin, line, point, ahead))
  max((given.x - exact.x).abs(), (given.y - exact.y).abs()) < 0.000501
}

// Rounds a figure that has three decimals as a person would, by the first digit that's dropped.
pub fn shorten(figure: Str, decimals: Int) -> Text {
  digits = figure.trim_prefix("-").replace(".", "") + "0"
  cut = digits.size - 4 + decimals
  kept = digits[..cut].to_int() else panic("a figure is made of digits")
  rounded = kept + if digits[cut] >= '5' { 1 } else { 0 }

  var text = rounded.zero_pad(decimals + 1)
  if decimals > 0 { text.insert(text.size - decimals, ".") }
  if figure.starts_with("-") and rounded > 0 { "-{text}" } else { text }
}

fn is_inside(spot: Place, corners: [Position], tolerance: F64) -> Bool {
  is_wound_by(spot, corners) or passes_within(spot, spot, corners, tolerance)
}

pub fn is_near_edge(position: Position, corners: [Position], distance: F64) -> Bool {
  passes_within(place(position), place(position), corners, distance)
}

// Halves the way until each part is plainly inside, follows one side, or is under a millimetre.
fn stays_inside(from: Place, to: Place, corners: [Position], tolerance: F64) -> Bool {
  if not [from, to].all(end => is_inside(end, corners, tolerance)) { return false }
  if not passes_within(from, to, corners, 0.001) and is_wound_by(from, corners) { return true }
  for (a, b) in sides(corners) {
    if [from, to].all(end => distance_to_side(end, a, b) <= tolerance) { return true }
  }

  if (to.x - from.x).hypot(to.y - from.y) < 0.001 { return true }
  middle = Place { x: (from.x + to.x) / 2.0, y: (from.y + to.y) / 2.0 }
  stays_inside(from, middle, corners, tolerance) and stays_inside(middle, to, corners, tolerance)
}

fn zones_entered(from: Place, to: Place, zones: [Zone], extra: F64) -> List<Int> {
  List.filled_by(zones.size, at => at).filter(at => enters(from, to, zones[at], extra))
}

pub type Fate = sailed | too_short | no_approach | no_run_out | in_zone

// What becomes of one point. It `is_joined` if it's in one piece with the point numbered below it,
// whether that piece is sailed or too short. It `is_reversed` if it's sailed against the heading.
pub data Verdict { line: Int, point: Int, fate: Fate, is_joined: Bool, is_reversed: Bool }

// A point outside every margin, and whether it has room for its approach and run-out in each way
// that's allowed. If it has none, `hindrance` is why not, going its line's own way.
data Sounding { point: Int, has_own: Bool, has_opposite: Bool, hindrance: Fate? }

// The way that each of a stretch's points is sailed, if it is.
type Way = own | opposite
type Sailing = List<Way?>

// As many of these points as have room, if they make a long enough piece.
fn sail(soundings: [Sounding], way: Way, survey: Survey) -> Sailing {
  has_room = soundings.map(each => if way == :own { each.has_own } else { each.has_opposite })
  is_usable = (has_room.count(has => has) - 1) * survey.point_spacing >= survey.min_line_length
  has_room.map(has => if has and is_usable { way } else { none })
}

// Tries every place to cut a stretch in two, with either part going the line's own way.
fn best_sailing(stretch: [Sounding], survey: Survey) -> Sailing {
  usual = sail(stretch, :own, survey)
  if not survey.either_way { return usual }

  var best = copy usual
  for cut in 0..=stretch.size {
    for (first, second) in [(Way.own, Way.opposite), (Way.opposite, Way.own)] {
      tried = sail(stretch[..cut], first, survey) + sail(stretch[cut..], second, survey)
      keeps_usual = every at in 0..usual.size { usual[at] is none or tried[at] is not none }
      if keeps_usual and merit(tried) > merit(best) { best = tried }
    }
  }

  best
}

fn merit(sailing: Sailing) -> (Int, Int, Int) {
  pieces = Way.all.count(way => sailing.has(way))
  (sailing.count(way => way is not none), -pieces, sailing.count(way => way == :own))
}

fn judge_stretch(stretch: [Sounding], survey: Survey, line: Int) -> List<Verdict> {
  sailing = best_sailing(stretch, survey)
  var verdicts = List<Verdict>()
  for at, sounding in stretch {
    fate = if sailing[at] is none { sounding.hindrance else Fate.too_short } else { Fate.sailed }
    is_joined = at > 0
      and fate is :sailed | :too_short
      and (verdicts[at - 1].fate, sailing[at - 1]) == (fate, sailing[at])
    is_reversed = sailing[at] is some(way) and runs_back(survey, line) == (way == :own)
    verdicts.push(Verdict { line, point: sounding.point, fate, is_joined, is_reversed })
  }

  verdicts
}

fn runs_back(survey: Survey, line: Int) -> Bool { survey.alternate and line % 2 == 0 }

// The pairs are line and point numbers.
pub data Verdicts {
  points: List<Verdict>,                 // Those inside the boundary, in order.
  culprits: Map<(Int, Int), List<Int>>,  // The zones that could be blamed for each.
  in_zone: Set<(Int, Int)>,              // Inside the boundary or not.
}

// The planner's tolerances are 10 mm, give or take 4 mm of rounding. A strict model settles every
// such doubt against sailing, and a lenient one in favour.
pub fn judge(survey: Survey, origin: Position, is_strict: Bool) -> Verdicts {
  (tolerance, extra) = if is_strict { (0.006, 0.014) } else { (0.014, 0.006) }
  corners = survey.boundary.corners
  (lines, points) = (2_000_000 / survey.line_spacing, 2_000_000 / survey.point_spacing)

  var verdicts = Verdicts { points: [], culprits: Map(), in_zone: Set() }
  for line in 1001 - lines..=1001 + lines {
    ahead = if runs_back(survey, line) { -1.0 } else { 1.0 }
    var stretches = List<List<Sounding>>()
    for point in 1001 - points..=1001 + points {
      here = locate(survey, origin, line, point)
      if here.x.hypot(here.y) > 1000.0 { continue }  // No sample's boundary reaches this far.

      covering = zones_entered(here, here, survey.zones, extra)
      if not covering.is_empty() { verdicts.in_zone.add((line, point)) }
      if not is_inside(here, corners, tolerance) { continue }

      if not covering.is_empty() {
        verdicts.points.push(Verdict {
          line,
          point,
          fate: :in_zone,
          is_joined: false,
          is_reversed: false,
        })

        verdicts.culprits[(line, point)] = covering
        continue
      }

      (cable, run_out) = (metres(survey.cable_length), metres(survey.run_out))
      crossed = [-cable, run_out, cable, -run_out].map(length => {
        end = locate(survey, origin, line, point, ahead * length)
        zones_entered(here, end, survey.zones, extra)
      })

      (approach, beyond) = (crossed[0], crossed[1])
      has_own = approach.is_empty() and beyond.is_empty()
      has_opposite = survey.either_way and crossed[2..].all(zones => zones.is_empty())
      var hindrance: Fate? = none
      if not has_own and not has_opposite {
        hindrance = if approach.is_empty() { :no_run_out } else { :no_approach }
        verdicts.culprits[(line, point)] = if approach.is_empty() { beyond } else { approach }
      }

      previous = locate(survey, origin, line, point - 1)
      is_unbroken = stretches.last()?.last()?.point == point - 1
        and zones_entered(previous, here, survey.zones, extra).is_empty()
        and stays_inside(previous, here, corners, tolerance)
      if not is_unbroken { stretches.push([]) }
      stretches[stretches.size - 1].push(Sounding { point, has_own, has_opposite, hindrance })
    }

    for stretch in stretches { verdicts.points.append(judge_stretch(stretch, survey, line)) }
  }

  verdicts.points.sort_by(verdict => (verdict.line, verdict.point))
  verdicts
}

// Line and point numbers.
pub fn Verdicts.numbers(self, is_wanted: fn(Fate) -> Bool) -> Set<(Int, Int)> {
  Set.of(@points.filter(each => is_wanted(each.fate)).map(each => (each.line, each.point)))
}

pub fn Verdicts.on(self, line: Int) -> List<Verdict> { @points.filter(each => each.line == line) }
