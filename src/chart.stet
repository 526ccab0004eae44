// Draws a plan as an SVG map, with grid north at the top.
import markup
import ./account
import ./coverage { Cells }
import ./geometry { Bounds, Position }
import ./grid { Grid, Offset }
import ./plan { Gap, Plan, SailLine }
import ./survey { Survey, Zone }

// These are in pixels. The map is a square, between its title and its key.
const map_size = 1000.0
const padding = 50.0
const label_height = 14.0
const key_width = 990

// A polygon that's under this many pixels each way is drawn as a dot. Its corners could all fall on
// one spot, as they're written or as the map is shrunk, and an outline with no length isn't
// stroked.
const smallest_polygon = 0.1

// This keeps a path under 10 MB, which is the longest attribute that some XML readers accept.
const max_rings_in_path = 100_000

table Ink  | colour: Str | meaning: Str {
  line     | "#14538c"   | "Sail line"
  approach | "#2fa37c"   | "Approach"
  run_out  | "#8e44ad"   | "Run-out"
  zone     | "#c0392b"   | "Exclusion zone"
  margin   | "#f0b3ab"   | "Margin"
  gap      | "#fbdf94"   | "Uncovered"
  boundary | "#222222"   | "Boundary"
}

data View { centre: Position, pixels_per_millimetre: F64 }

// Shows the boundary and all the water that an approach or a run-out might need, and so every zone
// that matters.
fn View.new(plan: Plan) -> View {
  (cable, run_out) = (plan.survey.cable_length, plan.survey.run_out)
  longer = max(cable, run_out)
  goes_both_ways = plan.survey.alternate or plan.survey.either_way
  shifts = if goes_both_ways { [-longer, longer] } else { [-cable, run_out] }
  var shown = copy plan.survey.boundary.corners
  for corner in plan.survey.boundary.corners {
    offset = plan.grid.offset_of(corner)
    for shift in shifts {
      shown.push(plan.grid.position_of(Offset { ..offset, along: offset.along + shift }))
    }
  }

  bounds = Bounds.around(shown)
  View {
    centre: bounds.centre(),
    pixels_per_millimetre: (map_size - 2.0 * padding) / F64(bounds.longer_side()),
  }
}

fn View.pixels(self, length: Int) -> F64 { F64(length) * @pixels_per_millimetre }

// These take millimetres as floats, since a shape's corners can fall between them.
fn View.x(self, east: F64) -> Text {
  (map_size / 2.0 + (east - F64(@centre.east)) * @pixels_per_millimetre).to_fixed(2)
}

fn View.y(self, north: F64) -> Text {
  (map_size / 2.0 - (north - F64(@centre.north)) * @pixels_per_millimetre).to_fixed(2)
}

fn View.point(self, east: F64, north: F64) -> Text { "{@x(east)},{@y(north)}" }

fn View.points(self, positions: [Position]) -> Text {
  positions.map(position => @point(F64(position.east), F64(position.north))).join(" ")
}

pub fn svg(plan: Plan) -> Html {
  view = View(plan)
  boundary = view.points(plan.survey.boundary.corners)
  line_width = (view.pixels(plan.grid.line_spacing) / 4.0).clamp(0.05, 1.5).to_fixed(2)
  """
    <svg xmlns="http://www.w3.org/2000/svg" viewBox="0 0 1000 1100" font-family="sans-serif" font-size="14">
    <rect width="1000" height="1100" fill="#ffffff"/>
    <text x="20" y="33" font-size="22">{plan.survey.name}</text>
    <svg y="50" width="1000" height="1000">
    <rect width="1000" height="1000" fill="#eaf3f9"/>
    <polygon points="{boundary}" fill="#ffffff"/>
    <clipPath id="boundary"><polygon points="{boundary}"/></clipPath>
    <g fill="{Ink.gap.colour}" clip-path="url(#boundary)">{view.uncovered(plan)}</g>
    <g fill="{Ink.margin.colour}" stroke="{Ink.margin.colour}" stroke-linejoin="round">
    {plan.survey.zones.map(zone => view.zone(zone, zone.margin))}</g>
    <g fill="{Ink.zone.colour}" stroke="{Ink.zone.colour}" stroke-linejoin="round">
    {plan.survey.zones.map(zone => view.zone(zone, 0))}</g>
    <polygon points="{boundary}" fill="none" stroke="{Ink.boundary.colour}" stroke-width="1.5"/>
    <g fill="none" stroke="{Ink.approach.colour}" stroke-width="{line_width}" stroke-dasharray="5 3">
    {plan.lines.map(line => view.approach(plan, line))}</g>
    {view.run_outs(plan, line_width)}<g fill="none" stroke="{Ink.line.colour}" stroke-width="{line_width}">
    {plan.lines.map(line => view.line(plan, line))}</g>
    {view.arrowheads(plan)}<g font-size="11" fill="{Ink.line.colour}">{view.labels(plan)}</g>
    {view.scale_bar()}
    <polygon points="970,15 978,45 970,38 962,45"/><text x="970" y="62" text-anchor="middle">N</text>
    </svg>
    {key(plan.survey)}</svg>

    """
}

// Shades all that isn't sailed in as few paths as it can, since cracks show between shapes. The
// gaps lie on top with their own titles, which leaves the paths' title to the fringe.
fn View.uncovered(self, plan: Plan) -> List<Html> {
  whole = Cells.around_boundary(plan)
  rings = coverage.unsailed(plan, whole).map(cells => "M{@corners(plan.grid, cells)}Z")
  var shapes = List<Html>()
  for some_rings in rings.chunks(max_rings_in_path) {
    shapes.push("<path d='{some_rings.join("")}'><title>Fringe of the boundary</title></path>\n")
  }

  for gap in plan.gaps { shapes.push(@gap(plan, gap, whole)) }
  shapes
}

fn View.gap(self, plan: Plan, gap: Gap, whole: Cells) -> Html {
  cells = Cells(plan.grid, gap.line, gap.low, gap.high).within(whole)
  title =
    "Line {gap.line}, points {gap.low} to {gap.high}: {account.reason(plan.survey.zones, gap.loss)}"
  "<polygon points='{@corners(plan.grid, cells)}'><title>{title}</title></polygon>\n"
}

fn View.corners(self, grid: Grid, cells: Cells) -> Text {
  Cells { rear, front, port, starboard } = cells
  @ring(grid, [(rear, port), (front, port), (front, starboard), (rear, starboard)])
}

// The corners are given along the heading and across it, and aren't rounded to the millimetre.
fn View.ring(self, grid: Grid, offsets: [(F64, F64)]) -> Text {
  offsets
    .map(((along, across)) => {
      (east, north) = grid.unrounded_position(along, across)
      @point(east, north)
    })
    .join(" ")
}

// A round stroke is exactly a margin. It's at least a pixel wide, so that no zone is too small to
// see.
fn View.zone(self, zone: Zone, margin: Int) -> Html {
  title: Html = "<title>{zone.name}</title>"
  match zone.shape {
    :circle(centre, radius) => @disc(centre, radius + margin, title)
    :polygon(polygon) => {
      if @pixels(polygon.bounds.longer_side()) < smallest_polygon {
        return @disc(polygon.bounds.centre(), margin, title)
      }

      width = max(@pixels(2 * margin), 1.0).to_fixed(2)
      "<polygon points='{@points(polygon.corners)}' stroke-width='{width}'>{title}</polygon>\n"
    }
  }
}

fn View.disc(self, centre: Position, radius: Int, title: Html) -> Html {
  drawn = max(@pixels(radius), 1.0).to_fixed(2)
  (x, y) = (@x(F64(centre.east)), @y(F64(centre.north)))
  "<circle cx='{x}' cy='{y}' r='{drawn}' stroke='none'>{title}</circle>\n"
}

fn View.approach(self, plan: Plan, line: SailLine) -> Html {
  ends = [line.track(plan.grid).from, plan.grid.point_position(line.line, line.first_point())]
  "<polyline points='{@points(ends)}'><title>Approach to {line.name()}</title></polyline>\n"
}

fn View.run_outs(self, plan: Plan, width: Str) -> Html {
  if not plan.survey.has_run_out() { return "" }
  """
    <g fill="none" stroke="{Ink.run_out.colour}" stroke-width="{width}" stroke-dasharray="2 2">
    {plan.lines.map(line => @run_out(plan, line))}</g>

    """
}

fn View.run_out(self, plan: Plan, line: SailLine) -> Html {
  ends = [plan.grid.point_position(line.line, line.last_point()), line.track(plan.grid).to]
  "<polyline points='{@points(ends)}'><title>Run-out from {line.name()}</title></polyline>\n"
}

fn View.line(self, plan: Plan, line: SailLine) -> Html {
  ends = [line.low, line.high].map(point => plan.grid.point_position(line.line, point))
  "<polyline points='{@points(ends)}'><title>{line.name()}</title></polyline>\n"
}

// The pointer passes through an arrowhead, to find its line's name.
fn View.arrowheads(self, plan: Plan) -> Html {
  if not plan.survey.either_way { return "" }
  """
    <g fill="{Ink.line.colour}" pointer-events="none">
    {plan.lines.map(line => @arrowhead(plan.grid, line))}</g>

    """
}

// It's at the middle of its piece, since two pieces can meet head to head. It's no wider than the
// line spacing, unless that would hide it in the line.
fn View.arrowhead(self, grid: Grid, line: SailLine) -> Html {
  width = @pixels(grid.line_spacing).clamp(0.2, 8.0) / @pixels_per_millimetre
  length = if line.is_reversed { -1.5 * width } else { 1.5 * width }
  middle = F64(grid.point_offset(line.low) + grid.point_offset(line.high)) / 2.0
  (tip, base) = (middle + length / 2.0, middle - length / 2.0)
  across = F64(grid.line_offset(line.line))
  corners = @ring(grid, [(tip, across), (base, across - width / 2.0), (base, across + width / 2.0)])
  "<polygon points='{corners}'/>\n"
}

// Numbers as many lines as there's room for.
fn View.labels(self, plan: Plan) -> List<Html> {
  var labels = List<Html>(), last_labelled: Int? = none
  for line in plan.lines {
    across = plan.grid.line_offset(line.line)
    if last_labelled is some(previous) and @pixels(across - previous) < label_height { continue }
    last_labelled = across
    labels.push(@label(plan, line))
  }

  labels
}

// A number continues its line backward along the heading, and is turned to read left to right.
fn View.label(self, plan: Plan, line: SailLine) -> Html {
  track = line.track(plan.grid)
  rear = if line.is_reversed { track.to } else { track.from }
  heading = plan.survey.heading
  (angle, anchor, x) = if heading <= 180.0 {
    (heading - 90.0, "end", -4)
  } else {
    (heading - 270.0, "start", 4)
  }

  transform = "translate({@x(F64(rear.east))} {@y(F64(rear.north))}) rotate({angle.to_fixed(2)})"
  "<text transform='{transform}' x='{x}' y='4' text-anchor='{anchor}'>{line.line}</text>\n"
}

fn View.scale_bar(self) -> Html {
  var length = 1
  while @pixels(length * 10) <= map_size / 3.0 { length *= 10 }
  """
    <rect x="20" y="980" width="{@pixels(length).to_fixed(2)}" height="4"/>
    <text x="20" y="973">{account.length(length)}</text>
    """
}

fn key(survey: Survey) -> List<Html> {
  inks = Ink.all.filter(ink => ink != :run_out or survey.has_run_out())
  List.filled_by(inks.size, at => key_entry(inks[at], x: 20 + at * key_width / inks.size))
}

fn key_entry(ink: Ink, x: Int) -> Html {
  """
    <rect x="{x}" y="1070" width="24" height="10" fill="{ink.colour}"/>
    <text x="{x + 32}" y="1080">{ink.meaning}</text>

    """
}
