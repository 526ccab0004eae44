// How much of the boundary a plan covers. Each point stands for the cell around it, which is one
// line spacing wide and one point spacing long, and only what's inside the boundary counts.
import ./grid { Grid, GridBounds }
import ./outline { Edge, Outline }
import ./plan { Gap, Plan }
import ./stretches { Loss }

const square_millimetres_per_square_metre = 1e6

// Some points, and the square metres that they stand for.
pub data Tally { points: Int, area: F64 }

pub data Coverage { boundary_area: F64, covered: Tally, gaps: List<(Gap, Tally)> }

pub fn Coverage.new(plan: Plan) -> Coverage {
  boundary = Outline(plan.grid, plan.survey.boundary.edges(), reach: 0)
  covered = plan.lines.chunks_by(piece => piece.line).flat_map(pieces => {
    edges = edges_by(plan.grid, boundary, pieces[0].line)
    pieces.map(piece => tally(plan, edges, piece.line, piece.low, piece.high))
  })

  gaps = plan.gaps.chunks_by(gap => gap.line).flat_map(line_gaps => {
    edges = edges_by(plan.grid, boundary, line_gaps[0].line)
    line_gaps.map(gap => (gap, tally(plan, edges, gap.line, gap.low, gap.high)))
  })

  Coverage { boundary_area: area_inside(boundary.edges), covered: total(covered), gaps }
}

// No other edge adds anything to the area of a line's cells.
fn edges_by(grid: Grid, boundary: Outline, line: Int) -> List<Edge> {
  (across, half_width) = (grid.line_offset(line), grid.line_spacing.ceil_div(2))
  boundary.edges_near(across - half_width, across + half_width)
}

pub fn Coverage.lost(self, is_counted: fn(Loss) -> Bool) -> Tally {
  total(@gaps.filter_map(((gap, lost)) => if is_counted(gap.loss) { lost } else { none }))
}

// The slivers along the boundary, whose nearest point is outside it.
pub fn Coverage.fringe(self) -> Tally {
  // If there are none, floating-point error could leave a hair less than nothing.
  Tally { points: 0, area: max(@boundary_area - @covered.area - @lost(_ => true).area, 0.0) }
}

pub fn Coverage.uncovered(self) -> Tally { total([@lost(_ => true), @fringe()]) }

pub fn Coverage.whole(self) -> Tally {
  Tally { points: @covered.points + @uncovered().points, area: @boundary_area }
}

fn total(tallies: [Tally]) -> Tally {
  Tally { points: tallies.sum(part => part.points), area: tallies.sum(part => part.area) }
}

// A rectangle in the grid's frame. Unlike a GridBounds, its sides can fall between millimetres.
pub data Cells { rear: F64, front: F64, port: F64, starboard: F64 }

// The cells of one line's points `low` to `high`.
pub fn Cells.new(grid: Grid, line: Int, low: Int, high: Int) -> Cells {
  Cells {
    rear: F64(grid.point_offset(low)) - F64(grid.point_spacing) / 2.0,
    front: F64(grid.point_offset(high)) + F64(grid.point_spacing) / 2.0,
    port: F64(grid.line_offset(line)) - F64(grid.line_spacing) / 2.0,
    starboard: F64(grid.line_offset(line)) + F64(grid.line_spacing) / 2.0,
  }
}

// The smallest rectangle that holds a plan's boundary.
pub fn Cells.around_boundary(plan: Plan) -> Cells {
  GridBounds { rear, front, port, starboard } =
    plan.grid.bounds_around(plan.survey.boundary.corners)
  Cells { rear: F64(rear), front: F64(front), port: F64(port), starboard: F64(starboard) }
}

pub fn Cells.within(self, other: Cells) -> Cells {
  Cells {
    rear: @rear.clamp(other.rear, other.front),
    front: @front.clamp(other.rear, other.front),
    port: @port.clamp(other.port, other.starboard),
    starboard: @starboard.clamp(other.port, other.starboard),
  }
}

// All of `whole` that no sail line covers. Inside the boundary, that's the gaps and the fringe.
pub fn unsailed(plan: Plan, whole: Cells) -> List<Cells> {
  // A plan's lines run from port to starboard, and the pieces of each from the rear.
  var parts = List<Cells>(), port = whole.port
  for pieces in plan.lines.chunks_by(piece => piece.line) {
    covered = pieces.map(piece => Cells(plan.grid, piece.line, piece.low, piece.high).within(whole))
    parts.push(Cells { ..whole, port, starboard: covered[0].port })
    port = covered[0].starboard

    var rear = whole.rear
    for cells in covered {
      parts.push(Cells { ..cells, rear, front: cells.rear })
      rear = cells.front
    }

    parts.push(Cells { ..covered[0], rear, front: whole.front })
  }

  parts.push(Cells { ..whole, port })
  parts.filter(cells => cells.rear < cells.front and cells.port < cells.starboard)
}

fn tally(plan: Plan, edges: [Edge], line: Int, low: Int, high: Int) -> Tally {
  cells = Cells(plan.grid, line, low, high)
  area = edges.sum(edge => cells.area_behind(edge)).abs()
  Tally { points: high - low + 1, area: area / square_millimetres_per_square_metre }
}

fn area_inside(edges: [Edge]) -> F64 {
  doubled =
    edges.sum(edge => F64(edge.from.along + edge.to.along) * F64(edge.to.across - edge.from.across))
  doubled.abs() / 2.0 / square_millimetres_per_square_metre
}

// This is negative for an edge that runs to port, so that over a whole ring, all that's outside
// cancels out.
fn Cells.area_behind(self, edge: Edge) -> F64 {
  from = F64(edge.from.across).clamp(@port, @starboard)
  to = F64(edge.to.across).clamp(@port, @starboard)
  if from == to { return 0.0 }

  (start, end) = (edge.along_at(from), edge.along_at(to))
  depth =
    mean_above_zero(start - @rear, end - @rear) - mean_above_zero(start - @front, end - @front)
  depth * (to - from)
}

// The mean of a value that moves steadily from `start` to `end`, with what's negative counted as 0.
fn mean_above_zero(start: F64, end: F64) -> F64 {
  (low, high) = (min(start, end), max(start, end))
  if low >= 0.0 { return (low + high) / 2.0 }
  if high <= 0.0 { return 0.0 }
  high * high / (high - low) / 2.0
}
