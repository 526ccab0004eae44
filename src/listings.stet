// The point files and the bridge list. They're CSV, and hold nothing that would need quoting.
import ./decimals { Decimals, cells }
import ./geometry { Metres, Position }
import ./grid { Grid }
import ./plan { Plan, SailLine }

const point_header = "line,point,east,north\n"

const bridge_titles = "name,line,heading,first_point,last_point,points,length,"
  + "approach_east,approach_north,first_east,first_north,last_east,last_north"

table bridge_header(has_run_out: Bool) -> Text {
  false => "{bridge_titles}\n"
  true  => "{bridge_titles},run_out_east,run_out_north\n"
}

pub data Point { number: Int, position: Position }
pub data BridgeEntry { first: Point, last: Point, count: Int }

// The rows of a line's point file, in sailing order.
pub fn points(grid: Grid, line: SailLine) -> List<Point> {
  // Each point is where the grid puts its number, and none is skipped.
  claim result.size == line.high - line.low + 1
  claim every point in result {
    line.low <= point.number <= line.high
      and point.position == grid.point_position(line.line, point.number)
  }

  claim every at in 1..result.size {
    result[at].number == result[at - 1].number + if line.is_reversed { -1 } else { 1 }
  }

  step = if line.is_reversed { -1 } else { 1 }
  List.filled_by(line.point_count(), at => point_on(grid, line, line.first_point() + at * step))
}

pub fn bridge_entry(grid: Grid, line: SailLine) -> BridgeEntry {
  BridgeEntry {
    first: point_on(grid, line, line.first_point()),
    last: point_on(grid, line, line.last_point()),
    count: line.point_count(),
  }
}

pub proof fn bridge_list_agrees_with_point_file(grid: Grid, line: SailLine) {
  claim bridge_entry(grid, line).first == points(grid, line).first()
  claim bridge_entry(grid, line).last == points(grid, line).last()
  claim bridge_entry(grid, line).count == points(grid, line).size
}

fn point_on(grid: Grid, line: SailLine, number: Int) -> Point {
  Point { number, position: grid.point_position(line.line, number) }
}

spec fn point_row(line: Int, point: Point, decimals: Decimals) -> [u8] {
  "{line},{point.number},{cells(point.position, decimals)}\n".bytes
}

pub fn point_file(grid: Grid, line: SailLine, decimals: Decimals) -> Text {
  claim result.bytes
    == point_header.bytes
      + points(grid, line).flat_map(point => point_row(line.line, point, decimals))

  var text = Text(point_header)
  for point in points(grid, line) {
    text.add("{line.line},{point.number},{cells(point.position, decimals)}\n")
  }

  text
}

pub fn bridge_list(plan: Plan) -> Text {
  claim result.bytes
    == bridge_header(plan.survey.has_run_out()).bytes
      + plan.lines.flat_map(line => bridge_row(plan, line).bytes)

  var text = bridge_header(plan.survey.has_run_out())
  for line in plan.lines { text.add(bridge_row(plan, line)) }
  text
}

// The names of the lines in a bridge list, or none if the text isn't one.
pub fn line_names(text: Str) -> List<Text>? {
  rows = text.lines()
  if [false, true].all(has_run_out => rows.first() != bridge_header(has_run_out).trim_end()) {
    return none
  }

  rows[1..].map(row => Text(row.cut(',').0))
}

fn bridge_row(plan: Plan, line: SailLine) -> Text {
  // The row is written from the first row, the last row and the count of the line's point file.
  claim if points(plan.grid, line) returns rows {
    (first, last) = (rows[0], rows[rows.size - 1])
    decimals = plan.survey.decimals
    result
      == "{line.name()},{line.line},{heading_of(plan, line).to_fixed(3)},"
        + "{first.number},{last.number},{rows.size},{Metres.units(line.length(plan.grid))},"
        + "{cells(line.track(plan.grid).from, decimals)},"
        + "{cells(first.position, decimals)},{cells(last.position, decimals)}"
        + "{run_out_cells(plan, line)}\n"
  }

  BridgeEntry { first, last, count } = bridge_entry(plan.grid, line)
  prove if points(plan.grid, line) returns rows {
    rows.size == count and rows[0] == first and rows[rows.size - 1] == last
  }

  length = Metres.units(line.length(plan.grid))
  approach = line.track(plan.grid).from
  decimals = plan.survey.decimals
  "{line.name()},{line.line},{heading_of(plan, line).to_fixed(3)},"
    + "{first.number},{last.number},{count},{length},"
    + "{cells(approach, decimals)},"
    + "{cells(first.position, decimals)},{cells(last.position, decimals)}"
    + "{run_out_cells(plan, line)}\n"
}

fn run_out_cells(plan: Plan, line: SailLine) -> Text {
  if plan.survey.has_run_out() {
    ",{cells(line.track(plan.grid).to, plan.survey.decimals)}"
  } else {
    ""
  }
}

fn heading_of(plan: Plan, line: SailLine) -> F64 {
  heading = plan.survey.heading + if line.is_reversed { 180.0 } else { 0.0 }
  if heading >= 360.0 { heading - 360.0 } else { heading }
}
