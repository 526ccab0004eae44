// The point files and the bridge list. They're CSV, and hold nothing that would need quoting.
import ./geometry { Metres, Position }
import ./grid { Grid }
import ./plan { Plan, SailLine }

pub data Point { number: Int, position: Position }
pub data BridgeEntry { first: Point, last: Point, count: Int }

// The rows of a line's point file, in sailing order.
pub fn points(grid: Grid, line: SailLine) -> List<Point> {
  // Each point is where the grid puts its number, and none is skipped.
  claim every point in result {
    line.low <= point.number <= line.high
      and point.position == grid.point_position(line.line, point.number)
  }

  claim every at in 1..result.size {
    result[at].number == result[at - 1].number + if line.is_reversed { -1 } else { 1 }
  }

  step = if line.is_reversed { -1 } else { 1 }
  List.filled_by(line.point_count(), at => point_on(grid, line, line.first_point() + at * step))
}

pub fn bridge_entry(grid: Grid, line: SailLine) -> BridgeEntry {
  BridgeEntry {
    first: point_on(grid, line, line.first_point()),
    last: point_on(grid, line, line.last_point()),
    count: line.point_count(),
  }
}

pub proof fn bridge_list_agrees_with_point_file(grid: Grid, line: SailLine) {
  claim bridge_entry(grid, line).first == points(grid, line).first()
  claim bridge_entry(grid, line).last == points(grid, line).last()
  claim bridge_entry(grid, line).count == points(grid, line).size
}

fn point_on(grid: Grid, line: SailLine, number: Int) -> Point {
  Point { number, position: grid.point_position(line.line, number) }
}

pub fn point_file(grid: Grid, line: SailLine) -> Text {
  var text = "line,point,east,north\n"
  for point in points(grid, line) {
    text.add("{line.line},{point.number},{cells(point.position)}\n")
  }

  text
}

pub fn bridge_list(plan: Plan) -> Text {
  var text = "name,line,heading,first_point,last_point,points,length,"
  text.add("approach_east,approach_north,first_east,first_north,last_east,last_north\n")
  for line in plan.lines {
    BridgeEntry { first, last, count } = bridge_entry(plan.grid, line)
    length = Metres.units(line.length(plan.grid))
    approach = line.track(plan.grid).from
    text.add("{line.name()},{line.line},{heading_of(plan, line).to_fixed(3)},")
    text.add("{first.number},{last.number},{count},{length},")
    text.add("{cells(approach)},{cells(first.position)},{cells(last.position)}\n")
  }

  text
}

fn heading_of(plan: Plan, line: SailLine) -> F64 {
  heading = plan.survey.heading + if line.is_reversed { 180.0 } else { 0.0 }
  if heading >= 360.0 { heading - 360.0 } else { heading }
}

fn cells(position: Position) -> Text {
  "{Metres.units(position.east)},{Metres.units(position.north)}"
}
