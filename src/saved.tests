// Reads back the plan that a test has saved in the folder `plan` of its simulated machine.
import io
import server/scenarios { main_host, read_file }
import ./listings

pub fn saved_text(name: Str) -> Text { read_file("plan/{name}") else panic("{name} wasn't saved") }

pub fn saved_rows(name: Str) -> List<List<Text>> { listings.rows(saved_text(name)) }

fn saved_names() -> List<Text> {
  entries = main_host().run_function(() => io.walk("plan", _ => true) catch e { panic("{e}") })
  entries.map(entry => Text(entry.name))
}

pub fn saved_files() -> List<(Text, Text?)> {
  saved_names().map(name => (name, read_file("plan/{name}")))
}

// The names of the point files, in the bridge list's order. The folder must have no others.
pub fn saved_point_files() -> List<Text> {
  names = saved_rows("bridge.csv").map(entry => "points/{entry[0]}.csv")
  expect saved_names() == ["bridge.csv", "coverage.txt", "map.svg", "points"] + names.sorted()
  names
}

// Each piece's line, first point and last point.
pub fn saved_pieces() -> List<Text> {
  saved_rows("bridge.csv").map(row => "{row[1]}: {row[3]} to {row[4]}")
}

// Each gap's line, lowest point, highest point and reason.
pub fn saved_gaps() -> List<Text> {
  text = saved_text("coverage.txt")
  (text.cut_text("Reason\n").1 else "").lines().map(row => {
    words = row.words().list()
    "{words[0]}: {words[1]} to {words[2]}, {words[5..].join(" ")}"
  })
}
