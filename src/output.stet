// Saves a plan's files as one folder, which appears whole or not at all.
import file_trees
import io
import system
import ./account
import ./chart
import ./coverage { Coverage }
import ./listings
import ./plan { Plan }

const bridge_file = "bridge.csv"
const account_file = "coverage.txt"
const map_file = "map.svg"
const points_folder = "points"

pub type Refusal = has_plan | has_other_file(Text)

pub Refusal is Shown {
  fn text(self) -> LogLine {
    match self {
      :has_plan => "it already holds a plan, which --replace would replace"
      :has_other_file(name) => "it holds {name}, which isn't part of a plan"
    }
  }
}

// The whole folder is swapped, so that a line which a new obstacle has closed can't be left behind.
pub fn save(plan: Plan, coverage: Coverage, folder: Path, may_replace: Bool) {
  // The folder is only written once it has been checked, and only replaced on request.
  claim before file_trees.save_tree_with(target, settings, _) {
    target == folder
      and settings.replace_target == may_replace
      and check_is_free(folder, may_replace) returned _
  }

  claim file_trees.save_tree_with.calls.size <= 1
  claim if succeeds { file_trees.save_tree_with returned _ }
  claim never uses files except [
    files.read,
    file_trees.save_tree_with,
    file_trees.TreeWriter.add_file,
    file_trees.TreeWriter.add_folder,
  ]

  check_is_free(folder, may_replace)
  options = system.TreeOptions {
    max_total_bytes: Size.largest(),
    max_entries: Size.largest(),
    mode: 0o666,
    allow_empty_target: true,
    replace_target: may_replace,
  }

  file_trees.save_tree_with(folder, options, (edit tree) => {
    tree.add_file(bridge_file, add => add(listings.bridge_list(plan)))
    tree.add_file(account_file, add => add(account.text(plan, coverage)))
    tree.add_file(map_file, add => add(chart.svg(plan).text()))
    tree.add_folder(points_folder)
    for line in plan.lines {
      tree.add_file(
        "{points_folder}/{line.name()}.csv",
        add => add(listings.point_file(plan.grid, line)),
      )
    }
  })
}

// Replacing a folder deletes all that's in it, so it mustn't hold anything of the user's own.
fn check_is_free(folder: Path, may_replace: Bool) {
  if not io.exists(folder) { return }
  entries = io.walk(folder, below => below == points_folder)
  if entries.first_where(entry => not is_part_of_plan(entry)) is some(entry) {
    fail Refusal.has_other_file(entry.name)
  }

  if not entries.is_empty() and not may_replace { fail Refusal.has_plan }
}

fn is_part_of_plan(entry: io.WalkEntry) -> Bool {
  match entry.stat.kind {
    :folder => entry.name == points_folder
    :file => [bridge_file, account_file, map_file].has(entry.name) or is_point_file(entry.name)
    else => false
  }
}

fn is_point_file(name: Str) -> Bool {
  stem = name.strip_prefix("{points_folder}/L")?.strip_suffix(".csv") else return false
  (line, point) = stem.cut_text("_P")
  line.to_int() is not none and point?.to_int() is not none
}
