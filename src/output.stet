// Saves a plan's files as one folder, which appears whole or not at all.
import file_trees
import io
import system
import ./account
import ./chart
import ./coverage { Coverage }
import ./listings
import ./plan { Plan }

const bridge_file = "bridge.csv"
const account_file = "coverage.txt"
const map_file = "map.svg"
const points_folder = "points"

pub type Refusal = has_plan | has_other_file(Text)

pub Refusal is Shown {
  fn text(self) -> LogLine {
    match self {
      :has_plan => "it already holds a plan, which --replace would replace"
      :has_other_file(name) => "it holds {name}, which isn't part of a plan"
    }
  }
}

// The whole folder is swapped, so that a line which a new obstacle has closed can't be left behind.
pub fn save(plan: Plan, coverage: Coverage, folder: Path, may_replace: Bool) {
  // The folder is only written once it has been checked, and only replaced on request.
  claim before file_trees.save_tree_with(target, settings, _) {
    target == folder
      and settings.replace_target == may_replace
      and check_is_free(folder, may_replace) returned _
  }

  claim file_trees.save_tree_with.calls.size <= 1
  claim if succeeds { file_trees.save_tree_with returned _ }
  claim never uses files except [
    files.read,
    file_trees.save_tree_with,
    file_trees.TreeWriter.add_file,
    file_trees.TreeWriter.add_folder,
  ]

  check_is_free(folder, may_replace)
  options = system.TreeOptions {
    max_total_bytes: Size.largest(),
    max_entries: Size.largest(),
    mode: 0o666,
    allow_empty_target: true,
    replace_target: may_replace,
  }

  file_trees.save_tree_with(folder, options, (edit tree) => {
    tree.add_file(bridge_file, add => add(listings.bridge_list(plan)))
    tree.add_file(account_file, add => add(account.text(plan, coverage)))
    tree.add_file(map_file, add => add(chart.svg(plan).xml()))
    tree.add_folder(points_folder)
    for line in plan.lines {
      tree.add_file(
        point_file_of(line.name()),
        add => add(listings.point_file(plan.grid, line, plan.survey.decimals)),
      )
    }

    // Writing can take a long time, in which someone may have put a file in the folder.
    check_is_free(folder, may_replace)
  })
}

fn point_file_of(line_name: Str) -> Text { "{points_folder}/{line_name}.csv" }

// Replacing a folder deletes all that's in it, so it mustn't hold anything of the user's own.
fn check_is_free(folder: Path, may_replace: Bool) {
  if not io.exists(folder) { return }
  entries = contents(folder)
  parts = parts_of_plan(entries)
  if entries.first_where(entry => parts.get(entry.name) != entry.stat.kind) is some(entry) {
    // If another run has swapped the folder meanwhile, this has compared two different plans.
    is_unchanged = contents(folder).map(now => now.stat) == entries.map(then => then.stat)
    if not is_unchanged { fail io.error(folder, :busy) }
    fail Refusal.has_other_file(entry.name)
  }

  if not entries.is_empty() and not may_replace { fail Refusal.has_plan }
}

fn contents(folder: Path) -> List<io.WalkEntry> { io.walk(folder, below => below == points_folder) }

// A plan is known by its bridge list, which also says which point files belong to it.
fn parts_of_plan(entries: [io.WalkEntry]) -> Map<Text, system.FileKind> {
  var parts = Map<Text, system.FileKind>()
  bridge = entries.first_where(entry => entry.name == bridge_file and entry.stat.kind is :file)
    else return parts
  names = listings.line_names(io.read(bridge.path).utf8_lossy()) else return parts

  parts[points_folder] = :folder
  for file in [bridge_file, account_file, map_file] { parts[file] = :file }
  for name in names { parts[point_file_of(name)] = :file }
  parts
}
