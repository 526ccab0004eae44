// Saves a plan's files as one folder, which appears whole or not at all.
import file_trees
import system
import ./listings
import ./plan { Plan }

const bridge_file = "bridge.csv"
const points_folder = "points"

pub fn save(plan: Plan, folder: Path) {
  options = system.TreeOptions {
    max_total_bytes: Size.largest(),
    max_entries: Size.largest(),
    mode: 0o666,
    allow_empty_target: true,
  }

  file_trees.save_tree_with(folder, options, (edit tree) => {
    tree.add_file(bridge_file, add => add(listings.bridge_list(plan)))
    tree.add_folder(points_folder)
    for line in plan.lines {
      tree.add_file(
        "{points_folder}/{line.name()}.csv",
        add => add(listings.point_file(plan.grid, line)),
      )
    }
  })
}
