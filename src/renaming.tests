// Someone renames a file or a folder within their show, just before each of a run's file operations
// in turn. A walk may then miss a name, or meet it twice.
import sim
import server/scenarios { main_host, run_command }
import ./scene { linked_names, most_operations, with_shop }
import ./shop

// Returns false if the run ended first.
fn apply_with_rename(from: Str, to: Str) -> Bool {
  operation = each(1..=most_operations)
  (ended, renamed) = sim.pause_at_file_operation(
    operation,
    1m,
    () => run_command("apply shop"),
    _ => main_host().run_function(() => shop.root().rename(from, to)),
  )
  if renamed is none { return false }
  expect operation < most_operations and ended.exit_code == 0
  true
}

test "a link to the outside is cut, even if its folder is renamed during the survey"
    with scenarios {
  with_shop(["b/z/x x"], () => {
    if not apply_with_rename("b/z", "b/w") { return }
    expect linked_names() == ["b/w/x", "x"]
  })
}
