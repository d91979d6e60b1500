// Someone renames a file or a folder within their show, just before each of a run's file operations
// in turn. A walk may then miss a name, or meet it twice.
import server/scenarios { main_host, run_command }
import ./scene { interrupt_a_run, linked_names, with_shop }
import ./shop

// Returns false if the run ended first.
fn apply_with_rename(from: Str, to: Str) -> Bool {
  (ended, renamed) = interrupt_a_run(
    "apply shop",
    () => main_host().run_function(() => shop.root().rename(from, to)),
  )
  if renamed is none { return false }
  expect ended.exit_code == 0
  true
}

test "a link to the outside is cut, even if its folder is renamed during the survey"
    with scenarios {
  with_shop(["b/z/x x"], () => {
    if not apply_with_rename("b/z", "b/w") { return }
    expect linked_names() == ["b/w/x", "x"]
  })
}

test "no rename within a show changes how a file divides" with scenarios {
  ours = each("b/m/x", "b/m/x b/n/x")
  theirs = each("x", "a/x", "c/x")
  with_shop(["{ours} {theirs}"], () => {
    // The walk comes to these before b/m, and after it.
    main_host().run_function(
      () => for folder in ["b/early", "b/way-on"] { shop.root().make_folders(folder) }
    )
    if not apply_with_rename(each("b/m", "b/m/x"), each("b/early/y", "b/way-on/y")) { return }

    found = linked_names()
    expect found.size == 2 and found.has(theirs)
    expect found.sum(file => file.words().count()) == ours.words().count() + 1
  })
}
