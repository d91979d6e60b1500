// Someone changes a copy while it has only hidden names.
import sim
import server/scenarios { main_host, run_command }
import ./scene { contents_of, left_journal, most_operations, with_shop }
import ./shop

test "a copy that's emptied before its switch isn't switched in" with scenarios {
  with_shop([], () => {
    main_host().run_function(() => shop.add_file("a/x b/x b/y", "wool"))
    (ended, was_emptied) = sim.pause_at_file_operation(
      each(1..=most_operations),
      1m,
      () => run_command("apply shop"),
      _ => {
        [move] = (left_journal() else return false).moves else return false
        main_host().run_function(() => {
          if shop.metadata("b/x").inode != move.original.version.inode { return false }
          shop.root().open_to_write(move.slots[0].spare(), create: false).resize(0)
          true
        })
      },
    )
    if was_emptied != true { return }
    expect ["a/x", "b/x", "b/y"].all(name => contents_of(name) == "wool")
    expect ended.exit_code == 1 and ended.stderr.contains("b/.unpick-")
  })
}
