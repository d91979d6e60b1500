// A run is killed, and before the next one other files take its hidden names.
import file_details
import server/scenarios { main_host, run_command }
import ./journal { Journal }
import ./scene { contents_of, metadata_of, with_shop }
import ./shop { x, y }

// Leaves the shop as a kill would, once `count` of show b's two names had been switched.
fn leave_switched(count: Int) {
  main_host().run_function(() => {
    journal.save(shop.root(), Journal { moves: [shop.staged()] })
    for slot in [x, y][..count] { slot.exchange(shop.root(), nobody_working: false) }
  })
}

fn is_named_with(stderr: Str, hidden: Str, name: Str) -> Bool {
  stderr.lines().any(line => line.contains(hidden) and line.contains(name))
}

test "my names keep their edit and their link if the files beside them are saved over"
    with scenarios {
  with_shop([], () => {
    leave_switched(2)
    main_host().run_function(() => {
      shop.overwrite("b/x", "wool, hemmed")
      for slot in [x, y] { shop.root().save(slot.spare(), "lace") }
    })

    ended = run_command("apply shop")
    expect scene.files()
      == ["a/x=wool", "{x.spare()}=lace", "{y.spare()}=lace", "b/x b/y=wool, hemmed"]
    expect ended.exit_code == 1
    for slot in [x, y] { expect is_named_with(ended.stderr, slot.spare(), slot.name) }
  })
}

test "another user's file under a hidden name that was removed doesn't replace mine"
    with scenarios {
  with_shop([], () => {
    leave_switched(2)
    mine = metadata_of("b/x").inode
    main_host().run_function(() => {
      for slot in [x, y] { shop.root().remove(slot.spare()) }
      shop.add_file(x.spare(), "lace")
      file_details.set_metadata(shop.root(), x.spare(), user: 1234)
    })

    ended = run_command("apply shop")
    expect metadata_of("b/x").inode == mine and contents_of(x.spare()) == "lace"
    expect ended.exit_code == 1 and is_named_with(ended.stderr, x.spare(), "b/x")
  })
}
