// A run is killed, and before the next one other files take its hidden names.
import file_details
import server/scenarios { main_host, run_command }
import ./journal
import ./scene {
  apply_on_disk, are_linked, contents_of, kill_a_run, leave_half_switched, left_journal,
  metadata_of, with_shop,
}
import ./shop { x, y }
import ./slots { Slot }

fn is_named_with(stderr: Str, hidden: Str, name: Str) -> Bool {
  stderr.lines().any(line => line.contains(hidden) and line.contains(name))
}

test "my names keep their edit and their link if the files beside them are saved over"
    with scenarios {
  with_shop([], () => {
    main_host().run_function(() => shop.kill_after(2, shop.staged()))
    main_host().run_function(() => {
      shop.overwrite("b/x", "wool, hemmed")
      for slot in [x, y] { shop.root().save(slot.spare(), "lace") }
    })

    ended = run_command("apply shop")
    expect scene.files()
      == ["a/x=wool", "{x.spare()}=lace", "{y.spare()}=lace", "b/x b/y=wool, hemmed"]
    expect ended.exit_code == 1
    for slot in [x, y] { expect is_named_with(ended.stderr, slot.spare(), slot.name) }
  })
}

test "another user's file under a hidden name that was removed doesn't replace mine"
    with scenarios {
  with_shop([], () => {
    main_host().run_function(() => shop.kill_after(2, shop.staged()))
    mine = metadata_of("b/x").inode
    main_host().run_function(() => {
      for slot in [x, y] { shop.root().remove(slot.spare()) }
      shop.add_file(x.spare(), "lace")
      file_details.set_metadata(shop.root(), x.spare(), user: 1234)
    })

    ended = run_command("apply shop")
    expect metadata_of("b/x").inode == mine and contents_of(x.spare()) == "lace"
    expect ended.exit_code == 1 and is_named_with(ended.stderr, x.spare(), "b/x")
  })
}

// What becomes of the hidden names beside one of mine.
type Fate = left_alone | removed | taken | aside_taken

// Returns the path of the stranger, if there is one.
fn meet(fate: Fate, slot: Slot) -> Text? {
  if fate is :removed | :taken { shop.root().remove(slot.spare()) }
  if fate is :left_alone | :removed { return none }

  path = if fate is :taken { slot.spare() } else { "{slot.spare()}.old" }
  shop.root().remove(path)
  shop.add_file(path, "lace")
  path
}

// Deals the fates to the killed run's slots, and repeats it.
fn check_repeat(command: Str, fates: [Fate], edited: Str?) {
  [move] = (left_journal() else return).moves else return
  mine = move.slots.map(slot => slot.name)
  var strangers = Map<Text, Text>()
  main_host().run_function(() => {
    if edited is some(name) { shop.overwrite(name, "silk") }
    for at, slot in move.slots {
      if meet(fates[at], slot) is some(path) { strangers[path] = slot.name }
    }
  })

  linked = mine.group_by(name => metadata_of(name).inode)
  with_edit = mine.filter(name => contents_of(name) == "silk")
  ended = run_command(command)

  // My names keep their bytes and their links, or else gain some from each other.
  expect mine.all(
    name => contents_of(name) == "wool" or (edited is not none and contents_of(name) == "silk")
  )
  expect with_edit.all(name => contents_of(name) == "silk")
  for _, names in linked { expect are_linked(names) }

  expect metadata_of(mine[0]).links == mine.size or mine.all(name => ended.stderr.contains(name))

  expect ended.exit_code == if ended.stderr.is_empty() { 0 } else { 1 }
  for path, name in strangers {
    expect contents_of(path) == "lace" and is_named_with(ended.stderr, path, name)
  }
}

test "whatever becomes of each hidden name, mine get no stranger and lose nothing" with scenarios {
  with_shop([], () => {
    main_host().run_function(() => shop.add_file("a/x b/p/x b/q/x b/r/x", "wool"))
    leave_half_switched(each(0..=3))
    fates = List.filled_by(3, _ => each(Fate.all))
    check_repeat(
      apply_on_disk(can_swap: each(true, false)),
      fates,
      each(none, some("b/p/x"), some("b/r/x")),
    )
  })
}

test "wherever a run was killed, my names get no stranger and lose nothing" with scenarios {
  with_shop([], () => {
    main_host().run_function(() => shop.add_file("a/x b/x b/y", "wool"))
    command = apply_on_disk(can_swap: each(true, false))
    if not kill_a_run(command) { return }
    check_repeat(command, [each(Fate.taken, Fate.aside_taken); 2], "b/x")
  })
}

// A real disk gives a new file the number of one that has gone. The fake doesn't, so the journal is
// given the stranger's number.
test "a stranger isn't taken for the file whose inode number it has" with scenarios {
  with_shop([], () => {
    main_host().run_function(() => shop.kill_after(1, shop.staged()))
    (gone, kept) = each((x, y), (y, x))
    var recorded = left_journal() else panic("it was just saved")
    main_host().run_function(() => {
      shop.root().remove(gone.name)
      _ = meet(:taken, kept)
      edit move = recorded.moves[0]
      edit stamp = if gone == x { move.duplicate } else { move.original }
      stamp.version.inode = shop.metadata(kept.spare()).inode
      journal.save(shop.root(), recorded)
    })

    ended = run_command("apply shop")
    expect contents_of(kept.name) == "wool" and contents_of(kept.spare()) == "lace"
    expect ended.exit_code == 1 and is_named_with(ended.stderr, kept.spare(), kept.name)
  })
}
