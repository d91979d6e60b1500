// Someone changes a file during a run, just before each of the run's file operations in turn.
import bytes
import file_details
import io
import sim
import server/scenarios { main_host, run_command }
import ./journal { Journal }
import ./lookup
import ./scene {
  apply_on_disk, contents_of, files, interrupt_a_run, interrupt_at, metadata_of, most_operations,
  with_shop,
}
import ./shop

// The shows are a, b and c, and the one that meddles has a second name for the file.
table Meddler | show: Str | names: Str {
  keeper      | "a"       | "a/x a/z/x b/x c/x"
  first_copy  | "b"       | "a/x b/x b/z/x c/x"
  later_copy  | "c"       | "a/x b/x c/x c/z/x"
}

// What someone may do, and what the files in their show have to be afterward.
table Meddling      | expected: Str {
  edit_first        | "x z/x=silk"
  edit_second       | "x z/x=silk"
  edit_keeping_time | "x z/x=silk"
  replace_first     | "x=silk, z/x=wool"
  replace_second    | "x=wool, z/x=silk"
  change_mode       | "x z/x=wool"
  add_label         | "x z/x=wool"
  remove_name       | "x=wool"
  add_name          | "w x z/x=wool"
  rename_file       | "w x=wool"
  rename_folder     | "w/x x=wool"
  replace_folder    | "w/x x=wool, z/x=silk"
}

// What a name leads to.
data Look { contents: Text, mode: Int, has_label: Bool }

// What the other shows had just after the change, and whether it was made to the original file.
data Aftermath { others: Map<Text, Look>, was_on_original: Bool }

fn look_at(path: Str) -> Look {
  has_label = main_host().run_function(() => shop.has_label(path))
  Look { contents: contents_of(path), mode: metadata_of(path).mode, has_label }
}

fn with_wool(who: Meddler, scene: fn(Int)) {
  with_shop([], () => {
    main_host().run_function(() => shop.add_file(who.names, "wool"))
    scene(metadata_of("a/x").inode)
  })
}

fn meddle(who: Meddler, how: Meddling, original: Int) -> Aftermath {
  first = "{who.show}/x"
  second = "{who.show}/z/x"
  was_on_original = metadata_of(if how is :edit_first { first } else { second }).inode == original
  main_host().run_function(() => match how {
    :edit_first => shop.overwrite(first, "silk")
    :edit_second => shop.overwrite(second, "silk")
    :edit_keeping_time => shop.overwrite_keeping_time(second, "silk")
    :replace_first => shop.root().save(first, "silk")
    :replace_second => shop.root().save(second, "silk")
    :change_mode => shop.chmod(second, 0o600)
    :add_label => shop.label(second)
    :remove_name => shop.root().remove(second)
    :add_name => {
      file_details.make_hard_link_in(shop.root(), second, "{who.show}/w")
      shop.root().sync(who.show)
    }
    :rename_file => shop.root().rename(second, "{who.show}/w")
    :rename_folder => shop.root().rename("{who.show}/z", "{who.show}/w")
    :replace_folder => {
      shop.root().rename("{who.show}/z", "{who.show}/w")
      shop.root().make_folders("{who.show}/z")
      shop.root().save(second, "silk")
    }
  })

  others = Meddler.all.filter(other => other != who).map(other => "{other.show}/x")
  Aftermath { others: Map.of(others, path => (path, look_at(path))), was_on_original }
}

// The files that have a name in the meddler's show, without that show's folder.
fn files_of(who: Meddler) -> Text {
  folder = "{who.show}/"
  files().filter(file => file.contains(folder)).join(", ").replace(folder, "")
}

fn expect_change_kept(who: Meddler, how: Meddling) {
  expect files_of(who) == how.expected
  look = look_at("{who.show}/x")
  expect look.mode == if how is :change_mode { 0o600 } else { 0o644 }
  expect look.has_label == (how is :add_label)
}

// Each other show has a file of its own, as it was just after the change. Only a change that was
// made to the original may reach it later, when a switch is undone.
fn expect_others_apart(who: Meddler, how: Meddling, aftermath: Aftermath, warnings: Str = "") {
  rest = files().filter(file => not file.contains("{who.show}/"))
  expect rest.map(file => copy file.cut('=').0) == aftermath.others.keys()

  may_spread = aftermath.was_on_original
    and how is :edit_first | :edit_second | :edit_keeping_time | :change_mode | :add_label
  for path, look in aftermath.others {
    if warnings.contains(path) { continue }
    expect look_at(path) == look or (may_spread and look_at(path) == look_at("{who.show}/x"))
  }
}

fn check_at_each_operation(who: Meddler, how: Meddling, can_swap: Bool) {
  with_wool(who, original => {
    command = apply_on_disk(can_swap)
    limit = if can_swap { most_operations } else { most_operations + 50 }
    (ended, meddled) = interrupt_a_run(command, () => meddle(who, how, original), limit)
    aftermath = meddled else return

    expect ended.exit_code == 0
    expect_change_kept(who, how)
    expect_others_apart(who, how, aftermath)
  })
}

test "a change is kept, whenever it comes and through whichever show" with scenarios {
  set_time_limit(300s)
  check_at_each_operation(each(Meddler.all), each(Meddling.all), can_swap: true)
}

test "most changes are kept if someone works in spite of --nobody-working" with scenarios {
  set_time_limit(300s)

  // On a disk that can't exchange two names, a switch can undo these.
  safe = Meddling.all.filter(
    how => how is not :replace_first | :replace_second | :remove_name | :rename_file
  )
  check_at_each_operation(:first_copy, each(safe), can_swap: false)
}

test "a disk that can't exchange two names ends up as if there had been no run" with scenarios {
  set_time_limit(300s)
  who = Meddler.first_copy
  how = each(Meddling.all)
  with_wool(who, original => {
    main_host().edit_disk(disk => { disk.supports_swaps = false })
    (ended, meddled) = interrupt_a_run("apply shop", () => meddle(who, how, original))
    if meddled is none { return }
    expect ended.exit_code == 1 and ended.stderr == ""
    expect ended.stdout.contains("--nobody-working")

    with_run = (files(), look_at("b/x"))
    main_host().run_function(() => {
      io.remove_tree("shop")
      shop.add_file(who.names, "wool")
    })

    _ = meddle(who, how, original)
    expect with_run == (files(), look_at("b/x"))
  })
}

// A power cut has a seed, which chooses what's lost.
type Crash = kill | power_cut(u8)

// If a copy's removal is undone, the fake disk gives it a new inode number, which a real one
// wouldn't. So the journal is given that number.
fn cut_power(seed: u8) {
  before = files().join(" ")
  main_host().edit_disk(disk => disk.restart(seed))
  main_host().run_function(() => {
    root = shop.root()
    if not journal.exists(root) { return }
    recorded = bytes.try_decode<Journal>(root.read(journal.file_name)) else panic("it's damaged")
    var renumbered = copy recorded
    for edit move in renumbered.moves {
      for slot in move.slots.filter(slot => not before.contains(slot.spare())) {
        back = lookup.look(root, slot.spare()) else continue
        if back.inode != move.original.version.inode { move.duplicate.version.inode = back.inode }
      }
    }

    if renumbered != recorded { journal.save(root, renumbered) }
  })
}

// Makes the change before this file operation, lets the run make `gap` more changes to the disk,
// and then runs again on the disk as a crash at that point would have left it.
fn check_with_crash(who: Meddler, how: Meddling, operation: Int, gap: Int, crash: Crash) {
  with_wool(who, original => {
    (first, meddled) = interrupt_at(operation, "apply shop", () => {
      aftermath = meddle(who, how, original)
      main_host().edit_disk(disk => { disk.snapshot_at = gap })
      aftermath
    })

    aftermath = meddled else return
    expect first.stderr == ""
    main_host().edit_disk(disk => { disk = disk.at_snapshot() })
    if crash is :power_cut(seed) { cut_power(seed) }

    second = run_command("apply shop")
    expect second.exit_code == if second.stderr.is_empty() { 0 } else { 1 }
    expect_others_apart(who, how, aftermath, second.stderr)
    if second.stderr.contains("{who.show}/") {
      expect files().any(file => file.ends_with("=silk")) == how.expected.contains("silk")
    } else {
      expect_change_kept(who, how)
    }
  })
}

test "a change is kept or reported if a kill comes with it" with scenarios {
  set_time_limit(300s)
  who = each(Meddler.all)
  how = each(Meddling.all)
  check_with_crash(who, how, each(1..=most_operations), each(0, 1), :kill)
}

test "a change is kept or reported if a kill or a power cut comes later" (
  who: Meddler,
  crash: Crash,
) with scenarios {
  set_time_limit(300s)
  check_with_crash(who, each(Meddling.all), 1 + Sim.below(most_operations), Sim.below(12), crash)
}

test "a power cut brings back no spare in a folder that has moved" with scenarios {
  set_time_limit(300s)
  how = each(Meddling.rename_folder, Meddling.replace_folder)
  check_with_crash(:first_copy, how, each(1..=most_operations), each(0..12), :power_cut(0))
}

test "copies that a power cut brings back are removed again" with scenarios {
  check_with_crash(:first_copy, :rename_file, each(1..=most_operations), 10, :power_cut(1))
}
