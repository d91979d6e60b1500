// Someone changes a file during a run, just before each of the run's file operations in turn.
import file_details
import sim
import server/scenarios { main_host, run_command }
import ./scene { contents_of, files, metadata_of, most_operations, with_shop }
import ./shop

// The shows are a, b and c, and the one that meddles has a second name for the file.
table Meddler | show: Str | names: Str {
  keeper      | "a"       | "a/x a/z/x b/x c/x"
  first_copy  | "b"       | "a/x b/x b/z/x c/x"
  later_copy  | "c"       | "a/x b/x c/x c/z/x"
}

// What someone may do, and what the files in their show have to be afterward.
table Meddling   | expected: Str {
  edit_first     | "x z/x=silk"
  edit_second    | "x z/x=silk"
  replace_first  | "x=silk, z/x=wool"
  replace_second | "x=wool, z/x=silk"
  change_mode    | "x z/x=wool"
  remove_name    | "x=wool"
  add_name       | "w x z/x=wool"
  rename_file    | "w x=wool"
  rename_folder  | "w/x x=wool"
}

// What a name leads to.
data Look { contents: Text, mode: Int }

// What the other shows had just after the change, and whether it was made to the original file.
data Aftermath { others: Map<Text, Look>, was_on_original: Bool }

fn look_at(path: Str) -> Look {
  Look { contents: contents_of(path), mode: metadata_of(path).mode }
}

fn with_wool(who: Meddler, scene: fn(Int)) {
  with_shop([], () => {
    main_host().run_function(() => shop.add_file(who.names, "wool"))
    scene(metadata_of("a/x").inode)
  })
}

fn meddle(who: Meddler, how: Meddling, original: Int) -> Aftermath {
  first = "{who.show}/x"
  second = "{who.show}/z/x"
  was_on_original = metadata_of(if how is :edit_first { first } else { second }).inode == original
  main_host().run_function(() => match how {
    :edit_first => shop.overwrite(first, "silk")
    :edit_second => shop.overwrite(second, "silk")
    :replace_first => shop.root().save(first, "silk")
    :replace_second => shop.root().save(second, "silk")
    :change_mode => shop.chmod(second, 0o600)
    :remove_name => shop.root().remove(second)
    :add_name => file_details.make_hard_link_in(shop.root(), second, "{who.show}/w")
    :rename_file => shop.root().rename(second, "{who.show}/w")
    :rename_folder => shop.root().rename("{who.show}/z", "{who.show}/w")
  })

  others = Meddler.all.filter(other => other != who).map(other => "{other.show}/x")
  Aftermath { others: Map.of(others, path => (path, look_at(path))), was_on_original }
}

// The files that have a name in the meddler's show, without that show's folder.
fn files_of(who: Meddler) -> Text {
  folder = "{who.show}/"
  files().filter(file => file.contains(folder)).join(", ").replace(folder, "")
}

fn expect_change_kept(who: Meddler, how: Meddling) {
  expect files_of(who) == how.expected
  expect metadata_of("{who.show}/x").mode == if how is :change_mode { 0o600 } else { 0o644 }
}

// Each other show has a file of its own, as it was just after the change. Only a change that was
// made to the original may reach it later, when a switch is undone.
fn expect_others_apart(who: Meddler, how: Meddling, aftermath: Aftermath) {
  rest = files().filter(file => not file.contains("{who.show}/"))
  expect rest.map(file => copy file.cut('=').0) == aftermath.others.keys()

  may_spread = aftermath.was_on_original and how is :edit_first | :edit_second | :change_mode
  for path, look in aftermath.others {
    expect look_at(path) == look or (may_spread and look_at(path) == look_at("{who.show}/x"))
  }
}

test "a change is kept, whenever it comes and through whichever show" with scenarios {
  set_time_limit(300s)
  who = each(Meddler.all)
  with_wool(who, original => {
    how = each(Meddling.all)
    operation = each(1..=most_operations)
    (ended, meddled) = sim.pause_at_file_operation(
      operation,
      1m,
      () => run_command("apply shop"),
      _ => meddle(who, how, original),
    )
    aftermath = meddled else return

    expect operation < most_operations and ended.exit_code == 0
    expect_change_kept(who, how)
    expect_others_apart(who, how, aftermath)
  })
}
