// Temporary files that the root's journal doesn't account for.
import file_details
import server/scenarios { main_host, run_command }
import ./problems { Problem }
import ./recovery
import ./scene { interrupt_a_run, kill_a_run, left_journal, linked_names, metadata_of, with_shop }
import ./shop

const leftover = ".unpick-0123456789abcdef"

test "both commands name a leftover, and apply exits with 1" with scenarios {
  (path, options) = each(("lear/{leftover}", ""), ("stock/{leftover}.old", "--common stock"))
  with_shop(["hamlet/cape", "lear/cape", path], () => {
    for (command, exit_code) in [("apply", 1), ("plan", 0)] {
      ended = run_command("{command} shop {options}")
      expect ended.exit_code == exit_code and ended.stdout == "Nothing needs separating.\n"
      expect named_in(ended.stderr) == [path] and ended.stderr.lines().size == 1
      expect linked_names().has(path)
    }
  })
}

test "a leftover outside the chosen show is named, though nothing needs separating" with scenarios {
  with_shop(["hamlet/cape", "lear/cape", "lear/.unpick-00000000000000ab"], () => {
    ended = run_command("apply shop --only hamlet")
    expect ended.exit_code == 1 and named_in(ended.stderr) == ["lear/.unpick-00000000000000ab"]
    expect ended.stdout == "Only these shows: hamlet\nNothing needs separating.\n"
  })
}

test "a skipped folder has no leftovers, and nor is every hidden file one" with scenarios {
  with_shop(["hamlet/cape", "lear/cape", "attic/{leftover}", "lear/.unpick-notes"], () => {
    expect run_command("apply shop --skip attic")
      == scenarios.CommandResult { stdout: "Nothing needs separating.\n" }
  })
}

fn named_in(stderr: Str) -> List<Text> {
  stderr.lines()
    .filter(line => line.contains("left by an earlier run"))
    .map(line => copy line.trim_prefix("unpick: ").cut(':').0)
    .sorted()
}

table Place | prefix: Str | is_read: Bool {
  top       | ""          | false
  show      | "a/"        | true
  deep      | "b/z/"      | true
  common    | "stock/"    | true
  skipped   | "attic/"    | false
}

table Spelling | text: Str                         | is_leftover: Bool {
  bare         | ".unpick-0123456789abcdef"        | true
  aside        | ".unpick-0123456789abcdef.old"    | true
  workroom     | ".unpick-ffffffffffffffff.d"      | true
  archived     | ".unpick-0123456789ABCDEF.tar.gz" | true
  short        | ".unpick-0123456789abcde"         | false
  long         | ".unpick-0123456789abcdef0"       | false
  not_hex      | ".unpick-0123456789abcdeg"        | false
  suffixed     | ".unpick-0123456789abcdef~"       | false
  prefixed     | "x.unpick-0123456789abcdef"       | false
}

type Kind = file | linked_outside | folder | symlink

test "each leftover is named once, separated and kept, whatever it is" (
  drawn: List<(Place, Spelling, Kind)>,
) with scenarios {
  made = Map.of(drawn, entry => ("{entry.0.prefix}{entry.1.text}", entry))
  with_shop(["a/x", each("b/z/x", "b/z/x x"), "stock/x", "attic/x"], () => {
    main_host().run_function(
      () => for path, (place, spelling, kind) in made {
        match kind {
          :file => shop.add_file(path, "old")
          :linked_outside => shop.add_file("{path} attic/{place.name}-{spelling.name}", "old")
          :folder => shop.root().make_folders(path)
          :symlink => file_details.make_symlink_below(shop.root(), path, "nowhere")
        }
      }
    )

    expected = made.keys().filter(path => made[path].0.is_read and made[path].1.is_leftover)
    before = all_paths()
    for (command, exit_code) in [("plan", 0), ("apply", min(expected.size, 1))] {
      ended = run_command("{command} shop --common stock --skip attic")
      expect ended.exit_code == exit_code and all_paths() == before
      expect named_in(ended.stderr) == expected.sorted()
        and ended.stderr.lines().size == expected.size
    }

    for path in expected {
      (place, _, kind) = made[path]
      stays_shared = place is :common and kind is :linked_outside
      expect kind is :folder or metadata_of(path).links == if stays_shared { 2 } else { 1 }
    }
  })
}

fn all_paths() -> List<Text> {
  main_host()
    .run_function(() => shop.root().walk(enter: _ => true))
    .map(entry => entry.name)
    .sorted()
}

fn hidden_paths() -> List<Text> { all_paths().filter(path => path.contains("/.unpick-")) }

// Does what `cp -al b c` does, and returns the temporary files that went along.
fn clone_show() -> List<Text> {
  main_host().run_function(() => {
    root = shop.root()
    root.make_folders("c/z")
    for entry in root.subfolder("b").walk(enter: _ => true) {
      if entry.stat.kind is :folder { continue }
      file_details.make_hard_link_in(root, "b/{entry.name}", "c/{entry.name}")
    }
  })

  hidden_paths().filter(path => path.starts_with("c/"))
}

type Fate = left_alone | renamed | loses_name | loses_folder | removed

test "a clone's leftovers are named and kept, whatever becomes of the show" with scenarios {
  with_shop(["a/x b/x b/z/x"], () => {
    if not kill_a_run() { return }
    cloned = clone_show()
    fate = each(Fate.all)
    has_lost_work = fate is :loses_folder | :removed and left_journal() is not none
    main_host().run_function(() => match fate {
      :left_alone => {}
      :renamed => shop.root().rename("b", "d")
      :loses_name => shop.root().remove("b/x")
      :loses_folder => shop.root().remove_tree("b/z")
      :removed => shop.root().remove_tree("b")
    })

    ended = run_command("apply shop")
    expect ended.exit_code == if has_lost_work { 1 } else { min(cloned.size, 1) }
    expect ended.stderr.contains("unpick: b/z: ") == has_lost_work
    expect named_in(ended.stderr) == cloned and hidden_paths() == cloned
    expect cloned.all(path => ended.stderr.count(path) == 1)
  })
}

test "the leftovers of a clone that's made during the run are named too" with scenarios {
  with_shop(["a/x b/x b/z/x"], () => {
    (ended, made) = interrupt_a_run("apply shop", () => clone_show())
    cloned = made else return
    expect ended.exit_code == min(cloned.size, 1)
    expect named_in(ended.stderr) == cloned and hidden_paths() == cloned
  })
}

test "plan calls nothing a leftover that the journal accounts for" with scenarios {
  with_shop(["a/x b/x"], () => {
    if not kill_a_run() { return }
    ended = run_command("plan shop")
    expect ended.exit_code == 0 and named_in(ended.stderr).is_empty()
  })
}

test "plan names no spare of a run that ends meanwhile" with scenarios {
  with_shop([], () => {
    main_host().run_function(() => shop.kill_after(0, shop.staged()))
    (ended, _) = interrupt_a_run("plan shop", () => main_host().run_function(() => {
      var warnings = List<Problem>()
      recovery.abandon(shop.root(), caution: :full, edit warnings)
    }))

    expect ended.exit_code == 0 and named_in(ended.stderr).is_empty()
  })
}
