// Runs on the shop, and on a folder inside it, which has two shows of its own.
import file_details
import io
import server/scenarios { check_concurrent, main_host, run_command, start_command }
import ./scene { files, kill_a_run, linked_names, with_shop }
import ./shop

const cape = "a/x b/in/p/x b/in/q/x"
const outer = "shop"
const inner = "shop/b/in"

test "runs on nested roots at once act as if one ran after the other" with scenarios {
  with_shop([cape], () => {
    (first, second) = each((outer, inner), (inner, outer))
    check_concurrent(
      "apply {first}",
      "apply {second}",
      reads: ["plan shop -v --shows-in . --shows-in b/in"],
      busy: ["another run"],
    )
  })
}

test "a run is refused while a killed one above or below it is unfinished" with scenarios {
  with_shop([cape], () => {
    (first, second) = each((outer, inner), (inner, outer))
    if not kill_a_run("apply {first}") { return }

    before = files()
    ended = run_command("apply {second}")
    if scenarios.read_file("{first}/.unpick-journal") is none {
      expect ended.exit_code == 0
    } else {
      expect ended.exit_code == 2 and files() == before
      expect ended.stderr.contains("{first} is unfinished")
      expect ended.stderr.contains("with the same options")
        and ended.stderr.contains(".unpick-journal")
      expect run_command("plan {second}").stderr.contains("is unfinished")
    }

    for root in [first, second] { expect run_command("apply {root}").exit_code == 0 }
    expect files() == ["a/x={cape}", "b/in/p/x={cape}", "b/in/q/x={cape}"]
  })
}

test "a run goes ahead while one on a folder beside it is halfway" with scenarios {
  with_shop(["a/p/x a/q/x", "b/p/x b/q/x"], () => {
    writer = main_host().run_function(() => shop.root().open_to_write("a/q/x"))
    waiting = start_command("apply shop/a")
    scenarios.wait(0.5s)
    expect run_command("apply shop/b").exit_code == 0 and waiting.exit_code() is none

    _ = take writer
    expect waiting.wait_for_exit(1m) == 0
    expect linked_names() == ["a/p/x", "a/q/x", "b/p/x", "b/q/x"]
  })
}

test "a junk journal's refusal says when it may be removed" with scenarios {
  (command, junk) = each(("plan", "lear/.unpick-journal"), ("apply", ".unpick-journal"))
  with_shop(["hamlet/cape", "lear/cape", junk], () => {
    ended = run_command("{command} shop")
    expect ended.exit_code == 2 and ended.stdout == "" and ended.stderr.contains("remove")
  })
}

type Junk = file(List<u8>) | pipe | symlink

test "any journal that blocks a run is named, with its owner and a way out" (junk: Junk, drawn: u16)
    with scenarios {
  with_shop([cape], () => {
    path = each("", "b/", "b/in/", "b/in/p/") + ".unpick-journal"
    owner = each(0, Int(drawn))
    main_host().run_function(() => {
      match junk {
        :file(contents) => shop.root().save(path, concat(["junk", contents]))
        :pipe => shop.root().with_parent(path, (folder, name) => {
          expect FileControl.make_pipe_in(folder.handle, name, 0o600) is :done
        })
        :symlink => file_details.make_symlink_below(shop.root(), path, "nowhere")
      }

      file_details.set_metadata(shop.root(), path, user: owner)
    })

    ended = run_command("apply {inner}")
    expect ended.exit_code == 2 and ended.stdout == "" and linked_names().has(cape)
    for part in ["shop/{path}", "user {owner}", "remove it"] { expect ended.stderr.contains(part) }

    main_host().run_function(() => shop.root().remove(path))
    expect run_command("apply {inner}").exit_code == 0
  })
}

test "any lock that blocks a run is named" with scenarios {
  with_shop([cape], () => {
    locked = each(outer, "shop/b", inner)
    _lock = main_host().run_function(() => io.Folder.open_to_edit(".").subfolder(locked).lock())
    ended = run_command("apply {inner}")
    expect ended.exit_code == 2 and ended.stdout == ""
    expect ended.stderr.contains("{locked} is locked: another run or another program holds it")
  })
}

test "another file above the root makes no difference, even if it can't be read" with scenarios {
  with_shop(["hamlet/cape", "lear/cape"], () => {
    scenarios.write_file("private", "not the shop's\n")
    main_host().run_function(() => file_details.chmod("private", each(0o644, 0)))
    expect run_command("{each("plan", "apply")} shop")
      == scenarios.CommandResult { stdout: "Nothing needs separating.\n" }
  })
}
