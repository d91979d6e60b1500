// A folder leaves the shop while a run has work there.
import io
import server/scenarios { main_host, run_command }
import ./scene { expect_refusal, leave_half_switched, linked_names, with_shop }

fn take_out(folder: Str) {
  main_host().run_function(() => io.Folder.open_to_edit(".").rename("shop/{folder}", "away"))
}

fn put_back(folder: Str) {
  main_host().run_function(() => io.Folder.open_to_edit(".").rename("away", "shop/{folder}"))
}

test "a half-switched show that's away is named, with its names, and the rest is finished"
    with scenarios {
  with_shop(["a/x b/p/x b/q/x b/r/x", "a/y c/y"], () => {
    leave_half_switched(1)
    take_out("b")
    ended = run_command("apply shop")
    expect ended.exit_code == 1 and ended.stderr.contains("b/p/x, b/q/x, b/r/x: ")
    expect ended.stderr.contains("unpick: b/p: ") and linked_names() == ["a/x", "a/y", "c/y"]
    expect run_command("apply shop").exit_code == 0
  })
}

test "a run that's refused for a show that's away can be finished once it's back" with scenarios {
  with_shop(["a/x b/p/x b/q/x b/r/x"], () => {
    leave_half_switched(1)
    take_out("b")
    expect_refusal("apply shop --show a --show b", ["shop/b"])
    put_back("b")
    expect run_command("apply shop --show a --show b").exit_code == 0
    expect linked_names() == ["a/x", "b/p/x b/q/x b/r/x"]
  })
}
