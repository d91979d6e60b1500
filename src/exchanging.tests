// Runs on a disk that can't exchange two names, as NFS can't.
import server/scenarios { main_host, run_command }
import ./scene { contents_of, interrupt_a_run, linked_names, with_shop }
import ./shop

fn with_shop_on_nfs(groups: [Text], scene: fn()) {
  with_shop(groups, () => {
    main_host().edit_disk(disk => { disk.supports_swaps = false })
    scene()
  })
}

test "a save by rename isn't overwritten" with scenarios {
  with_shop_on_nfs(["a/x b/x"], () => {
    (_, saved) = interrupt_a_run(
      "apply shop",
      () => main_host().run_function(() => shop.root().save("b/x", "silk")),
    )
    expect saved is none or contents_of("b/x") == "silk"
  })
}

test "the files are left and reported, until nobody is working" with scenarios {
  with_shop_on_nfs(["a/x b/x b/y c/x", "a/z b/z"], () => {
    ended = run_command("apply shop")
    advice = "this disk can't exchange two names, so when nobody is working, add --nobody-working"
    expect ended.exit_code == 1 and ended.stderr == ""
    expect ended.stdout.ends_with("""
      Made 0 copies and switched 0 names.

      Still shared:
        b/x, b/y: {advice}
        c/x: {advice}
        b/z: {advice}

      """)
    expect linked_names() == ["a/x b/x b/y c/x", "a/z b/z"]

    expect run_command("apply shop --nobody-working").exit_code == 0
    expect linked_names() == ["a/x", "a/z", "b/x b/y", "b/z", "c/x"]
  })
}

test "--nobody-working is accepted when there's nothing to separate" with scenarios {
  with_shop(["hamlet/cape", "lear/cape"], () => {
    expect run_command("apply shop --nobody-working")
      == scenarios.CommandResult { stdout: "Nothing needs separating.\n" }
    expect run_command("apply shop --only lear --nobody-working")
      == scenarios.CommandResult { stdout: "Only these shows: lear\nNothing needs separating.\n" }
  })
}
