// Runs on a disk that can't exchange two names, as NFS can't.
import sim
import server/scenarios { main_host, run_command }
import ./scene { contents_of, most_operations, with_shop }
import ./shop

fn with_shop_on_nfs(groups: [Text], scene: fn()) {
  with_shop(groups, () => {
    main_host().edit_disk(disk => { disk.supports_swaps = false })
    scene()
  })
}

test "a save by rename isn't overwritten" with scenarios {
  with_shop_on_nfs(["a/x b/x"], () => {
    (_, saved) = sim.pause_at_file_operation(
      each(1..=most_operations),
      1m,
      () => run_command("apply shop"),
      _ => main_host().run_function(() => shop.root().save("b/x", "silk")),
    )
    expect saved is none or contents_of("b/x") == "silk"
  })
}
