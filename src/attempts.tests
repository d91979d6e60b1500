import system { FakeDisk }
import ./shop

with Fs, Disk, FileInfo, FileControl = FakeDisk.new()

test "a disk that can't exchange names gets no more copies or retries, and another goes ahead" {
  root = shop.root()
  root.make_folders("nfs")
  Fs.mount("shop/nfs")
  for name in ["open", "vast", "waiting"] { shop.add_file("nfs/a/{name} nfs/b/{name}", name) }
  shop.add_file("p/x q/x", "local")
  _writer = root.open_to_write("nfs/b/open")

  var boundaries = shop.top_level_shows(), progress = Progress {}
  boundaries.show_parents.add("nfs")
  var first = Plan.of(Survey.of(root, boundaries).files, :every_show)
  first.splits[1].file.metadata.blocks = 1 << 19  // This ends the first batch.
  FileControl.swap_in.answer_next(:unsupported)
  (writes_before, began) = (Disk.write_at.calls.size, Clock.now())

  left = separate_all(
    root,
    "shop",
    boundaries,
    :every_show,
    edit first,
    Apply { nobody_working: false },
    edit progress,
  )
  expect left.map(problem => problem.paths.join(" "))
    == ["nfs/b/open", "nfs/b/vast", "nfs/b/waiting"]
  expect left.all(problem => problem.trouble is :no_exchange) and shop.metadata("q/x").links == 1

  written = Disk.write_at.calls[writes_before..].map(call => call.args.data.utf8_lossy())
  expect written.filter(text => text is "open" | "vast" | "waiting" | "local") == ["vast", "local"]
  expect Clock.now() - began < pause_before_retry
}
