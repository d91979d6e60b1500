import system { FakeDisk }
import ./plan { Plan }
import ./shop
import ./survey

with Fs, Disk, FileInfo, FileControl = FakeDisk.new()

test "each disk is charged for its own copies" {
  shop.root().make_folders("old")
  Fs.mount("shop/old")
  shop.add_file("a/x a/y b/x b/y c/x", List.filled(8192, u8(1)))
  shop.add_file("old/a/x old/b/x", List.filled(4096, u8(1)))

  var boundaries = shop.top_level_shows()
  boundaries.show_parents.add("old")
  found =
    needs("shop", Plan.of(survey.Survey.of(shop.root(), boundaries).files, :every_show).splits)
  expect found.map(need => "{names.shown(need.folder)} {need.bytes} {need.files}")
    == [". 16384 2", "old 4096 1"]
}

test "copies fit if there are enough bytes and inodes, or the disk doesn't say" {
  disk = DiskSpace { total: 100, free: 20, available: 10, files: 5, files_free: 2 }
  expect Need { device: 1, folder: "", bytes: 10, files: 2, disk }.fits()
  expect not Need { device: 1, folder: "", bytes: 11, files: 2, disk }.fits()
  expect not Need { device: 1, folder: "", bytes: 10, files: 3, disk }.fits()

  silent = DiskSpace { total: 0, free: 0, available: 0, files: 0, files_free: 0 }
  expect Need { device: 1, folder: "", bytes: 11, files: 3, disk: silent }.fits()
}
