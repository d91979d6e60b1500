import system { FakeDisk }
import ./plan { Plan }
import ./shop

with Fs, Disk, FileInfo, FileControl = FakeDisk.new()

fn planned() -> List<Split> {
  Plan.of(survey.Survey.of(shop.root(), shop.top_level_shows()).files, :every_show).splits
}

fn separated(splits: [Split]) -> Progress {
  var progress = Progress {}
  separate(shop.root(), splits, :every_show, caution: :full, edit progress)
  progress
}

test "a batch separates its files, and leaves nothing else" {
  shop.add_file("a/x b/act1/x b/x c/x", "wool")
  shop.add_file("b/y c/y", "silk")
  expect separated(planned()) == Progress { copies: 3, names: 4 }
  expect shop.files() == ["a/x=wool", "b/act1/x b/x=wool", "b/y=silk", "c/x=wool", "c/y=silk"]
}

test "a file that has changed is left, and the others go ahead" {
  shop.add_file("a/x b/x", "wool")
  shop.add_file("a/y b/y", "silk")
  splits = planned()
  shop.overwrite("b/x", "lace")
  expect separated(splits).left.values() == [[Problem { paths: ["b/x"], trouble: :changed }]]
  expect shop.files() == ["a/x b/x=lace", "a/y=silk", "b/y=silk"]
}

test "a show with a read-only folder is left whole, and the other shows go ahead" {
  shop.add_file("a/x b/x b/z/x c/x", "wool")
  file_details.chmod("shop/b/z", 0o555)
  expect separated(planned()).left.values() is [[Problem { trouble: :failed(_), .. }]]
  expect shop.files() == ["a/x b/x b/z/x=wool", "c/x=wool"]
}

test "a batch ends when it has enough names or enough bytes" {
  shop.add_file("a/x b/x b/y", "wool")
  var splits = List.filled(600, planned()[0])
  expect next_size(splits) == 500 and next_size(splits[500..]) == 100
  splits[2].file.metadata.blocks = full_batch_bytes / 512
  expect next_size(splits) == 3
}
