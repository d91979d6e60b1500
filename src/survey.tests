import file_details
import system { FakeDisk }
import ./boundaries { Role }
import ./shop

with Fs, Disk, FileInfo, FileControl = FakeDisk.new()

fn found(declared: Boundaries) -> List<Text> {
  Survey.of(shop.root(), declared).files.map(file => {
    paths = file.names.map(name => name.path).join(" ")
    if file.has_outside_names() { "{paths} and outside" } else { paths }
  })
}

test "names are grouped by their file" {
  shop.add_file("a/cape a/act1/cape b/cape", "cape")
  shop.add_file("a/hat", "hat")
  shop.add_file("b/wig wig", "wig")
  expect found(shop.top_level_shows()) == ["a/act1/cape a/cape b/cape", "b/wig and outside"]
}

test "a symbolic link isn't followed" {
  shop.add_file("a/cape b/cape", "cape")
  file_details.make_symlink_below(shop.root(), "a/sequel", "../b")
  expect found(shop.top_level_shows()) == ["a/cape b/cape"]
}

test "a folder that can't be read fails the survey, unless it's skipped" {
  shop.add_file("a/cape b/cape", "cape")
  file_details.chmod("shop/b", 0)
  expect found(shop.top_level_shows()) fails io.Error { reason: :denied, .. }

  skipping = Boundaries { ..shop.top_level_shows(), roles: Map.of_pairs([("b", Role.skipped)]) }
  expect found(skipping) == ["a/cape and outside"]
}

test "a declared folder has to be there" {
  shop.add_file("a/cape stock/cape", "cape")
  roles: Map<Text, Role> = Map.of_pairs([(each("stokc", "stock/cape"), Role.common)])
  expect found(Boundaries { ..shop.top_level_shows(), roles }) fails io.Error {
    reason: :missing,
    ..,
  }
}
