// The paths that move to each copy. A path's first folder is its area, and stock is common.
fn moved(paths: [Str], links: Int, scope: Scope = :every_show) -> List<Text> {
  names = paths.map(path => {
    (folder, _) = path.cut('/')
    Name { path, area: Area { folder, is_common: folder == "stock" } }
  })

  divide(names, links, scope).map((_, group) => group.map(name => name.path).join(" "))
}

test "the first show keeps the original, whatever order the names come in" {
  expect moved(["b/1", "a/1", "c/1", "b/2", "a/2"], 5) == ["a/1 a/2", "c/1"]
}

test "names outside keep the original, so every show gets a copy" {
  expect moved(["a/1", "a/2", "b/1"], 4) == ["a/1 a/2", "b/1"]
  expect moved(["a/1"], 2) == ["a/1"]
}

test "nothing moves if the file is common or in one show" {
  expect moved(["a/1", "stock/1", "b/1"], each(3, 4)).is_empty()
  expect moved(["a/1", "a/2"], 2).is_empty()
  expect moved([], 2).is_empty()
}

fn only(shows: [Text]) -> Scope { :only(Set.of(shows)) }

test "names outside the chosen shows keep the original, even if they come last" {
  expect moved(["a/1", "a/2", "b/1", "c/1"], each(4, 5), only(["a"])) == ["a/1 a/2"]
  expect moved(["a/1", "b/1", "c/1"], 3, only(["b", "a"])) == ["a/1", "b/1"]
  expect moved(["a/1"], 2, only(["a"])) == ["a/1"]
}

test "the first chosen show keeps an original that nobody else has" {
  expect moved(["b/1", "c/1"], 2, only(["c", "b", "a"])) == ["c/1"]
}

test "nothing moves if the file is common or in no chosen show" {
  expect moved(["a/1", "stock/1", "b/1"], 3, only(["a"])).is_empty()
  expect moved(["b/1", "c/1"], each(2, 3), only(["a"])).is_empty()
}
