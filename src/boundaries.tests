fn shop() -> Boundaries {
  Boundaries {
    roles: Map.of_pairs([
      ("stock", Role.common),
      ("stock/gala", Role.show),
      ("shows/lear/blocks", Role.common),
      ("shows/trash", Role.skipped),
      ("attic/1999/cats", Role.show),
    ]),
    show_parents: Set.of(["shows"]),
  }
}

test "the nearest boundary decides" {
  expect shop().area_of("shows/lear/act1") == Area { folder: "shows/lear" }
  expect shop().area_of("stock/hats") == Area { folder: "stock", is_common: true }
  expect shop().area_of("stock/gala/hats") == Area { folder: "stock/gala" }
  expect shop().area_of("shows/lear/blocks")
    == Area { folder: "shows/lear/blocks", is_common: true }
}

test "what's undeclared or skipped is outside" {
  expect shop().area_of(each("", "shows", "stockings", "attic/1999", "shows/trash/old")) is none
}

test "the root can be a show, but isn't its own child" {
  expect Boundaries { roles: Map.of_pairs([("", Role.show)]) }.area_of("a/b") == Area { folder: "" }
  expect Boundaries { show_parents: Set.of([""]) }.area_of("") is none
}

test "only the areas and the ways to them are read" {
  expect shop().needs_reading(each("", "shows", "shows/lear/act1", "attic", "attic/1999"))
  expect not shop().needs_reading(each("shows/trash", "attic/2000", "att"))
}
