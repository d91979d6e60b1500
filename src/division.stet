// How the names of one file have to divide.
import ./boundaries { Area }
import ./scope { Scope }

pub data Name { path: Text, area: Area }

pub fn is_common(names: [Name]) -> Bool { names.any(name => name.area.is_common) }

// Returns the shows that need a copy of their own, each with the names that move to it. All other
// names keep the original. `links` counts every name of the file, so it's more than `names.size` if
// some are outside every area.
pub fn divide(names: [Name], links: Int, scope: Scope) -> Map<Area, List<Name>> {
  // A common file stays whole.
  claim if any name in names { name.area.is_common } { result.is_empty() }

  // Only a show in the scope gets a copy.
  claim every show, _ in result { scope.covers(show) }

  // Such a show never shares any other original with another show, or with names outside.
  claim if every name in names { not name.area.is_common } {
    every a in names {
      every b in names {
        if scope.covers(a.area) { a.area == b.area or result.has(a.area) or result.has(b.area) }
      }
    }
  }

  claim if links > names.size and every name in names { not name.area.is_common } {
    every name in names { result.has(name.area) == scope.covers(name.area) }
  }

  // A copy takes all of one show's names, and nobody else's.
  claim every show, moved in result {
    every name in moved { name.area == show and names.has(name) }
  }

  claim every show, moved in result {
    every name in names { name.area != show or moved.has(name) }
  }

  // No copy is wasted: each has a name, and so does the original.
  claim every _, moved in result { not moved.is_empty() }
  claim if 0 < links <= names.size and every name in names { scope.covers(name.area) } {
    not result.has(names[0].area)
  }

  if names.is_empty() or is_common(names) { return Map() }
  var copies = names.group_by(name => name.area)
  copies.retain((show, _) => scope.covers(show))
  if links <= names.size and names.all(name => scope.covers(name.area)) {
    copies.retain((show, _) => show != names[0].area)
  }

  copies
}

// A run parts two names exactly if a plain run would, and one of them is in a chosen show. That's
// why the order in which shows are chosen makes no difference to what stays linked.
pub proof fn only_chosen_shows_are_parted(
  names: [Name],
  links: Int,
  scope: Scope,
  a: Name,
  b: Name,
) {
  require names.has(a) and names.has(b)
  claim stay_linked(divide(names, links, scope), a, b)
    == (a.area == b.area
      or (any name in names { name.area.is_common })
      or (scope is :only(folders)
        and not folders.has(a.area.folder)
        and not folders.has(b.area.folder)))
}

spec fn stay_linked(copies: Map<Area, List<Name>>, a: Name, b: Name) -> Bool {
  a.area == b.area or (not copies.has(a.area) and not copies.has(b.area))
}
