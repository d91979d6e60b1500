// What has to be separated, and what stays shared.
import ./boundaries { Area }
import ./division { Name }
import ./scope { Scope }
import ./survey { LinkedFile }

// A file that crosses a boundary, and the names that move to each copy of it.
pub data Split { file: LinkedFile, copies: Map<Area, List<Name>> } where not copies.is_empty()

pub data Plan {
  splits: List<Split>,
  common: List<LinkedFile>,
  others_cross: Bool,  // Some file that has no name in the scope crosses a boundary.
}

pub fn Plan.of(files: [LinkedFile], scope: Scope) -> Plan {
  // Each file that needs a copy is in the plan, divided as `divide` says.
  claim every split in result.splits {
    identical(split.copies, division.divide(split.file.names, split.file.metadata.links, scope))
  }

  claim every file in files {
    division.divide(file.names, file.metadata.links, scope).is_empty()
      or any split in result.splits { identical(split.file, file) }
  }

  claim moves_only_chosen_names(result.splits, scope)

  // With nothing to split, each file in the scope is common or has all of its names in one show.
  claim if result.splits.is_empty() { nothing_crosses(files, scope) }
  claim if result.splits.is_empty() and not result.others_cross {
    nothing_crosses(files, :every_show)
  }

  var splits = List<Split>()
  for file in files {
    copies = division.divide(file.names, file.metadata.links, scope)
    if not copies.is_empty() { splits.push(Split { file, copies }) }
  }

  common = files.filter(file => division.is_common(file.names) and is_in_scope(file, scope))
  others_cross = files.any(file => not is_in_scope(file, scope) and crosses(file))
  Plan { splits, common, others_cross }
}

fn crosses(file: LinkedFile) -> Bool {
  not division.divide(file.names, file.metadata.links, :every_show).is_empty()
}

fn is_in_scope(file: LinkedFile, scope: Scope) -> Bool {
  file.names.any(name => scope.covers(name.area))
}

pub spec fn nothing_crosses(files: [LinkedFile], scope: Scope) -> Bool {
  every file in files {
    is_confined(file)
      or (any name in file.names { name.area.is_common })
      or (scope is :only(folders)
        and every name in file.names { not folders.has(name.area.folder) })
  }
}

pub spec fn moves_only_chosen_names(splits: [Split], scope: Scope) -> Bool {
  if scope is :only(folders) {
    every split in splits {
      every _, moved in split.copies {
        every name in moved { folders.has(name.area.folder) }
      }
    }
  }
}

spec fn is_confined(file: LinkedFile) -> Bool {
  every a in file.names {
    file.metadata.links <= file.names.size and every b in file.names { a.area == b.area }
  }
}

pub fn Split.moved_name_count(self) -> Int { @copies.map((_, moved) => moved.size).sum() }
