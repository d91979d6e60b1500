// What has to be separated, and what stays shared.
import ./boundaries { Area }
import ./division { Name }
import ./survey { LinkedFile }

// A file that crosses a boundary, and the names that move to each copy of it.
pub data Split { file: LinkedFile, copies: Map<Area, List<Name>> }

pub data Plan { splits: List<Split>, common: List<LinkedFile> }

pub fn Plan.of(files: [LinkedFile]) -> Plan {
  // With nothing to split, every file is common or has all of its names in one show.
  claim if result.splits.is_empty() {
    every file in files {
      is_confined(file) or any name in file.names { name.area.is_common }
    }
  }

  var splits = List<Split>()
  for file in files {
    copies = division.divide(file.names, file.metadata.links)
    if not copies.is_empty() { splits.push(Split { file, copies }) }
  }

  Plan { splits, common: files.filter(file => division.is_common(file.names)) }
}

spec fn is_confined(file: LinkedFile) -> Bool {
  every a in file.names {
    file.metadata.links <= file.names.size and every b in file.names { a.area == b.area }
  }
}

pub fn Split.moved_name_count(self) -> Int { @copies.map((_, moved) => moved.size).sum() }
