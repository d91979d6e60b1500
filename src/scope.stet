// The shows that a run separates.
import io
import ./boundaries { Area, Boundaries }
import ./options { resolve }
import ./presence

pub type Scope = every_show | only(folders: Set<Text>)

pub fn Scope.covers(self, area: Area) -> Bool {
  match self {
    :every_show => true
    :only(folders) => folders.has(area.folder)
  }
}

pub data NotAShow { argument: Text }

pub NotAShow is Shown {
  fn text(self) -> LogLine {
    "{@argument} isn't one of this run's shows, so --only can't choose it"
  }
}

// `arguments` has the DIR of each --only.
pub fn choose(root: io.Folder, path: Path, arguments: [Text], boundaries: Boundaries) -> Scope {
  claim if succeeds { (result is :every_show) == arguments.is_empty() }

  // The chosen folders are those that the arguments lead to, and each is a show.
  claim if succeeds and result is :only(folders) {
    every resolve returned folder { folders.has(folder) }
  }

  claim if succeeds and result is :only(folders) {
    every folder in folders {
      boundaries.area_of(folder) == (Area { folder })
        and any resolve returned found { found == folder }
    }
  }

  if arguments.is_empty() { return :every_show }

  var folders = Set<Text>()
  for argument in arguments {
    folder = resolve(path, argument)
    if boundaries.area_of(folder) != (Area { folder }) { fail NotAShow { argument } }
    folders.add(folder)
  }

  chosen = Scope.only(folders)
  chosen.check_present(root)
  chosen
}

// A survey finds nothing to split in a chosen show that has gone, so call this after each one.
pub fn Scope.check_present(self, root: io.Folder) {
  if self is :only(folders) { presence.check(root, folders.keys()) }
}
