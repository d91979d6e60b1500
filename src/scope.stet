// The shows that a run separates.
import ./boundaries { Area }

pub type Scope = every_show | only(folders: Set<Text>)

pub fn Scope.covers(self, area: Area) -> Bool {
  match self {
    :every_show => true
    :only(folders) => folders.has(area.folder)
  }
}
