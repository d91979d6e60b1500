// The folders that the user has declared, and which of them each part of the tree belongs to.
import ./names

pub type Role = show | common | skipped

// A show or a common folder.
pub data Area { folder: Text, is_common: Bool = false }

pub data Boundaries {
  roles: Map<Text, Role> = Map(),
  // Each folder directly in one of these is a show, unless it has a role of its own.
  show_parents: Set<Text> = Set(),
}

fn Boundaries.role_of(self, folder: Str) -> Role? {
  if @roles.get(folder) is some(role) { return role }
  if not folder.is_empty() and @show_parents.has(names.folder_of(folder)) { :show } else { none }
}

// The area that the files in `folder` belong to, or none if they're outside every area. The nearest
// boundary above them decides.
pub fn Boundaries.area_of(self, folder: Str) -> Area? {
  var above = folder
  loop {
    if @role_of(above) is some(role) {
      return match role {
        :show => Area { folder: above }
        :common => Area { folder: above, is_common: true }
        :skipped => none
      }
    }

    if above.is_empty() { return none }
    above = names.folder_of(above)
  }
}

// Every folder that the user named.
pub fn Boundaries.declared(self) -> List<Text> { @roles.keys() + @show_parents.keys() }

// Whether `folder` is in an area, or on the way to a declared folder.
pub fn Boundaries.needs_reading(self, folder: Str) -> Bool {
  @area_of(folder) is not none
    or @show_parents.has(folder)
    or @declared().any(below => below != folder and names.is_within(below, folder))
}
