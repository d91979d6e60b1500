// The folders that the user has declared, and which of them each part of the tree belongs to.
import bytes { Bytes }
import ./names

pub table Role | option: Str {
  show         | "show"
  common       | "common"
  skipped      | "skip"
}

// A show or a common folder.
pub data Area { folder: Text, is_common: Bool = false }

pub data Boundaries {
  roles: Map<Text, Role> = Map(),
  // Each folder directly in one of these is a show, unless it has a role of its own.
  show_parents: Set<Text> = Set(),
}

pub Boundaries is Bytes { is_saved = true }

pub fn Boundaries.is_empty(self) -> Bool { @roles.is_empty() and @show_parents.is_empty() }

// Unless a show is named, each folder directly in the root is one.
pub fn Boundaries.with_default(self) -> Boundaries {
  if not @show_parents.is_empty() or @roles.any((_, role) => role is :show) { return self }
  Boundaries { ..self, show_parents: Set.of([""]) }
}

// Whether the first `end` bytes of `folder` are a whole path: the root, itself or a folder between.
spec fn is_step(folder: [u8], end: Int) -> Bool {
  end == 0 or end == folder.size or (0 < end < folder.size and folder[end] == '/')
}

fn Boundaries.role_of(self, folder: Str) -> Role? {
  claim if @roles.has(folder) { result == @roles.get(folder) }
  claim if not @roles.has(folder) {
    result
      == if folder != "" and @show_parents.has(names.folder_of(folder)) {
        some(Role.show)
      } else {
        none
      }
  }

  if @roles.get(folder) is some(role) { return role }
  if not folder.is_empty() and @show_parents.has(names.folder_of(folder)) { :show } else { none }
}

spec fn Boundaries.has_no_boundary_after(self, folder: Str, start: Int) -> Bool {
  every end in 0..=folder.size {
    if start < end and is_step(folder, end) { @role_of(folder[..end]) is none }
  }
}

// The area that the files in `folder` belong to, or none if they're outside every area. The nearest
// boundary above them decides.
pub fn Boundaries.area_of(self, folder: Str) -> Area? {
  // An area holds the folder, is declared as what it says, and has no other boundary in between.
  claim if result is some(area) {
    folder.starts_with(area.folder)
      and is_step(folder, area.folder.size)
      and @role_of(area.folder) == if area.is_common { Role.common } else { Role.show }
      and @has_no_boundary_after(folder, area.folder.size)
  }

  // A folder is only outside if the nearest boundary is a skipped folder, or there isn't one.
  claim if result is none {
    every end in 0..=folder.size {
      if is_step(folder, end) and @has_no_boundary_after(folder, end) {
        @role_of(folder[..end]) is none | some(:skipped)
      }
    }
  }

  var above = folder
  loop {
    // The search climbs one folder at a time, and has passed no boundary so far.
    invariant folder.starts_with(above) and is_step(folder, above.size)
    invariant @has_no_boundary_after(folder, above.size)

    if @role_of(above) is some(role) {
      return match role {
        :show => Area { folder: above }
        :common => Area { folder: above, is_common: true }
        :skipped => none
      }
    }

    if above.is_empty() { return none }
    above = names.folder_of(above)
  }
}

// Every folder that the user named.
pub fn Boundaries.declared(self) -> List<Text> { @roles.keys() + @show_parents.keys() }

pub fn Boundaries.declares(self, folder: Str) -> Bool {
  @roles.has(folder) or @show_parents.has(folder)
}

// Whether `folder` is in an area, or on the way to a declared folder.
pub fn Boundaries.needs_reading(self, folder: Str) -> Bool {
  @area_of(folder) is not none
    or @show_parents.has(folder)
    or @declared().any(below => below != folder and names.is_within(below, folder))
}

// The survey passes by no folder that has a show or a common folder somewhere below it.
pub proof fn no_area_is_passed_by(boundaries: Boundaries, folder: Str, end: Int) {
  require is_step(folder, end)
  claim if boundaries.area_of(folder) is not none { boundaries.needs_reading(folder[..end]) }

  // A folder on the way is either in the same area, or above a folder that the user named.
  area = boundaries.area_of(folder) else return
  passed = folder[..end]
  if area.folder.size <= end {
    prove boundaries.has_no_boundary_after(passed, area.folder.size)
  }
}
