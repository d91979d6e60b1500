// The folders that the user has declared, and which of them each part of the tree belongs to.
import bytes { Bytes }
import ./names

pub table Role | option: Str {
  show         | "show"
  common       | "common"
  skipped      | "skip"
}

// A show or a common folder.
pub data Area { folder: Text, is_common: Bool = false }

pub data Boundaries {
  roles: Map<Text, Role> = Map(),
  // Each folder directly in one of these is a show, unless it has a role of its own.
  show_parents: Set<Text> = Set(),
}

pub Boundaries is Bytes { is_saved = true }

pub fn Boundaries.is_empty(self) -> Bool { @roles.is_empty() and @show_parents.is_empty() }

// Unless a show is named, each folder directly in the root is one.
pub fn Boundaries.with_default(self) -> Boundaries {
  if not @show_parents.is_empty() or @roles.any((_, role) => role is :show) { return self }
  Boundaries { ..self, show_parents: Set.of([""]) }
}

// Whether the first `end` bytes of `folder` are a whole path: the root, itself or a folder between.
spec fn is_step(folder: [u8], end: Int) -> Bool {
  end == 0 or end == folder.size or (0 < end < folder.size and folder[end] == '/')
}

fn Boundaries.role_of(self, folder: Str) -> Role? {
  claim if @roles.has(folder) { result == @roles.get(folder) }
  claim if not @roles.has(folder) {
    result
      == if folder != "" and @show_parents.has(names.folder_of(folder)) {
        some(Role.show)
      } else {
        none
      }
  }

  if @roles.get(folder) is some(role) { return role }
  if not folder.is_empty() and @show_parents.has(names.folder_of(folder)) { :show } else { none }
}

spec fn Boundaries.has_no_boundary_after(self, folder: Str, start: Int) -> Bool {
  every end in 0..=folder.size {
    if start < end and is_step(folder, end) { @role_of(folder[..end]) is none }
  }
}

// The area that the files in `folder` belong to, or none if they're outside every area. The nearest
// boundary above them decides.
pub fn Boundaries.area_of(self, folder: Str) -> Area? {
  // An area holds the folder, is declared as what it says, and has no other boundary in between.
  claim if result is some(area) {
    folder.starts_with(area.folder)
      and is_step(folder, area.folder.size)
      and @role_of(area.folder) == if area.is_common { Role.common } else { Role.show }
      and @has_no_boundary_after(folder, area.folder.size)
  }

  // A folder is only outside if the nearest boundary is a skipped folder, or there isn't one.
  claim if result is none {
    every end in 0..=folder.size {
      if is_step(folder, end) and @has_no_boundary_after(folder, end) {
        @role_of(folder[..end]) is none | some(:skipped)
      }
    }
  }

  var above = folder
  loop {
    // The search climbs one folder at a time, and has passed no boundary so far.
    invariant folder.starts_with(above) and is_step(folder, above.size)
    invariant @has_no_boundary_after(folder, above.size)

    if @role_of(above) is some(role) {
      return match role {
        :show => Area { folder: above }
        :common => Area { folder: above, is_common: true }
        :skipped => none
      }
    }

    if above.is_empty() { return none }
    above = names.folder_of(above)
  }
}

// Every folder that the user named.
pub fn Boundaries.declared(self) -> List<Text> { @roles.keys() + @show_parents.keys() }

pub fn Boundaries.declares(self, folder: Str) -> Bool {
  @roles.has(folder) or @show_parents.has(folder)
}

// Whether `folder` is in an area, or on the way to a declared folder.
pub fn Boundaries.needs_reading(self, folder: Str) -> Bool {
  @area_of(folder) is not none
    or @show_parents.has(folder)
    or @declared().any(below => below != folder and names.is_within(below, folder))
}

// The survey passes by no folder that has a show or a common folder somewhere below it.
pub proof fn no_area_is_passed_by(boundaries: Boundaries, folder: Str, end: Int) {
  require is_step(folder, end)
  claim if boundaries.area_of(folder) is not none { boundaries.needs_reading(folder[..end]) }

  // A folder on the way is either in the same area, or above a folder that the user named.
  area = boundaries.area_of(folder) else return
  passed = folder[..end]
  if area.folder.size <= end {
    prove boundaries.has_no_boundary_after(passed, area.folder.size)
  }
}

pub spec fn Boundaries.only_adds_common_to(self, plain: Boundaries) -> Bool {
  (every folder: Text { @show_parents.has(folder) == plain.show_parents.has(folder) })
    and (every folder, role in plain.roles { @roles.get(folder) == role })
    and every folder, role in @roles { plain.roles.has(folder) or role is :common }
}

// More common folders can't unlink two names, since each name keeps its area or becomes common.
pub proof fn more_common_folders_part_nothing(wider: Boundaries, plain: Boundaries, folder: Str) {
  require wider.only_adds_common_to(plain)
  claim wider.area_of(folder) == plain.area_of(folder) or wider.area_of(folder)?.is_common == true

  // No boundary is lost, so the nearest one is either the same or a new common folder.
  prove every end in 0..=folder.size {
    if is_step(folder, end) {
      wider.role_of(folder[..end]) == plain.role_of(folder[..end])
        or wider.role_of(folder[..end]) == Role.common
    }
  }

  if wider.area_of(folder) is none and plain.area_of(folder) is some(area) {
    stays_in_an_area(wider, folder, area.folder.size, folder.size)
  }
}

// A folder is in an area if one begins at `start` and nothing after that is skipped. The proof
// climbs from `reached` to the nearest boundary.
proof fn stays_in_an_area(boundaries: Boundaries, folder: Str, start: Int, reached: Int) {
  require 0 <= start <= reached <= folder.size and is_step(folder, start)
  require boundaries.role_of(folder[..start]) is not none
  require boundaries.has_no_boundary_after(folder, reached)
  require every end in start..=folder.size {
    if is_step(folder, end) { boundaries.role_of(folder[..end]) != Role.skipped }
  }

  claim boundaries.area_of(folder) is not none
  decreases reached

  if not is_step(folder, reached) or boundaries.role_of(folder[..reached]) is none {
    stays_in_an_area(boundaries, folder, start, reached - 1)
  }
}
