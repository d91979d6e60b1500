// Finds the files that have several names, and any temporary files.
import file_trees
import io
import system
import tasks
import unix { Metadata }
import ./boundaries { Boundaries }
import ./boundary_list
import ./division { Name }
import ./hidden_names
import ./names
import ./nesting

pub data FileKey { device: Int, inode: Int }

// `names` has those that are in a show or a common folder. The link count tells of any others.
pub data LinkedFile { metadata: Metadata, names: List<Name> = [] }

// `temporary` has all that's named like a temporary file, in a show or a common folder.
pub data Survey { files: List<LinkedFile>, temporary: List<Text> }

pub fn key_of(metadata: Metadata) -> FileKey {
  FileKey { device: metadata.device, inode: metadata.inode }
}

pub fn LinkedFile.has_outside_names(self) -> Bool { @metadata.links > @names.size }

fn LinkedFile.has_same_names(self, other: LinkedFile) -> Bool {
  @names == other.names and @metadata.links == other.metadata.links
}

// Each name is put down to the area that its folder is in.
pub spec fn has_right_areas(file: LinkedFile, boundaries: Boundaries) -> Bool {
  every name in file.names { boundaries.area_of(names.folder_of(name.path)) == name.area }
}

// Fails if any part of an area can't be read, since a name that's missed would be taken for an
// outside one, and be cut off from the rest of its show. It fails too at the journal or the list of
// a folder below the root.
pub fn Survey.of(root: io.Folder, boundaries: Boundaries) -> Survey {
  claim if succeeds {
    every file in result.files { has_right_areas(file, boundaries) }
  }

  var temporary = Set<Text>()
  files = linked_files(root, boundaries, edit temporary)
  Survey { files, temporary: temporary.keys() }
}

// Unlike a survey, this also suits a tree whose temporary files aren't leftovers.
pub fn linked_files(
  root: io.Folder,
  boundaries: Boundaries,
  edit temporary: Set<Text>,
) -> List<LinkedFile> {
  claim if succeeds {
    every file in result { has_right_areas(file, boundaries) }
  }

  // A rename during a walk can hide a name from it, or show it one twice. Only another walk tells.
  first = walk_whole(root, boundaries, edit temporary)
  var agreed = walk_whole(root, boundaries, edit temporary)
  most_found = max(first.size, agreed.size)
  agreed.retain((key, file) => first.get(key) is some(earlier) and file.has_same_names(earlier))
  if agreed.size == most_found { return agreed.values() }

  // That rename is over now, so a third walk decides for the rest.
  var files = walk_whole(root, boundaries, edit temporary)
  for key, kept in agreed {
    invariant every _, file in files { has_right_areas(file, boundaries) }

    files[key] = kept
  }

  files.values()
}

// A walk fails if a folder is replaced just as it's opened, which is worth one more try.
fn walk_whole(
  root: io.Folder,
  boundaries: Boundaries,
  edit temporary: Set<Text>,
) -> Map<FileKey, LinkedFile> {
  claim if succeeds {
    every _, file in result { has_right_areas(file, boundaries) }
  }

  walk(root, boundaries, edit temporary) catch io.Error { reason: :busy, .. } {
    walk(root, boundaries, edit temporary)
  }
}

fn walk(
  root: io.Folder,
  boundaries: Boundaries,
  edit temporary: Set<Text>,
) -> Map<FileKey, LinkedFile> {
  claim if succeeds {
    every _, file in result { has_right_areas(file, boundaries) }
  }

  var files = Map<FileKey, LinkedFile>()
  var unseen = Set.of(boundaries.declared().filter(folder => not folder.is_empty()))
  file_trees.walk_in(root, entry => {
    invariant every _, file in files { has_right_areas(file, boundaries) }

    path = system.decode_file_name(entry.relative_path)
    nesting.check_entry(root, entry, path)
    match entry.event {
      :failed(reason) => if boundaries.needs_reading(path) { fail root.error(path, reason) }
      :found(:folder) => {
        if not tasks.yield_now() { fail root.error(path, :canceled) }
        _ = unseen.swap_remove(path)
        if not boundaries.needs_reading(path) { return :skip }
      }
      :found(_) => {
        if path == boundary_list.file_name { return :skip }
        area = boundaries.area_of(names.folder_of(path)) else return :skip
        metadata = file_trees.metadata_of(entry) else return :skip
        if metadata.links > 1 and metadata.kind is not :folder {
          edit file = files.get_or_insert(key_of(metadata), LinkedFile { metadata })
          file.names.push(Name { path, area })
        }
      }
      :leaving(..) => {}
    }

    if hidden_names.is_temporary(path) and boundaries.area_of(names.folder_of(path)) is not none {
      temporary.add(path)
    }

    :enter
  })

  // Going on without a common folder would separate what should stay shared.
  if unseen.keys().first() is some(folder) { fail root.error(folder, :missing) }
  files
}
