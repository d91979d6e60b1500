// Asks whether a survey would find some folders, by reading only them and the ways to them.
import file_trees
import io
import system
import ./boundaries { Boundaries }
import ./names

// Fails if one of the folders is missing or can't be read.
pub fn check(root: io.Folder, folders: [Text]) {
  if first_missing(root, folders, _ => true) is some(folder) { fail root.error(folder, :missing) }
}

pub fn check_declared(root: io.Folder, boundaries: Boundaries) {
  if missing_declared(root, boundaries) is some(folder) { fail root.error(folder, :missing) }
}

// A skipped folder has to be there, but needn't be readable.
pub fn missing_declared(root: io.Folder, boundaries: Boundaries) -> Text? {
  first_missing(root, boundaries.declared(), folder => boundaries.needs_reading(folder))
}

fn first_missing(root: io.Folder, folders: [Text], needs_reading: fn(Str) -> Bool) -> Text? {
  var unseen = folders.filter(folder => not folder.is_empty())
  if unseen.is_empty() { return none }

  ways = names.with_folders_above(unseen)
  file_trees.walk_in(root, entry => {
    path = system.decode_file_name(entry.relative_path)
    if not ways.has(path) { return :skip }
    if entry.event is :found(:folder) { unseen.retain(folder => folder != path) }
    if not needs_reading(path) { return :skip }
    if entry.event is :failed(reason) { fail root.error(path, reason) }
    :enter
  })

  unseen.first()
}
