// Finds the shows that a settled move has left with names on both the original and the copy. A move
// only knows the names that it began with, and after a crash people have time to make others.
import file_trees
import io
import system
import ./boundaries { Area, Boundaries }
import ./hidden_names
import ./moves { Move }
import ./names

data Sighting { path: Text, inode: Int }

// Returns the show's names for the two files, for each such move.
pub fn parted_names(root: io.Folder, boundaries: Boundaries, moves: [Move]) -> List<List<Text>> {
  if moves.is_empty() { return [] }

  var move_of = Map<(Area, Int), Int>()
  for index, move in moves {
    for slot in move.slots {
      show = boundaries.area_of(names.folder_of(slot.name)) else continue
      for stamp in [move.original, move.duplicate] { move_of[(show, stamp.version.inode)] = index }
    }
  }

  // Another disk may have the same inode numbers.
  var by_move_and_device = Map<(Int, Int), List<Sighting>>()
  file_trees.walk_in(root, entry => {
    :found(kind) = entry.event else return :enter
    path = system.decode_file_name(entry.relative_path)
    if kind is :folder {
      return if boundaries.needs_reading(path) { :enter } else { :skip }
    }

    show = boundaries.area_of(names.folder_of(path)) else return :skip
    file = file_trees.metadata_of(entry) else return :skip
    if move_of.get((show, file.inode)) is some(index) and not hidden_names.is_temporary(path) {
      by_move_and_device.get_or_insert((index, file.device), [])
        .push(Sighting { path, inode: file.inode })
    }

    :skip
  })

  by_move_and_device.values()
    .filter(seen => seen.any(name => name.inode != seen[0].inode))
    .map(seen => seen.map(name => name.path))
}
