// Asks what a path below the root leads to, in a tree that people may be changing.
import file_details
import io
import unix { Metadata }

// Returns none if nothing is at `path`, as when a link has taken the place of a folder above it.
pub fn look(root: io.Folder, path: Str) -> Metadata? {
  file_details.metadata_in(root, path) catch io.Error { reason: :link, .. } { none }
}

pub fn leads_to(root: io.Folder, path: Str, inode: Int) -> Bool { look(root, path)?.inode == inode }
