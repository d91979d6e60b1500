// Makes many files and folders durable with few syncs, whichever disks they're on.
import io
import ./lookup
import ./moved_folders
import ./names
import ./slots { Slot, folders_of }

pub fn sync(root: io.Folder, paths: [Text]) {
  root_device = lookup.look(root, "")?.device
  var on_root_disk = List<Text>(), synced_devices = Set<Int>()
  for path in paths {
    file = lookup.look(root, path) else continue
    if file.kind is :link | :pipe {
      // Neither can be opened, to be synced by itself.
      if not synced_devices.has(file.device) { sync_disk_of(root, path) }
      synced_devices.add(file.device)
    } else if file.device == root_device {
      on_root_disk.push(path)
    } else {
      root.sync(path)
    }
  }

  // Many paths share one sync of the root's whole disk, which wouldn't cover another disk.
  root.sync_all(on_root_disk)
}

// A folder that has moved can't be synced by its path, but it's still on the same disk.
pub fn sync_folders(root: io.Folder, all: [Slot]) {
  sync(root, folders_of(all))

  var synced_devices = Set<Int>()
  for slot in all.filter(slot => moved_folders.has_left_its_path(root, slot)) {
    var gone = names.folder_of(slot.name)
    while not gone.is_empty() {
      if lookup.look(root, names.folder_of(gone)) is some(above) and above.kind is :folder {
        if not synced_devices.has(above.device) { sync_disk_of(root, gone) }
        synced_devices.add(above.device)
        break
      }

      gone = names.folder_of(gone)
    }
  }
}

fn sync_disk_of(root: io.Folder, path: Str) {
  root.with_parent(path, (folder, _) => {
    match FileControl.sync_filesystem(folder.handle) {
      :done => {}
      :failed(:invalid) => {}  // On such a disk, syncing the folder is all that can be done.
      :failed(reason) => fail root.error(path, reason)
      :canceled => fail root.error(path, :canceled)
      :timed_out | :malformed => fail root.error(path, :other)
    }
  })
}
