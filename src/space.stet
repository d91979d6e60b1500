// The room that the copies need, on each disk.
import io
import unix { DiskSpace, Metadata }
import ./names
import ./plan { Split }

// What the copies take on one disk, which holds `folder`.
pub data Need { device: Int, folder: Text, bytes: Int, files: Int, disk: DiskSpace }

// A copy keeps a sparse file's holes, so it takes about as many blocks as the original does.
pub fn bytes_on_disk(file: Metadata) -> Int { file.blocks * 512 }

pub fn bytes_to_copy(split: Split) -> Int { bytes_on_disk(split.file.metadata) * split.copies.size }

// A disk that has no fixed size, or no fixed number of files, gives its total as 0.
pub fn Need.lacks_bytes(self) -> Bool { @disk.total > 0 and @bytes > @disk.available }
pub fn Need.lacks_files(self) -> Bool { @disk.files > 0 and @files > @disk.files_free }
pub fn Need.fits(self) -> Bool { not @lacks_bytes() and not @lacks_files() }

// Each copy takes an inode and the original's blocks, on the original's disk.
pub spec fn copies_on(device: Int, splits: [Split]) -> Int {
  splits.sum(split => if split.file.metadata.device == device { split.copies.size } else { 0 })
}

pub spec fn bytes_on(device: Int, splits: [Split]) -> Int {
  splits.sum(split => {
    Metadata { device: own, blocks, .. } = split.file.metadata
    if own == device { blocks * 512 * split.copies.size } else { 0 }
  })
}

// Each disk that the splits use has the bytes and the inodes for them. One that gives its total as
// 0 has no limit.
pub spec fn has_room(disks: [Need], splits: [Split]) -> Bool {
  every split in splits {
    any need in disks {
      need.device == split.file.metadata.device
        and (need.disk.total <= 0 or bytes_on(need.device, splits) <= need.disk.available)
        and (need.disk.files <= 0 or copies_on(need.device, splits) <= need.disk.files_free)
    }
  }
}

pub fn needs(root: Path, splits: [Split]) -> List<Need> {
  claim never uses files except [io.stat, FileInfo.disk_space]
  claim if succeeds {
    every split in splits {
      any need in result { need.device == split.file.metadata.device }
    }
  }

  claim if succeeds {
    every need in result {
      need.bytes == bytes_on(need.device, splits) and need.files == copies_on(need.device, splits)
    }
  }

  var by_device = Map<Int, Need>()
  for at, split in splits {
    invariant every done in splits[..at] { by_device.has(done.file.metadata.device) }
    invariant every device, need in by_device { need.device == device }
    invariant every device: Int {
      (by_device.get(device)?.bytes else 0) == bytes_on(device, splits[..at])
    }

    invariant every device: Int {
      (by_device.get(device)?.files else 0) == copies_on(device, splits[..at])
    }

    device = split.file.metadata.device
    edit need = by_device.get_or_insert_by(device, () => {
      folder = top_of_disk(root, split.file.names[0].path, device)
      Need { device, folder, bytes: 0, files: 0, disk: disk_space(root.inside(folder) else root) }
    })

    need.bytes += bytes_to_copy(split)
    need.files += split.copies.size
  }

  by_device.values()
}

// The highest folder above `path` that's on `device`.
fn top_of_disk(root: Path, path: Str, device: Int) -> Text {
  var folder = ""
  for name in names.folder_of(path).split('/') {
    if io.stat(root.inside(folder) else root)?.device == device { break }
    folder = if folder.is_empty() { "{name}" } else { "{folder}/{name}" }
  }

  folder
}

fn disk_space(folder: Path) -> DiskSpace {
  match FileInfo.disk_space(folder) {
    :ok(space) => space
    :failed(reason) => fail io.error(folder, reason)
  }
}
