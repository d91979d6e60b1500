import file_details
import system { FakeDisk }
import ./shop { staged, x }

with Fs, Disk, FileInfo, FileControl = FakeDisk.new()

// The link is made first, which is how one looks that's made in the same tick just afterward.
test "a name isn't turned back from a copy that has only gained a link" {
  move = staged()
  file_details.make_hard_link_in(shop.root(), x.spare(), "b/w")
  course = Course { from: move.original, to: move.duplicate, standing: :hidden }
  expect turn(shop.root(), x, course, caution: :full) is :turned
  expect shop.metadata("b/x").inode == shop.metadata("b/w").inode
}
