# Notes

## Open questions
- **Is a journal mine if the disk gave it to someone else?** NFS with root_squash gives root's journal
  to nobody, and some mounts give every file to one user. Here the owner that the disk reports
  decides, by rule 8, so such a run can't settle its own journal after Ctrl-C or a crash.

## Rules that must always hold
1. When it says that it's done, no file is shared across a boundary, unless I declared it common.
2. Names that were linked within one show are still linked, and so are all of a common file's names.
3. Every name is there at every moment, with the same bytes and the same mode.
4. No edit of mine is lost: a file that changes while it's being copied is retried or reported.
5. After a kill, a power cut or a disk error, running it again finishes the job and leaves no litter,
   apart from the leftovers that it names. Rules 7 and 8 can make it refuse.
6. A plan changes nothing, and neither does a run whose copies wouldn't fit.
7. Unless I say that nobody is working, a disk's being unable to exchange names never costs me a
   save, a removal or a rename.
8. A journal that neither I nor root owns never makes my run change anything.
9. `apply` never exits with 0 after finding a leftover.

## Other rules
- Boundaries can nest, and the nearest one above a name decides whose it is.
- One name in a common folder makes the whole file common, so its names in shows stay linked too.
- A link to something that's in no show crosses a boundary.
- A file's outside names keep the original. If it has none, the first show in name order keeps it.
- A declared folder that's missing, or a folder of a show or a common area that can't be read, stops
  the run. Going on could cut links that were meant to stay.
- A copy also keeps its owner, group, access and modification times, extended attributes, ACL and
  holes. Flags set by chattr aren't copied, and the folders that hold switched names get a new time.
- A file whose owner can't be kept is left and reported.
- Symbolic links aren't followed. They're separated like files, without their extended attributes.
- A pipe, a socket or a device that would need a copy is reported and left, though the plan counts it.
  If an earlier version was interrupted while it switched a pipe, that switch is settled like any other.
- A file that's open for writing counts as changing. Retries are a second apart.
- If one of a show's names for a file can't be switched, as in a read-only folder, none of them is.
  The other shows and files go ahead.
- `apply` learns that a disk can't exchange names from its first try, so one batch of copies is made
  there and removed again. `plan` can't tell.
- An interrupted run on such a disk is settled without `--nobody-working` if no show is half switched.
- An edit that's made before its show has been switched still reaches the other shows.
- If a show's names are edited differently while they're half switched, as after a crash, both
  versions are kept, unlinked, and reported once on standard error. That's rule 4 winning over rule 2.
  Moving, linking or cloning those names can leave them unlinked too, which is reported likewise.
- After a crash, a switch stands if all of its names were exchanged. If the original has changed and
  the switch wasn't cleared up yet, nothing tells whose edit that was. It stays with those who still
  have the original, and the switched names are reported in the same way.
- A temporary file that may be the only holder of an edit is kept and reported in the same way. To
  later runs it's a leftover.
- The journal accounts for a temporary file in the folder where it was made, wherever that folder
  has moved. After a crash, it also accounts for one that has gone with its name to another folder of
  the same show. Anywhere else, that file is a leftover.
- A leftover can be any kind of file, or a folder, and its hex digits can be of either case. One
  whose folder is renamed during `apply` may be named under both paths.
- The space needed counts only the copies: the original's blocks and one inode for each, on each
  disk. Root's reserve doesn't count as free. `plan` exits with 0 even if the copies wouldn't fit.
- If the copies that are left for a retry no longer fit, none is made, and their files are reported.
- A file's holes are read like its bytes, so a sparse file takes time by its full size.
- `apply` settles an interrupted run before it checks the space. It has to be able to write in the
  root, for its journal, and refuses to run beside another `apply` on the same root, above it or
  below it. Folders above the root that this user can't read aren't locked.
- Both commands refuse a root while a run on a folder above it, or on one that they read below it,
  is unfinished. They name that folder, where `apply` has to be run again first.
- Anyone's journal above or below the root blocks a run, and anyone's lock above it blocks `apply`.
- A journal in the root that isn't a regular file counts as damaged.
