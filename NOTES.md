# Notes

## Rules that must always hold
1. When it says that it's done, no file is shared across a boundary, unless I declared it common.
   With `--only`, exiting with 0 and "Nothing needs separating." speak for the chosen shows alone.
2. Names that were linked within one show are still linked, and so are all of a common file's names.
3. Every name is there at every moment, with the same bytes and the same mode.
4. No edit of mine is lost: a file that changes while it's being copied is retried or reported.
5. After a kill, a power cut or a disk error, running it again finishes the job and leaves no litter,
   apart from the files and folders that it names. Rules 7, 8, 10, 18 and 23 can make it refuse.
6. A plan changes nothing, and neither does a run whose copies wouldn't fit.
7. Unless I say that nobody is working, a disk's being unable to exchange names never costs me a
   save, a removal or a rename, and no file is switched if nothing tells whether it's open for writing.
8. A journal that neither I nor root owns never makes my run change anything. Its owner is the one
   that the disk reports.
9. `apply` never exits with 0 after finding a leftover.
10. While a shop has saved boundaries, no run, on any root and with any options, unlinks two of the
    shop's names that a plain `apply` on the shop would keep linked. Rule 19 is the exception.
11. After a kill, a power cut or a full disk, the list is the old one or the new one, whole. Once a
    command has exited with 0, it's the new one.
12. Only `remember` and `forget` change what the list says, and they change no file of mine.
13. A list that can't be read whole is never taken for an empty one, and no list leads a run outside
    its root.
14. The list can't change under a run that's separating files, and neither of two changes at once is
    silently lost.
15. A refusal or a stop over a list, and a refusal of `--only`, changes nothing, prints nothing on
    standard output, and exits with 2.
16. With `--only`, every name outside the chosen shows keeps the very file that it had.
    Only a repeat that settles its own interrupted switch can put rule 5 first.
17. Separating every show, one at a time and in any order, leaves the same names linked as one plain
    `apply` would.
18. A list that's saved above or below an interrupted run blocks it until I forget that list.
19. A folder above the root that I can't search is passed over, and so are those beyond it. A list,
    a journal or a lock between it and the root counts as it does when that folder is open.
20. My name only gets a true copy, with my own later edits, or a file that it's known to have had.
    So a copy that changes before any of my names leads to it isn't switched in.
21. Changed bytes never gain set-ID bits or capabilities, under any name.
22. `apply` never exits with 0 after giving up on a switch that may be half done.
23. A run that's refused for a missing folder changes nothing.

## Other rules
- Boundaries can nest, and the nearest one above a name decides whose it is.
- One name in a common folder makes the whole file common, so its names in shows stay linked too.
- A link to something that's in no show crosses a boundary.
- A file's outside names keep the original. If it has none, the first show in name order keeps it,
  which is the show of the file's first path. With `--only`, all but the chosen shows count as outside.
- With `--only`, every show is still read. So a leftover, a journal, a list or an unreadable folder in
  another show counts as it does without it. A common file stays shared, even in a chosen show.
- `apply --only` only ends by saying that no file crosses a boundary if that's true of every show, and
  otherwise that the chosen ones are separated and others aren't. A run with no copies to make ends with
  "Nothing needs separating.", under its list of shows.
- `--only` refuses to settle a switch that another run left half done outside the chosen shows. A repeat
  with the same `--only` settles its own, even of names that a move or a new boundary has taken out of them.
- A chosen show that goes missing during a run stops it, as a declared folder does.
- With `--only`, an interrupted run's temporary files are cleared up in every show.
- A declared folder that's missing, or a folder of a show or a common area that can't be read, stops
  the run. Going on could cut links that were meant to stay.
- A copy also keeps its owner, group, access and modification times, extended attributes, ACL and
  holes. Flags set by chattr aren't copied, and the folders that hold switched names get a new time.
- A file whose owner can't be kept is left and reported. So is one with set-ID bits or capabilities, on a
  disk where the run can't make a private folder of its own.
- If a copy changes under its hidden names, its file is retried or reported. A copy that was finished by
  then is kept and reported too, as it may hold an edit.
- Symbolic links aren't followed. They're separated like files, without their extended attributes.
- A pipe, a socket or a device that would need a copy is reported and left, though the plan counts it.
  If an earlier version was interrupted while it switched a pipe, that switch is settled like any other.
- A file that's open for writing counts as changing. Retries are a second apart.
- If one of a show's names for a file can't be switched, as in a read-only folder, none of them is.
  The other shows and files go ahead.
- If nothing tells whether a file is open for writing, it isn't retried. If it also can't be read, or its
  owner can't be kept, that's the reason given, since `--nobody-working` wouldn't help.
- `apply` learns that a disk can't exchange names from its first try, so one batch of copies is made
  there and removed again. `plan` can't tell.
- On such a disk, or for such a file, an interrupted run is settled without `--nobody-working` if no show
  is half switched. Otherwise its journal is kept, and the repeat exits with 2.
- An edit that's made before its show has been switched still reaches the other shows.
- If a show's names are edited differently while they're half switched, as after a crash, both
  versions are kept, unlinked, and reported once on standard error. That's rule 4 winning over rule 2.
  Moving, linking or cloning those names can leave them unlinked too, which is reported likewise.
- After a crash, a switch stands if all of its names were exchanged. If the original has changed and
  the switch wasn't cleared up yet, nothing tells whose edit that was. It stays with those who still
  have the original, and the switched names are reported in the same way.
- A temporary file that may be the only holder of an edit is kept and reported in the same way, with
  the name beside it. So is an unknown file under a hidden name. To later runs each is a leftover.
- A half-done switch is left as it is and reported if its hidden files can neither finish nor undo it
  for all of its names, or if one of its two files has changed and none of those names leads to it.
- The journal accounts for a temporary file in the folder where it was made, wherever that folder
  has moved. After a crash, it also accounts for one that has gone with its name to another folder of
  the same show. Anywhere else, that file is a leftover.
- A folder has unfinished work while the journal lists a name in it, even if that switch is complete or
  hasn't begun. One that has only moved within the root is found, and isn't reported.
- After a crash, all of a show's names for a file "may have come apart" if it has several and one is in a
  folder that can't be found, or has gone with its hidden file. During a run, that's only said of the file
  that was being switched.
- A leftover can be any kind of file, or a folder, and its hex digits can be of either case. One
  whose folder is renamed during `apply` may be named under both paths.
- The space needed counts only the copies: the original's blocks and one inode for each, on each
  disk. Root's reserve doesn't count as free. `plan` exits with 0 even if the copies wouldn't fit.
- If the copies that are left for a retry no longer fit, none is made, and their files are reported.
- A file's holes are read like its bytes, so a sparse file takes time by its full size.
- `apply` settles an interrupted run before it checks the space. It has to be able to write in the
  root, for its journal, and refuses to run beside another `apply` on the same root, above it or
  below it. Folders above the root that this user can't read aren't locked.
- Both commands refuse a root while a run on a folder above it, or on one that they read below it,
  is unfinished. They name that folder, where `apply` has to be run again first.
- Anyone's journal above or below the root blocks a run, and anyone's lock above it blocks `apply`.
- A journal in the root that isn't a regular file counts as damaged.
- Anything that's named `.unpick-boundaries` above or below the root counts as a list, and isn't read.
  A list below the root doesn't stop `remember`, and only the root's own stops `forget` or `boundaries`.
- The folders that an interrupted run was working in count as read, so a list there stops `apply`
  even if they're skipped now.
- With saved boundaries, a half-done switch is undone if they wouldn't have called for it. If its copy
  has been edited, linked or renamed, the names are left as they are, and reported.
- A folder is saved by its real path in the root. If a symbolic link or a file takes its place, it's
  missing. A missing folder doesn't stop `boundaries`, or `remember` for another folder.
- `forget` takes a DIR as it's spelled if that's in the list, and otherwise follows `..` and links.
- A typed `--common` is refused for a folder that's saved as a show or as skipped.
- The default `--shows-in .` isn't saved. So it ends when a show is remembered, and typing it is
  refused unless it's in the list.
- In the printed list, `.` comes before the other folders of its kind.
- The root's list is in no show, even if the root is one, so it's never copied or counted.
- Whoever may replace files in the root may change the list. Each change makes it theirs, with mode 644.
- `remember` and `forget` exit with 2 after any failure, even one that comes once the list has changed.
- A killed change can leave a `.unpick-boundaries*.saving~` in the root. The next change removes it.
