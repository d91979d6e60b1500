# Notes

## Rules that must always hold
1. When it says that it's done, no file is shared across a boundary, unless I declared it common.
   With `--only`, exiting with 0 and "Nothing needs separating." speak for the chosen shows alone.
2. Names that were linked within one show are still linked, and so are all of a common file's names.
3. Every name is there at every moment, with the same bytes and the same mode. It only gets a true copy,
   with my own later edits, or a file that it's known to have had. So a copy that changes before any of my
   names leads to it isn't switched in.
4. No edit of mine is lost: a file that changes while it's being copied is retried or reported. Unless I
   say that nobody is working, a disk's being unable to exchange names never costs me a save, a removal or
   a rename, and no file is switched if nothing tells whether it's open for writing.
5. Changed bytes never gain set-ID bits or capabilities, under any name.
6. After a kill, a power cut or a disk error, running it again finishes the job and leaves no litter, apart
   from the files and folders that it names. Rules 4, 7, 9 and 10 can make it refuse.
7. A plan changes nothing, and neither does a run whose copies wouldn't fit, or that's refused for a missing
   folder. Nor does a refusal or a stop over a list, or a refusal of `--only`, which also prints nothing on
   standard output and exits with 2.
8. `apply` never exits with 0 after finding a leftover, or giving up on a switch that may be half done.
9. A journal that neither I nor root owns never makes my run change anything. Its owner is the one that the
   disk reports.
10. While a shop has saved boundaries, no run, on any root and with any options, unlinks two of the shop's
    names that a plain `apply` on the shop would keep linked. So a list that's saved above or below an
    interrupted run blocks it until I forget that list. Rule 11 is the exception.
11. A folder above the root that I can't search is passed over, and so are those beyond it. A list, a
    journal or a lock between it and the root counts as it does when that folder is open.
12. After a kill, a power cut or a full disk, the list is the old one or the new one, whole. Once a command
    has exited with 0, it's the new one.
13. Only `remember` and `forget` change what the list says, and they change no file of mine. It can't change
    under a run that's separating files, and neither of two changes at once is silently lost.
14. A list that can't be read whole is never taken for an empty one, and no list leads a run outside its root.
15. With `--only`, every name outside the chosen shows keeps the very file that it had. Only a repeat that
    settles its own interrupted switch can put rule 6 first.
16. Separating every show, one at a time and in any order, leaves the same names linked as one plain `apply`.

## Other rules
**Dividing and copying**
- A file's outside names keep the original. If it has none, the show of its first path keeps it. With
  `--only`, all but the chosen shows count as outside.
- A declared or chosen folder that's missing or goes missing stops the run, and so does an unreadable folder
  in a show or a common area. Going on could cut links that were meant to stay.
- A copy also keeps its owner, group, access and modification times, extended attributes, ACL and holes.
  The folders that hold switched names get a new time.
- Symbolic links aren't followed. They're separated like files, and need no check for writers.
- The plan counts a pipe, a socket or a device that `apply` will leave.
- A file with set-ID bits or capabilities is left and reported if the run can't make a private folder there.
- Root's reserve doesn't count as free space. `plan` exits with 0 even if the copies wouldn't fit. If those
  that are left for a retry no longer fit, none is made, and their files are reported.
- `apply` has to be able to write in the root, for its journal.

**Files that change**
- A file that's open for writing counts as changing. Retries are a second apart.
- If a copy changes under its hidden names, its file is retried or reported. A copy that was finished by then
  is kept and reported too.
- If one of a show's names for a file can't be switched, as in a read-only folder, none of them is. The
  other shows and files go ahead.
- If nothing tells whether a file is open for writing, it isn't retried. If it also can't be read, or its
  owner can't be kept, that's the reason given, since `--nobody-working` wouldn't help.
- `apply` learns that a disk can't exchange names from its first try, so one batch of copies is made there
  and removed again. `plan` can't tell.
- An edit that's made before its show has been switched still reaches the other shows.

**Interrupted runs**
- `apply` settles an interrupted run before it checks the space. That only needs `--nobody-working` for a
  show that's half switched. A pipe that an earlier version was switching is settled like any file.
- If a show's half-switched names are edited differently, both versions are kept, unlinked, and reported
  once on standard error. That's rule 4 winning over rule 2. Moving or linking those names can leave them
  unlinked too, which is reported likewise.
- A switch stands if all of its names were exchanged. If the original has changed before it was cleared up,
  that edit stays with those who still have the original, and the switched names are reported.
- A half-done switch is left and reported if its hidden files can neither finish nor undo it for all of its
  names, or if one of its two files has changed and none of those names leads to it.
- An unknown file under a hidden name is kept and reported. To later runs, any kept file is a leftover.
- The journal accounts for a hidden file in the folder where it was made, wherever that has moved in the
  root. After a crash, it also accounts for one that has gone with its name to another folder of the same show.
- A folder has unfinished work while the journal lists a name in it, even if that switch is complete or
  hasn't begun. One that has only moved within the root is found, and isn't reported.
- After a crash, all of a show's names for a file "may have come apart" if it has several and one is in a
  folder that can't be found, or has gone with its hidden file. During a run, that's only said of the file
  that was being switched.
- A leftover can be any kind of file, or a folder, and its hex digits can be of either case. Both commands
  name each once, though `plan` names none while the root has a journal. One whose folder is renamed during
  `apply` may be named under both paths.
- Anyone's journal above or below the root blocks a run. A damaged one in the root only stops `apply`, and
  one that isn't a regular file counts as damaged. Each refusal of a journal gives its path and its owner's number.

**`--only`**
- The report names the chosen shows, as in `Only these shows: lear + macbeth`. If other shows still share
  files, a run that made copies ends with `The chosen shows are separated now, but other shows still share
  files.` A run with no copies to make ends with `Nothing needs separating.`
- Every show is still read, and an interrupted run's hidden files are cleared up in each. So a leftover, a
  journal, a list or an unreadable folder counts in any show.
- It refuses to settle a switch that another run left half done outside the chosen shows. A repeat with the
  same `--only` settles its own, even of names that a move or a new boundary has taken out of them.

**The saved list**
- Anything that's named `.unpick-boundaries` above or below the root counts as a list, and isn't read. One
  above stops `remember` too, and only the root's own stops `forget` or `boundaries`.
- The folders that an interrupted run was working in count as read, so a list there stops `apply` even if
  they're skipped now.
- An interrupted run doesn't stop a change to the list. The next `apply` undoes a half-done switch that the
  list doesn't call for, unless its copy has been edited, linked or renamed, when the names are left and
  reported. Links that were fully cut stay cut.
- A folder is saved by its real path in the root. If a symbolic link or a file takes its place, it's missing.
  A missing folder doesn't stop `boundaries`, or `remember` for another folder.
- `forget` takes a DIR as it's spelled if that's in the list, and otherwise follows `..` and links.
- A typed `--common` is refused for a folder that's saved as a show or as skipped. A typed `--shows-in .` is
  refused unless it's in the list, even while it's the default.
- In the printed list, `.` comes before the other folders of its kind.
- The root's list is in no show, even if the root is one, so it's never copied or counted.
- Each change makes the list its changer's, with mode 644. A killed change can leave a
  `.unpick-boundaries*.saving~` in the root, which the next one removes.
- `remember` and `forget` exit with 2 after any failure, even one that comes once the list has changed.
