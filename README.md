# unpick

Cloning a folder with hard links saves space, but then an edit in one clone shows up in the others.
`unpick` breaks the links that cross from one show's folder to another's. It keeps the links within
each show, and those of files that you declare common. It runs on Linux.

Build it with `stet release -o out/unpick`. Then try it on a small shop:

    mkdir -p shop/stock shop/hamlet
    echo bodice > shop/stock/bodice && ln shop/stock/bodice shop/hamlet/bodice
    echo cape > shop/hamlet/cape && ln shop/hamlet/cape shop/hamlet/ghost-cape
    cp -al shop/hamlet shop/lear

    out/unpick plan shop --common stock     # only reports
    out/unpick apply shop --common stock    # reports, and then separates

The second command prints this, and the first all but its last two lines:

    Edits have been leaking between:
      1 file  hamlet + lear

    Declared common, so these stay shared:
      1 file  hamlet + lear + stock

    To separate 1 file: 1 copy to make, 2 names to switch.
    Space: 4.0 KiB needed, 79.2 GiB free.
    Made 1 copy and switched 2 names.
    No file crosses a boundary now, unless it's common.

| Option | Meaning |
|-|-|
| `--show DIR` | DIR is a show. |
| `--shows-in DIR` | Each folder directly in DIR is a show. With no `--show`, the default is `.`. |
| `--common DIR` | A file that has a name in DIR stays shared, under all of its names. |
| `--skip DIR` | DIR is in no show, and its files are left as they are. Use it for lost+found. |
| `--only DIR` | Separate the show DIR, and leave the other shows as they are. |
| `-v` | List how the names of each file divide. |
| `--retries N` | How many more times `apply` tries a file that changes. The default is 3. |
| `--nobody-working` | Nobody is using the files, so `apply` may switch names where that would otherwise be unsafe. |

Each DIR is relative to the root, which is `shop` above, and those options can be repeated.

`apply` exits with 0 when everything is separated, with 1 if it stopped early or a file that it
names needs your attention, and with 2 if it couldn't start, as when the copies wouldn't fit. If it
was interrupted, run it again on the same root and with the same options, since typed ones aren't
saved. Leave any `.unpick-*` files for it to clear up, and clone no show until then.

A *leftover* is anything in a show or a common folder that's named `.unpick-` and 16 hex digits, with
or without an extension, and that the root's journal doesn't account for, as in a show that was cloned
too soon. Both commands name each once on standard error, though `plan` names none while the root has
a journal. `apply` separates a leftover like any file, never removes it, and exits with 1. Look at it
and then remove it yourself.

If a repeat finds an unknown file under one of its hidden names, it never switches that in, though it may be
a save of yours that the kill stranded. It keeps the file, names it and the name beside it on standard
error, and exits with 1. Compare the two, and keep the one that you want.

If a folder that you declared or chose is missing, `apply` changes nothing and exits with 2, so you can put
it back and finish. If any other folder with unfinished work can't be found, `apply` names it on standard
error, with any names that may have come apart. It finishes the rest, and exits with 1.

Some disks, such as NFS, can't exchange two names in one step. `apply` leaves the files there, reports
them and exits with 1, while other disks go ahead. If an interrupted run left a show half switched
there, it keeps the journal and exits with 2. Run it on the file server, or wait until nobody is
working and add `--nobody-working`.

The same goes for a file if Linux won't tell whether it's open for writing. It won't on NFS, or for another
user's file unless the run has CAP_LEASE, which root lacks in Docker. Symbolic links need no such check.

`apply` only settles a journal that you or root own. Otherwise it changes nothing, gives the journal's
path and its owner's number, and exits with 2. It's safest for that user to run it again. For root to
take over, first check with them that the run was theirs, since root will switch and remove whatever
the journal says. Then run `chown -h root shop/.unpick-journal`, and `apply` with their options.

A journal above or below the root stops both commands with 2, and a damaged one in the root stops
`apply`. The message gives its path and its owner's number. You may remove it if its owner began no
run there, or if it's damaged and no newer `unpick` wrote it. A lock on the root or a folder above it
stops `apply` too, which names that folder. Another run or another program holds it.

## Saved boundaries
Declare the boundaries once, and everyone's runs respect them:

    out/unpick remember shop --common stock    # adds to the list in shop/.unpick-boundaries
    out/unpick apply shop                      # keeps the stock's links
    out/unpick boundaries shop                 # prints the list: common stock
    out/unpick forget shop stock               # removes all that's saved for stock, even if it's gone

`remember` takes the four options that have a DIR. A show, a common folder or a skipped one can't
become another until you forget it. `remember` and `forget` print the new list, and a lock stops them
as it stops `apply`. Don't edit the list by hand: it has a checksum, and a damaged one stops every
command until you restore or remove it.

`plan` and `apply` go by the list as if you had typed it, and begin with `Using the saved boundaries.`
A typed `--common` adds to it for that run. They change nothing and exit with 2 if:
- you type any other boundary that isn't in the list.
- a saved folder is missing. If you renamed it, remember the new name and then forget the old one.
- there's a list above the root, which stops `remember` too, or in a folder that they read below it.

An interrupted run doesn't stop you from changing the list. The next `apply` undoes a half-done switch
that the list doesn't call for, but links that were fully cut stay cut. If that run's root was above or
below the list's folder, forget the list, finish the run, and then remember the boundaries again.

## One show at a time
If there isn't room for all the copies, start with the shows that can't wait:

    out/unpick apply shop --only lear --only macbeth

Each DIR has to be one of the run's shows, whether saved, typed or by default, and a show that's nested
in it isn't chosen with it. `--only` declares no boundary, so it works with a saved list. It's for
`plan` and `apply` alone.

Each chosen show is separated from everything else, including the other chosen shows, though common
files stay shared. All other names keep the very file that they had. Once every show has had its turn,
in any order, the same names are linked as after one plain `apply`.

The report says `Only these shows: lear + macbeth`, and lists just the files that have a name in those.
Only this run's copies are counted and have to fit. Files that only other shows share don't keep
`apply` from exiting with 0. While there are any, a run that made copies ends with `The chosen shows
are separated now, but other shows still share files.`

If an interrupted run left a switch half done outside the chosen shows, `apply --only` changes nothing
and exits with 2. Repeat that run first. A repeat always settles its own switches, even of names that
have left its shows since.

## Limits
- One name in a common folder makes the whole file common. So one stray link there lets edits go on
  passing between all the shows that have that file.
- A link to something in no show crosses a boundary. So a show that's linked to a backup made of hard
  links is copied in full.
- A file whose owner or group you can't give to a copy is left and reported. Root has to separate it.
- Anyone who can write in a folder above the root, or in a show, can block `plan` and `apply` with a
  `.unpick-journal` or a `.unpick-boundaries`. Anyone who can read the root or a folder above it can
  block `apply`, `remember` and `forget` with a lock. Anyone who can write in the root can change its list.
- On a disk that gives your files to another user, as NFS with root_squash does, your own journal is
  refused too. Finish an interrupted run as that user, or take it over on the file server.
- A named pipe, a socket or a device that would need a copy is left and reported.
- A symbolic link's extended attributes aren't copied, and nor are any file's chattr flags. Neither
  loss is reported.
- The space needed counts only the copies. If they fit but the journal then doesn't, the run removes
  that batch's copies and stops with "the disk is full".

## How it works
`survey` finds the linked files, `division` and `plan` decide who in the `scope` gets a copy, and `space`
adds those up. Then `batch` has `copying` make each copy under hidden names (`slots`), and `switching`
exchanges those with the real ones, or exchanges them back if the file has just changed. The
`journal` lets the next run settle what a crash left half done, and `parting` finds any names that
came apart meanwhile. `attempts` surveys again, and retries or reports what's still shared.
`nesting` keeps runs and lists on nested roots apart, which is all that the program reads outside the
root for. `boundary_list` is the saved list's file, and `remembering` has the rules for using it.

## What's proved
Some of these say that one step comes before another: taking the locks, saving the journal or saving the
list. That the locks keep other runs out, and that a save reaches the disk or else stops the command, are
only tested. So is that each command runs the right code and passes its exit code on.

**Who gets a copy**
- Each name that the survey finds belongs to the nearest boundary above it. It's only outside if that
  boundary is a skipped folder, or there's none. The rule for which folders to read leaves out none that
  has a show or a common folder below it. Turning the options into boundaries, finding every name and
  telling which are one file's are only tested.
- Given the names that were found for a file, the plan leaves no two shows on one file, and no show
  on a file with outside names, unless the file is common. It keeps a show's names together, leaves
  a common file whole, and has no needless copy.
- With `--only`, the plan parts two of those names exactly if a plain run would and one of them is in a
  chosen show. What a series of runs leaves is only tested.
- Each folder that `--only` chooses is a show, and that's checked before anything is settled or separated.
  No attempt is given a name outside those shows to switch. That each DIR you type is chosen, that no
  other name is switched, and which interrupted runs `--only` refuses to settle are only tested.
- No attempt is begun unless its copies fit in the bytes and the inodes that were last read as free for
  each disk. A disk that reports no size is taken to have room. Each copy counts as one inode and the
  original's blocks, and the journal and the hidden names aren't counted. Asking the right disk is only tested.

**What `apply` tells you**
- It only ends with "No file crosses a boundary now…" if each file in its last survey is common or has
  all of its names in one show. The same goes for exiting with 0, and for "The chosen shows are separated
  now…", though with `--only` those cover just the files that have a name in a chosen show. That it gets
  that far, and the rest of the report's words, are only tested.
- It never exits with 0 if any of its surveys found a leftover. Finding, naming and keeping leftovers are
  only tested.

**What it touches**

These limit which names are used. They don't prove that your names keep their bytes, or that no edit is
lost. That's only tested. A *hidden path* is one that has `.unpick-` in it.
- `plan` and `boundaries` only read files.
- `apply` opens no existing file for writing, saves over no file but its journal, and removes only hidden
  paths. Each rename, and each exchange of two names, has a hidden path on one side. That a hidden path
  holds nothing of yours, that your name only gets a true copy of its file, and that modes and owners are
  only set on copies, are only tested.
- Without `--nobody-working`, `apply` only renames to hidden paths, so it switches your names by exchange
  alone. An exchange can move a file that you've just saved to a hidden path, and putting it back is only
  tested. New files and hard links have hidden paths too, so neither brings back a name that you removed.
- A batch makes no copy until it has saved a journal. It switches no name until it has synced, and saved a
  journal of each copy that it made. That the right files are synced, and what the first journal holds, are
  only tested.
- A journal is only read from an open file that root or this user owns. That nothing changes before
  another is refused, and that yours is accepted, are only tested.
- No file outside the root is opened, no folder there is listed, and only the root is opened for editing,
  though package.stet has to say `may read anything` and `may edit anything`. Other folders are only opened
  to be locked, and the searches for a journal and a list above the root each ask about one name in each.
  That those are the right folders and the right names, and which paths are asked for their size, place or
  free space, aren't proved.

**The saved list**
- `apply` reads the root's list only after taking its locks. It then settles and surveys by that list,
  with the default for shows, and with nothing added but common folders. Such an addition leaves each
  name where it was or makes it common. The default itself, finding lists above and below the root,
  which half-done switches are undone, and that `plan` goes by the list too, are only tested.
- If anything is found under the list's name, it's never taken for no list or for an empty one.
- Only `remember` and `forget` save the list. They read it after taking their locks, and save the new one
  before they succeed. They make, rename and remove only names that begin with `.unpick-boundaries`, and
  sync before the rename. That `apply`'s switches and removals leave the list alone, what the new list
  holds, and that it survives a crash, are only tested.

## What's checked at run time
- The list's size and hash, and that none of its folders could lead out of the root.
- Each copy is read back and compared with the original, and so are its mode, owner, time, ACL and
  `user.*` attributes. It's checked for a change just before its first name is switched, and just after.
- A copy with set-ID bits or capabilities is made in a private folder. It only gets them if neither it nor
  the original has changed, and is read once more before it leaves that folder.
- The original is checked for a change before and after each switch, and again after a crash. That
  covers its size, time, mode, owner and links, and a hash of its bytes and extended attributes.

## What's only tested
- The report and the links afterward, against a model, on generated trees and boundaries, typed or saved,
  with and without `--only`. On such trees, one show at a time against one plain `apply`.
- `--only` after a run was killed at each of its file operations, for the same show or another. A chosen
  show that's renamed at each of them.
- A kill, a power cut, a disk error or a second change, at each file operation of `remember` and
  `forget`. A list that's cut short at each byte, or has any one bit changed.
- A list that's saved in the root or below it, after a run was killed at each of its file operations.
- A kill, a power cut, a disk error, Ctrl-C or a second run, at each file operation of a small run.
  A run above or below the root is tried at each too, both meanwhile and after a kill.
- An edit (even one that puts the time back), a save by rename, a chmod, a new attribute, a removal,
  a new link, a rename or a replaced folder, at each of those too, and through the show that keeps
  the original, the first to get a copy or a later one.
- Each of those changes with a kill at once, or after the run's next change to the disk. Later kills
  and power cuts are sampled, and so are several changes to a show that a kill left half switched.
- On a simulated disk that can't exchange names: that each of those changes ends as if there had been
  no run, what's reported, that copies and retries stop, and settling a run that was killed there.
- Where nothing tells whether a file is open for writing: a writer on each name, with no earlier run and
  at each stage of a killed one. On a real disk, root without CAP_LEASE.
- Hidden files that are written to, changed in other ways, replaced or removed, at each file operation.
  An owner's write to a set-ID file or its copy at each of those, and on a real disk with capabilities.
- Hidden names that are removed or taken by other files, at each stage of a switch and after a kill at
  each file operation. Such a file that has the inode number of the copy or the original.
- A folder that leaves the root at each file operation: during a run, after a kill, and during the repeat.
  That each way to declare a missing folder is refused with no change.
- A show that's cloned at each file operation, during the run or after a kill.
- A rename that hides a name from the survey, or shows it one twice.
- On a real disk: owners, attributes, ACLs, holes, odd names, and 12,000 names with kills.
- On a real disk without privileges: other owners, read-only folders, and unreadable files and
  folders. A list, a journal or a lock at each level between the root and a closed folder above it.
  Under root, that script drops root's capabilities and stays the same user.

## What it can miss
- If someone does work in spite of `--nobody-working`, on a disk that can't exchange names, **a save by
  rename can be overwritten** and a removed name can come back, with no report. Where Linux can't tell
  that a file is open for writing, that writer's later edits then go to whoever keeps the original. So do
  those of a writer that opened it just as a killed run switched its last name, even without that option.
- Once one of your names leads to a copy, any change to it counts as your edit, even through a hidden name.
- A change that comes in the instant of an exchange is put before or after it by the files' change times.
  An edit or a save of yours that seems to come before is taken back, and its file is kept and reported. A
  spoiled or replaced hidden file stays switched in if it seems to come after, as on a disk whose
  exchanges don't set both times, or if the run is killed in that instant or has `--nobody-working`. A
  hidden file that's replaced within a millisecond after an exchange is taken for your save, and gets the name.
- Checking a copy moves its access time, which is put back after its switch. A kill before that leaves the
  new time, and an edit in that very instant keeps its bytes but gets the old modification time.
- The checks for a change use a hash that isn't made to resist forgery. Privileges don't rest on it, except
  against the user that the run has, who can enter its private folders. If a program of that user writes
  there just as a copy is given its privileges, the copy has them until it has been read back, or for good
  if the run is killed by then. Linux doesn't clear set-ID bits for a write by root, or through a mapping.
- If a run is killed while it's still making a batch's copies, nothing tells those from other files. So
  the repeat removes whatever has their hidden names, with no report. It switches none of them in. Later on,
  an unknown file can lose its hidden name if it has another name too, and a reused inode number.
- If the hidden files of a half-switched show are removed or replaced, its names can stay unlinked. They
  are reported.
- A folder that can't be found is reported once, and its work is then forgotten. If it comes back, its
  hidden files are leftovers, and you have to link any names that came apart yourself.
- A folder is known by its inode number. If one is moved to another disk, and a new one at its path gets its
  number, only the names that may have come apart are reported, and not the folder.
- On NFS, a lock may only hold on one machine.
- A list, a journal or a lock above the root is only found by going up through `..`. So it's missed from
  a bind mount of a show, and in or beyond a folder that you can't search. A folder above the root that
  you can't read isn't locked, so its lock is missed, and a list could be saved there during your run.
- Two changes can hide each other. If a file gains one link and loses another in the instant of its
  switch, the new name stays with the original. If a folder is renamed during two of a survey's walks,
  its names can be missed.
- A show that's cloned while a run is at work or unfinished takes the `.unpick-*` files along. They
  are reported as leftovers, but names that were half switched are unlinked there, with no report.
