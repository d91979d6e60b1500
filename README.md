# unpick

Cloning a folder with hard links saves space, but then an edit in one clone shows up in the others.
`unpick` is a Linux program that stops this. It was made for a costume shop that has a folder for each
*show*. It breaks the links that cross from one show to another, by giving each show its own copy. It keeps
the links within a show, and those of files that you declare *common*. People can go on working meanwhile.

## Separating a shop
These commands build the program, make a small shop in which Lear is a clone of Hamlet, and separate it:

    stet build -o out/unpick

    mkdir -p shop/stock shop/hamlet
    echo bodice > shop/stock/bodice && ln shop/stock/bodice shop/hamlet/bodice
    echo cape > shop/hamlet/cape && ln shop/hamlet/cape shop/hamlet/ghost-cape
    cp -al shop/hamlet shop/lear

    out/unpick plan shop --common stock     # only reports
    out/unpick apply shop --common stock    # reports, and then separates

`apply` prints this, with your own disk's sizes, and `plan` prints all but the last two lines:

    Edits have been leaking between:
      1 file  hamlet + lear

    Declared common, so these stay shared:
      1 file  hamlet + lear + stock

    To separate 1 file: 1 copy to make, 2 names to switch.
    Space: 4.0 KiB needed, 79.2 GiB free.
    Made 1 copy and switched 2 names.
    No file crosses a boundary now, unless it's common.

Lear now has its own cape, which is still linked to its ghost-cape, and everyone still shares the bodice.
For real use, build with `stet release -o out/unpick`, which first runs the proofs and the tests.

The folder that you give is the *root*. Each DIR below is relative to it, and its option can be repeated.
The first four options declare the *boundaries*. They can nest, and the nearest one above a name decides
whose it is.

| Option | Meaning |
|-|-|
| `--show DIR` | DIR is a show. |
| `--shows-in DIR` | Each folder directly in DIR is a show. With no `--show`, the default is `.`. |
| `--common DIR` | A file that has a name in DIR stays shared, under all of its names. |
| `--skip DIR` | DIR is in no show, and its files are left as they are. Use it for lost+found. |
| `--only DIR` | The show DIR is separated, and the other shows are left as they are. |
| `-v` | The report lists how the names of each file divide. |
| `--retries N` | `apply` tries a file that changes N more times. The default is 3. |
| `--nobody-working` | Nobody is using the files, so `apply` may switch names where that would otherwise be unsafe. |

`apply` exits with 0 when everything is separated, with 1 if it stopped early or a file that it names
needs your attention, and with 2 if it couldn't start, as when the copies wouldn't fit.

### Saving the boundaries
Declare the boundaries once, and everyone's runs respect them:

    out/unpick remember shop --common stock    # adds to the list in shop/.unpick-boundaries
    out/unpick apply shop                      # keeps the stock's links
    out/unpick boundaries shop                 # prints the list: common stock
    out/unpick forget shop stock               # removes all that's saved for stock, even if it's gone

`remember` takes the four options for boundaries, and both it and `forget` print the new list. A show, a
common folder or a skipped one can't become another until you forget it. Don't edit the list by hand, since
a damaged one stops every command until you restore or remove it.

`plan` and `apply` go by the list as if you had typed it, and begin with `Using the saved boundaries.` A
typed `--common` adds to it for that run, and any other boundary that isn't in the list is refused. They
also refuse to run if a saved folder is missing. If you renamed it, remember the new name and then forget
the old one.

### One show at a time
If there isn't room for all the copies, start with the shows that can't wait:

    out/unpick apply shop --common stock --only lear

Each chosen show is separated from everything else, including other chosen shows, though common files stay
shared. All other names keep the very file that they had, even in a show that's nested in a chosen one. Files
that only other shows share aren't listed, need no room, and don't keep `apply` from exiting with 0.
`--only` is for `plan` and `apply`, and its DIR has to be one of the run's shows. It declares no boundary,
so it works with a saved list.

## When a run needs your help
`apply` makes each copy under a hidden name, such as `.unpick-0123456789abcdef`, and then *switches* your
names to it. It records that work in a *journal*, which is `.unpick-journal` in the root.

**If a run was interrupted,** repeat it on the same root and with the same options. Until then, leave any
`.unpick-*` files alone, and clone no show. If a folder that you declared or chose is missing, the repeat
changes nothing and exits with 2, so you can put it back. If any other folder with unfinished work can't be
found, it names that, with any names that may have come apart, finishes the rest and exits with 1.

**If it keeps a hidden file,** that may hold an edit of yours. It names the file and the name beside it on
standard error, and exits with 1. Compare the two, and keep the one that you want.

**If it names a leftover,** look at that and then remove it yourself. A leftover is anything in a show or a
common folder that's named `.unpick-` and 16 hex digits, with or without an extension, and that the journal
doesn't account for. `apply` separates it like any file, never removes it, and exits with 1.

**If it asks for `--nobody-working`,** wait until that's true, or run it on the file server. Some disks,
such as NFS, can't exchange two names in one step. And Linux won't tell whether a file is open for writing
on NFS, or if it's another user's and the run lacks CAP_LEASE, as root does in Docker. `apply` leaves those
files, goes ahead with the others, and exits with 1. If an interrupted run left one half switched, it keeps
the journal and exits with 2.

**If the journal isn't yours or root's,** `apply` changes nothing and exits with 2. It's safest for its owner
to repeat the run. Before root takes over, check with them that the run was theirs, since root will switch
and remove whatever the journal says. Then run `chown -h root shop/.unpick-journal`, and `apply` with their options.

**If another folder is in the way,** the command names it and exits with 2. A journal or a list stops `plan`
and `apply` if it's above the root, or in a folder that they read below it. Finish that folder's run, or
forget its list. A lock on the root or above it, which another run or program holds, stops `apply`,
`remember` and `forget`. You may remove a journal if its owner began no run there, or if `apply` calls it
damaged and no newer `unpick` wrote it.

## Limits
The likeliest come first.

**In ordinary use**
- After `remember --show X`, the default for shows ends without a word, so the other shows go on sharing
  while `apply` exits with 0. Remember `--shows-in .` too, to keep them.
- A show that's a symbolic link is passed over in silence.
- One stray link in a common folder makes the whole file common, so edits go on passing between its shows.
- A link to something in no show crosses a boundary. So a show that's linked to a backup made of hard links
  is copied in full.
- A file whose owner or group you can't give to a copy is left and reported. Root has to separate it.
- A named pipe, a socket or a device that would need a copy is left and reported.
- A copy silently loses chattr flags, a symbolic link's extended attributes, and, without root's
  privileges, `trusted.*` attributes.
- The space needed counts only the copies. If they fit but the journal then doesn't, the run removes that
  batch's copies and stops with "the disk is full".
- A file's holes are read like its bytes, so a sparse file of 50 GiB takes minutes, however little it holds.
- A DIR that leads out of the root, or through a missing folder and `..`, is refused under the root's name.
  For a symbolic link, the message also advises editing package.stet, which you can ignore.
- The show that keeps the original isn't always the first that the report lists, as when shows are nested.

**While a run is at work**
- If someone works in spite of `--nobody-working`, on a disk that can't exchange names, **a save by rename
  can be overwritten** and a removed name can come back, with no report. Where Linux can't tell that a file
  is open for writing, that writer's later edits go to whoever keeps the original. Even without the option,
  so do those of a writer that opened it just as a killed run switched its last name.
- `chmod -R` or `chown -R` of a show can leave hundreds of hidden files, which you have to remove by hand.
- Renaming or removing a show can add minutes beside a large skipped folder, which is then searched too.
- A show that's cloned during a run, or before an interrupted one is finished, takes the hidden files along
  as leftovers. Names that were half switched are unlinked in the clone, with no report. They can end up
  unlinked in the first show too, which is reported.
- Once one of your names leads to a copy, any change to it counts as your edit, even through a hidden name.

**After a kill**
- Moving the shop to another disk unlinks half-switched names, and only their hidden files are reported.
- If a half-switched show's hidden files are removed or replaced, its names can stay unlinked, and are reported.
- A folder that can't be found is reported once, and then forgotten. If it comes back, its hidden files are
  leftovers, and you have to link any names that came apart yourself.
- Files and folders are known by their inode numbers, which a disk reuses. So a new file can be reported as
  having come apart from yours, and an unknown file that has another name too can lose its hidden one. If
  a folder is moved to another disk, and a new one gets its path and its number, only the names that may
  have come apart are reported.
- If the run was still making a batch's copies, the repeat removes whatever has their hidden names, with no
  report. It switches none of them in.
- Checking a copy moves its access time, which is put back after its switch, so a kill can leave the new time.

**With other users and machines**
- On a disk that gives your files to another user, as NFS with root_squash does, your own journal is refused.
  Finish an interrupted run as that user, or take it over on the file server.
- On NFS, a lock may only hold on one machine.
- Anyone who can write in the root can change its list. Anyone who can write in a show or above the root can
  block runs with a journal or a list, and anyone who can read the root or a folder above it, with a lock.
- Root's journal is trusted even if others can write to it. So someone who can write in the root, and to
  any one file of root's on that disk, can supply a journal.
- A list, a journal or a lock above the root is only found through `..`. So it's missed from a bind mount of
  a show, and in or beyond a folder that you can't search. A folder that you can't read isn't locked, so
  its lock is missed, and a list could be saved there during your run.
- The checks for a change use a hash that isn't made to resist forgery. Privileges don't rest on it, except
  against the run's own user, who can enter its private folders. If a program of that user writes there just
  as a copy gets its privileges, the copy has them until it has been read back, or for good if the run is
  killed by then. Linux doesn't clear set-ID bits for a write by root, or through a mapping.

**In the very instant of a switch**
- A change is put before or after an exchange by the files' change times. An edit or a save of yours that
  seems to come before is taken back, and its file is kept and reported. A spoiled or replaced hidden file
  stays switched in if it seems to come after, as on a disk whose exchanges don't set both times, or if the
  run is killed just then or has `--nobody-working`. A hidden file that's replaced within a millisecond
  after an exchange is taken for your save, and gets the name.
- An edit that comes just as the access time is put back keeps its bytes, but gets the old modification time.
- Two changes can hide each other. If a file gains one link and loses another, the new name stays with the
  original. Likewise, a folder that's renamed during two of a survey's walks can have its names missed.

## What's proved
The compiler proves how files are divided, when `apply` may say that it's done, and which names it may touch.
**That your names keep their bytes, and that no edit is lost, is only tested.** A *survey* is the program's
search for linked files, and a *hidden path* is one that has `.unpick-` in it.

**Who gets a copy**
- Each name that a survey finds belongs to the nearest boundary above it. It's only outside if that is a
  skipped folder, or there's none. The rule for which folders to read leaves out none that has a show or a
  common folder below it. Reading the options, finding every name and grouping them by file are only tested.
- Given the names that were found for a file, the plan leaves no two shows on one file, and no show on a
  file with outside names, unless the file is common. It keeps a show's names together, leaves a common
  file whole, and has no needless copy.
- With `--only`, the plan parts two names exactly if a plain run would and one of them is in a chosen show.
  Each chosen folder is a show, which is checked before anything is settled or separated, and no attempt is
  given a name outside them to switch. That each DIR you type is chosen, that no other name is switched,
  which interrupted runs it refuses, and what a series of runs leaves are only tested.
- No attempt is begun unless its copies fit in the bytes and inodes that were last read as free on each disk.
  Each copy counts as one inode and the original's blocks, and a disk that reports no size is taken to have
  room. Asking the right disk is only tested.

**What `apply` tells you**
- It only exits with 0, or ends with "No file crosses a boundary now…", if each file in its last survey is
  common or has all of its names in one show. With `--only`, the exit code and "The chosen shows are
  separated now…" cover just the files with a name in a chosen show. That it gets that far, and the rest of
  the report, are only tested.
- It never exits with 0 if a survey found a leftover. Finding, naming and keeping leftovers are only tested.

**What it touches**
- `plan` and `boundaries` only read files.
- `apply` opens no existing file for writing, saves over no file but its journal, and removes only hidden
  paths. New regular files and hard links have hidden paths, and so does one side of each rename or exchange.
  Without `--nobody-working` it only renames to hidden paths, so it switches your names by exchange alone.
  That a hidden path holds nothing of yours, that a save which an exchange displaces is put back, that your
  name only gets a true copy, and that modes and owners are only set on copies, are only tested.
- A batch makes no copy until it has saved a journal. It switches no name until it has synced, and saved a
  journal of each copy. That the right files are synced, and what the first journal holds, are only tested.
- A journal is only read from an open file that root or this user owns. That nothing changes before another
  is refused, and that yours is accepted, are only tested.
- No file outside the root is opened, no folder there is listed, and only the root is opened for editing,
  though package.stet has to allow anything. Other folders are only opened to be locked, and each search
  above the root asks about one name in each. That those are the right folders and names, and which paths
  are asked for their size, place or free space, aren't proved.

**The saved list**
- `apply` reads the list only after taking its locks. It then settles and surveys by that list, with the
  default for shows, and adds nothing but common folders, which leave each name where it was or make it
  common. The default itself, finding lists above and below the root, which half-done switches are undone,
  and that `plan` goes by the list too, are only tested.
- If anything is found under the list's name, it's never taken for no list or for an empty one.
- Only `remember` and `forget` save the list. They read it after taking their locks, and save the new one
  before they succeed. They make, rename and remove only names that begin with `.unpick-boundaries`, and sync
  before the rename. What the new list holds, that it survives a crash, and that `apply`'s switches and
  removals leave it alone, are only tested.

## What's only tested
All the rest is only tested, including that the locks keep other runs out, that a save reaches the disk or stops the
command, and that each command runs the right code and passes its exit code on.
- The report and the links afterward are compared with a model, on generated trees and boundaries. On such
  trees, one show at a time is also compared with one plain `apply`.
- On a simulated disk, a small run meets a kill, a power cut, a disk error, Ctrl-C or another run at each of
  its file operations. `remember` and `forget` meet all of those but Ctrl-C. A list is also cut short at
  each byte, and has each bit changed.
- At each of those operations, someone edits, saves, renames, links, removes or clones the shop's files,
  spoils the hidden ones, or takes a folder away. The edits, saves, renames, links and removals are also
  tried with a kill at once, and on a disk that can't exchange names. Later kills and power cuts are
  sampled.
- A killed run is repeated after changes to its names, its hidden files, the list or `--only`, and where
  nothing tells whether a file is open for writing.
- Scripts try owners, attributes, ACLs, holes, odd names, and 12,000 names with kills, on a real disk. They
  also try root without its capabilities. Real NFS, a real second user, a real power cut, a disk that's
  really full and several real disks under one root haven't been tried.

The program also checks some things on every run. It checks the list's size and hash, and that none of its
folders leads out of the root. It compares each copy's bytes, mode, owner, time, ACL and `user.*` attributes
with the original's. It checks the original for a change before and after each switch and after a crash, and
the copy around its first exchange. A copy with set-ID bits or capabilities is made in a private folder, and
only gets them if neither file has changed.

## Where the code is
| Job | Modules in src/ |
|-|-|
| Decide who gets a copy | `survey` finds the linked files, `division` and `plan` divide them within a `scope`, and `space` adds them up. |
| Make the copies | `attempts` retries each `batch`, which uses `copying` and `syncing`. |
| Switch the names | `switching` carries out one of the `moves`, by `turning` each of its `slots`. `stamps` tell of a change, and `caution` says what `--nobody-working` waives. |
| Settle and clear up | `recovery` reads the `journal`, has `resuming` settle each move, and has `parting` find names that came apart. `clearing` removes the `hidden_names`, even from `moved_folders`. |
| Check the folders | `nesting` keeps runs on nested roots apart, and `presence` finds a missing folder. |
| Keep the list | `boundary_list` is its file, and `remembering` has its rules. |

NOTES.md has the rules that must always hold, and the finer points of behavior. To check a change, run
`stet prove --thorough` and then `stet test --thorough --scripts`.
