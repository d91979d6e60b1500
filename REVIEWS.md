# Reviews
Each review is of the commit that it names. Bugs 1 and 6 to 9 have been fixed since.

## 2027-01-08, at 4f65898
I ran the built program on ext4 and tmpfs, and found no fault in any of these:
- 1,100 random shops against a model of my own, with typed and saved boundaries, plain and one show at a
  time. They had odd and non-UTF-8 names, symbolic links, holes, attributes, other owners and extreme times.
- 2,279 runs while three writers appended to the shared files. No write was lost without a report.
- 200,000 shared files, one file with 60,002 names in 30,002 shows, and folders 1,500 deep.
- A root or a DIR reached through a link, a cloned shop, immutable files, append-only folders, `nohup`,
  and the report written into a shared file.

I also killed runs and changed the shop before repeating them, and renamed shows during a run, which found
bugs 1 to 4. Not tried: real NFS, a full disk, a power cut, and several disks under one root.

### Bugs
Bugs 1, 2 and 4 begin with this shop. `kill_at CALL N` kills a run at its Nth use of that system call.

    mkdir -p shop/hamlet && echo 'blue wool' > shop/hamlet/cape
    ln shop/hamlet/cape shop/hamlet/ghost && cp -al shop/hamlet shop/lear
    kill_at() { strace -f -o /dev/null -e inject=$1:signal=KILL:when=$2 unpick apply shop; }

**1. Repeating a killed run can replace a user's file with whatever now has a temporary file's name.**

    kill_at unlinkat 1                                   # Lear is fully switched.
    printf 'red wool\nhem 4 cm\n' > shop/lear/cape
    grep -rl blue shop/lear | xargs sed -i s/blue/red/   # This finds the hidden files too.
    unpick apply shop

- Right: `lear/cape` and `lear/ghost` keep both lines and stay linked, as they were just before the
  repeat (the spec's "same bytes", and rules 2 to 4).
- Seen: both hold just `red wool`, and they're unlinked. The edit is only in a hidden file, which is
  reported as kept, with exit 1. Nothing says that `cape` or `ghost` changed.
- With `kill_at renameat2 1`, Lear loses the edit and the link too, and the edit survives only in Hamlet.
  The warning is "the file that it was copied from has changed".
- **It can be silent, and destroy the file.** Leave out `ghost`, `chmod 1777 shop/lear`, and
  `kill_at unlinkat 2`, which leaves only the journal. Put another user's file in `lear` under the
  `.unpick-…` name that the run had there (I used `chown`). That user may not touch `cape`. Yet root's
  repeat makes their file `lear/cape`, with their bytes and owner, and deletes Lear's own. It prints
  "Nothing needs separating." and exits with 0.

**2. Moving the shop to another disk after a kill unlinks names within a show, and doesn't say so.**
`kill_at renameat2 2`, then `mv shop` to another file system, which keeps hard links, and `apply` it there.
- Right: `lear/cape` and `lear/ghost` end up linked (rules 2 and 5), or are reported as having come apart,
  as NOTES.md promises for half-switched names that are moved.
- Seen: they're two files for good, and neither is named. It keeps two temporary files that "may hold an
  edit", though nothing was edited, ends with "No file crosses a boundary now", and exits with 1.

**3. Renaming or removing a show during a run takes minutes, by the size of a skipped folder.**
Make shows `a`, `b` and `c` that share 50,000 small files, 50 to a folder, and `backups` with 60 `cp -al`
snapshots of another such tree. Run `apply shop --skip backups`, and `mv shop/b shop/z` once it has
printed `Space:`.
- Right: not much more than the 15 s that it takes undisturbed, since it makes the same copies.
- Seen: 135 s, or 157 s if `b` is removed. The result is right. With no backups and two shows of 200,000
  files, a rename takes it from 57 s to 114 s.

**4. After a kill, an unrelated new file is reported as having come apart from another.**
On ext4, and without `ghost`: `kill_at unlinkat 2`, `rm -r shop/hamlet`, write three new files
`shop/lear/notes1` to `notes3`, and `apply`. It depends on one of them getting a freed inode number.
- Right: "Nothing needs separating." and exit 0. The switch was complete, and the new files were never linked.
- Seen: "lear/cape, lear/notes2: it was changed while its names were being switched, so compare them by
  hand", and exit 1.

**5. A DIR that leads out of the root is refused under the wrong name.**
`plan shop --only ../lear`, or `--common stock` where `shop/stock` is a symbolic link to a folder outside.
- Right: a refusal that names the DIR. The ticket says that any other folder "is refused by name".
- Seen: `"shop": access is denied`, even for root. For the link, it also advises editing package.stet.

### Known gaps, for the owner to decide
I saw each of these. All but the one about `trusted.*` follow from README.md or NOTES.md.
- **Should `remember --show` end the default without a word?** After `remember shop --common stock` and
  then `remember shop --show macbeth`, Hamlet and Lear are no longer shows. They go on sharing, while
  `apply` says "No file crosses a boundary now" and exits with 0.
- **Should a show that's a symbolic link be reported?** If `shop/hamlet` and `shop/lear` are links to
  folders elsewhere that share files, it says "Nothing needs separating."
- **Should holes be skipped?** A 50 GiB sparse file that holds 10 bytes took 105 s.
- **Should what a copy loses be reported?** It silently lost `chattr +d` and a symbolic link's attributes.
  Without root's privileges, a plain file's `trusted.*` attributes are lost too.
- With `--nobody-working`, on a disk that can't exchange names (simulated), a save by rename was
  overwritten with no report.
- A show that's cloned while it's half switched has those names unlinked in the clone, with no report.
  They end up unlinked in the first show too, which is reported.
- One stray link in a common folder keeps a file shared by every show. The report does list it.
- Anyone who can write in a show can block every run with an empty `.unpick-boundaries`.
- A repeat of a killed `--only lear` switches names in a folder that has been renamed to `macbeth` since.
  That's the second open question in NOTES.md.
- With nested shows, `--only lear --only lear/act1` leaves the original with `lear/act1` if the names are
  `lear/act1/cape` and `lear/cape`. The ticket gives it to the first show in name order, which is `lear`.

## 2027-01-08, a second look, at f55b1c3
The code is the same as above, so bugs 1 to 5 still stand. I looked where that review didn't, with the
built program on ext4, and found no fault in any of these:
- 3,483 runs with a fault injected into a real system call, each followed by a repeat: EIO, ENOSPC, EDQUOT,
  EMFILE, EINTR and SIGTERM, and an error or a second kill while a killed run was being settled.
- About 600 more such faults in `remember`, and in `--nobody-working` with the exchange refused.
- A half-switched run's journal that's cut short at each byte, or has a bit changed in each byte.
- Three clones of one shop that are separated at once, and `sed -i` or `grep -r` over a show during a run.
- Ctrl-C during a 4 GiB copy, low limits on file size and open files, and a closed or full standard output.
- Odd link targets, full attribute blocks, a running program, and a file that another program has a lease on.
- 200,000 loose files in the root, 50,000 symbolic links, 5,000 saved shows, and a kill among 20,001 names.

Not tried: real NFS, a disk that's really full, a power cut, several disks under one root, and a real second
user. "Without privileges" below means root with its capabilities dropped, as in test/unprivileged.py.

### Bugs
Bugs 6 to 8 begin with the shop and the `kill_at` above.

**6. A copy that's changed under its hidden name is switched in, and can gain privileges from root's run.**
Make `cape` 256 MiB, with a group that its owner isn't in, mode 2755 and `setcap cap_net_raw+ep`. Run `apply`
as root. Meanwhile the owner, without privileges, opens `lear/.unpick-…`, waits until it has its full size
and 40 ms more, and writes `MINE` at its start.
- Right: `lear/cape` has the original's bytes, or the file is retried or reported (the spec's "same bytes",
  and rule 3). When that owner writes to the original, Linux clears the set-group-ID bit and the capability.
- Seen, in three tries of three: `lear/cape` and `lear/ghost` begin with `MINE`, and still have both
  privileges. So the owner can run code of their choice with them. It exits with 0 and reports nothing.
- Any file can be spoiled like this, until its switch. With the run held by
  `strace -f -e inject=renameat:delay_enter=2s:when=2`, I emptied the hidden files. Both of Lear's names
  ended up empty, with exit 0.

**7. A show that's away when a killed run is repeated has its names unlinked for good, with no report.**
The `mv` stands in for a show whose disk isn't mounted yet after a crash.

    kill_at renameat2 2
    mv shop/lear away && unpick apply shop
    mv away shop/lear && unpick apply shop

- Right: `lear/cape` and `lear/ghost` end up linked (rules 2 and 5), or are reported as having come apart,
  as NOTES.md promises for half-switched names that are moved.
- Seen: the first repeat removes the journal, warns of nothing and exits with 0. The second names two
  leftovers, but not `cape` or `ghost`, which are now two files. Unlike in bug 2, no inode has changed.
- With `--show hamlet --show lear` on every run, the first repeat is refused with 2, as `lear` is missing.
  Yet it has removed the journal, so putting Lear back doesn't help. If those shows are saved, it ends well.
- It needs no kill. Moving Lear out of the root between its two exchanges unlinks them too, with exit 0.
  Moving a show of 20,000 files out during a run left 587 hidden files in it, with exit 0 and no warning.

**8. Root without CAP_LEASE takes a file that's open for writing to be idle, so an edit goes to the wrong show.**
Docker's default capabilities are like that, and I saw the same with just that set.

    chown 1000:1000 shop/lear/cape && exec 8>> shop/lear/cape
    setpriv --bounding-set=-lease unpick apply shop 8>&-
    echo 'lear hem' >&8

- Right: "a program has it open for writing" and exit 1, as with the capability, or else a warning that it
  can't tell (rule 4, and "A file that's open for writing counts as changing"). README.md excepts only NFS.
- Seen: "No file crosses a boundary now", and exit 0. Lear's line then lands in `hamlet/cape`, and Lear
  never gets it.

**9. A closed folder above the shop hides the shop's own list from a run inside it, which cuts common links.**
This is where `sudo -u` leaves a user who starts it inside someone's private home.

    mkdir -p home/shop/stock home/shop/lear/act1 && echo bodice > home/shop/stock/bodice
    ln home/shop/stock/bodice home/shop/lear/act1 && unpick remember home/shop --common stock
    cd home/shop/lear && chmod 0 ../.. && unpick apply .     # without privileges

- Right: a refusal with 2, as without the `chmod` (rule 10). Rule 19 and README.md only excuse a list that's
  beyond the closed folder. This one is before it, and the same user can `cat ../.unpick-boundaries`.
- Seen: it unlinks `act1/bodice` from the stock, and exits with 0. An unfinished run's journal in `shop` is
  missed in the same way.

### More gaps, for the owner to decide
I saw each of these.
- **Should a journal that others can write be trusted?** I put a journal's bytes in a file of root's with
  mode 666, and linked that as `.unpick-journal`. Root's run settled it. Rule 8 only asks who owns it, so
  someone who can write in the root, and to any one file of root's on that disk, can supply a journal.
- **Should a `chmod -R` or `chown -R` of a show during a run leave litter?** With 10,000 files, it left 165
  to 294 hidden files that "may hold an edit", to be removed by hand. The show's own names were all right.
- The ticket's name order is also missed without nesting. With `--only 2026/lear --only 2026-tour`, the
  report lists `2026-tour` first, but `2026/lear` keeps the original.
- Bug 5 has another form: `--only nope/../lear` is refused as `"shop": no such file or folder`.
