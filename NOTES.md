# Notes

## Open questions
- **What does "declared common" cover?** Here a file is common if any one of its names is in a
  common folder, and then all of its names stay linked, even those in shows. The other reading,
  that only the names inside common folders stay linked, would cut a show's link to the stock.
- **Does a link to something that's in no show cross a boundary?** Here it does, since edits leak
  through it too. The show gets a copy, and the outside name keeps the original. So a show that's
  linked to a backup made of hard links is copied in full.
- **May a copy have another owner?** The spec only names bytes and modes, but a mode means something
  else under another owner. So such a file is left and reported, and root has to separate it.

## Rules that must always hold
1. When it says that it's done, no file is shared across a boundary, unless I declared it common.
2. Names that were linked within one show are still linked, and so are all of a common file's names.
3. Every name is there at every moment, with the same bytes and the same mode.
4. No edit of mine is lost: a file that changes while it's being copied is retried or reported.
5. After a kill, a power cut or a disk error, running it again finishes the job and leaves no litter.
6. A plan changes nothing, and neither does a run whose copies wouldn't fit.
