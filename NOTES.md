# Notes

## Open questions about the spec
- **Should a chart be able to state a tree's position, as a check?** Here it can't, so two slips can
  hide a shift. If a dead tree's line is deleted from a run of like trees, and a new tree is added
  at the row's end, the wrong tree is recorded as removed, with exit code 0. The chart reads just
  like a true one, so only a new mark, such as `at 24`, could catch it.
- **Should a new row of old trees need a note?** Here it doesn't, since a block may be charted for
  the first time in any season. So a row that's renamed or mistyped is counted twice, with exit
  code 0. A required note, such as `new` or `was A`, would stop that.
- **Is `replanted` an error where no chart shows a tree?** Here it isn't, since a tree may have
  come and gone between charts. Refusing it would catch some shifts from an added line.
- **Are `Cox's` and `Cox’s` one variety?** Here they're two, as are `Fuji` and `“Fuji”`. A change
  from one to the other is flagged, and within one chart they get separate totals.
- **Is a gap measured from trunk to trunk?** Here it isn't. It's extra ground, on top of the row's
  spacing, so a gap of one spacing stands in exactly for one tree.
- **Which year does work get if it's done after the season's walk?** Here it gets the next season's.
  Otherwise a new note couldn't be told from an old one that was copied forward.
- **What if the rootstock or the planting year changes with no note, and the variety doesn't?** The
  spec only names the variety. Here that spot is unresolved too.
- **Does a tree that follows an empty spot need a note?** Here it doesn't. The empty spot shows that
  the old tree was gone, so the new one is a replacement, if any chart shows the old one.
- **What if a rootstock or a planting year isn't known?** Here every tree needs both, so the manager
  writes a name such as `unknown`, and an estimated year.

## Rules that must always hold
1. A replacement is a new tree. Its age starts over, and it inherits nothing from the old one.
2. A regrafted tree is the same tree. It keeps its rootstock, its planting year and its earlier
   grafts.
3. If a variety changes and no note says how, the spot is flagged as unresolved. Nothing is guessed.
4. A gap or a removed tree never shifts its neighbors.
5. No tree drops out of the record, and each standing tree counts once, under its present variety.
6. A malformed chart gets an error with a line and a column, and never an inventory.

## Other rules that a user would notice
- A row that a later chart leaves out stays as it was, and the report says when it was last charted.
- Ages count to the latest chart's season, even in such a row.
- A row may get longer or change its spacing, as long as every old tree keeps its position.
  With a closer spacing it needn't be as long, but has to reach its old last spot, and keep any gap
  after that.
- A tree whose position a later chart covers with a gap, or no longer has a spot at, was removed.
- A tree is "original" if it has no `replanted` note and no chart shows an earlier tree at its spot.
- A new `regrafted` note with a different rootstock or planting year is an error.
- A note that's dated no later than the row's previous chart is an error, unless an earlier chart
  has it too, or it's a `replanted` note for a tree that's already known to be a replacement.
- An unresolved change stays flagged until its chart is corrected, even after the tree has gone.
- Two charts of the same season are an error, and so is a row that's in one chart twice.
- The first mistake on each badly written line is reported, but nothing is read after an unreadable
  season, and a file that isn't UTF-8 gets one error, at its first bad byte.
- Lines end in LF or CR LF. Any other line break is an error, even in a comment.
- Contradictions between charts are reported for the earliest chart that has any, and only the first
  in each row.
- Rows are listed in the order that they were first charted, and varieties by name. An accent only
  breaks a tie, but a letter of its own, such as Ø or Ł, comes after Z.
- The totals spell each variety as its first tree in the inventory does.
