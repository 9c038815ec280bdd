# Notes

## Open questions about the spec
None.

## Rules that must always hold
1. A replacement is a new tree. Its age starts over, and it inherits nothing from the old one.
2. A regrafted tree is the same tree. It keeps its rootstock, its planting year and its earlier
   grafts.
3. If a variety changes and no note says how, the spot is flagged as unresolved. Nothing is guessed.
4. A position is the sum of the ground before it, whatever the spacings, so a gap or a removed tree
   never shifts its neighbors.
5. No tree drops out of the record, even if it's grubbed. Each standing tree counts once, under its
   present variety, and no other tree is counted.
6. A malformed chart gets an error with a line and a column, and never an inventory.
7. Every `at` in an accepted chart is true, and removing them all changes no tree's position or
   history.
8. Grubbing ends just the trees in its stretch, and no new tree inherits from one. Dropping a copied
   `grubbed` line changes no tree's position or history.
9. Old trees never enter the inventory under a new row name, unless the chart says that the row was
   added or renamed. A row that's newly `added` never takes over another row's trees or history.
10. After the earliest chart, every `renamed` note is carried out, is a true copy, or gets the chart
    refused. A renamed row's trees have the positions, ages and graft histories that they'd have had
    under the old name.

## Other rules that a user would notice
Trees and rows:
- Every tree needs a rootstock and a year, so one that isn't known gets a name such as `unknown`, or
  an estimated year.
- A tree that follows an empty spot needs no note, and `replanted` is allowed where no chart shows a
  tree.
- A new `regrafted` note with a different rootstock or planting year is an error.
- A tree's note that's dated no later than the row's previous chart is an error, unless an earlier
  chart has it too, or it's a `replanted` note for a tree that's already known to be a replacement.
- A tree whose position a later chart covers with a gap, or no longer has a spot at, was removed,
  unless it's in the stretch of a new `grubbed` line.
- A row that's given a closer spacing has to keep any gap after its old last spot.
- Two charts of the same season are an error, and so is a row that's in one chart twice.
- Lines end in LF or CR LF. Any other line break is an error, even in a comment.

The report:
- A tree is "original" if it has no `replanted` note and no chart shows an earlier tree at its spot
  since that ground was last grubbed.
- Ages count to the latest chart's season, even in a row that it leaves out.
- A row is spelled as it was first charted, or as its latest rename has it. So a rename that only
  changes the case of a name is carried out too.
- Rows are listed in the order that they were first charted, and varieties by name. An accent only
  breaks a tie, but a letter of its own, such as Ø or Ł, comes after Z. ‘ and ’ are ordered as '.
- The totals spell each variety as its first tree in the inventory does.

Which errors are reported:
- The first mistake on each badly written line is reported, but nothing is read after an unreadable
  season, and a file that isn't UTF-8 gets one error, at its first bad byte.
- Some mistakes depend on the lines above: a false `at`, a `to` that isn't beyond its stretch's
  start, a `grubbed` line inside a stretch, and a tree that's older than its stretch. Only the first
  of these is reported in each row, and none after a badly written line in that row. The error for
  an `at` or a `to` is at the length, and gives both figures.
- Contradictions between charts are reported for the earliest chart that has any, and only the first
  in each row. A row that's shorter, lacks its `added` note or has a wrong note on its `row` line is
  reported at that line. Such a note comes ahead of any other mistake, and next comes an old
  `grubbed` line that no earlier chart has, at its own line.
- A new `renamed` note gives up its old name even if it's refused. So a second line that renames the
  same row is still blamed. A line that takes that name isn't, and is judged as a new row unless it
  has a new `renamed` note too. A note that's dated too early gives up no name, so if only one line
  of a swap is misdated, both are blamed.
