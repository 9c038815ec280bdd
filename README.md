# graftmap

Turns plain-text charts of orchard rows, one for each season, into a graft inventory. It tells
replacement trees from regrafted ones, and flags a change that no note explains.

    stet build
    tmp/main examples/2021.chart examples/2024.chart

The charts may be named in any order. To install it, build it with `stet release -o out/graftmap`.

## Writing a chart
This is examples/2024.chart:

    season 2024
    units m

    row A spacing 4
      tree Fuji on M9 planted 2015 regrafted 2023
      empty  # lost to canker
      tree "Pink Lady" on G41 replanted 2022
      gap 6.5
      tree Gala on M9 planted 2015
      tree Fuji on M9 planted 2015  # nobody wrote down why

    row B spacing 5
      tree Cox on MM106 planted 1998
      tree Cox on MM106 planted 2024

| Line | Meaning |
|-|-|
| `season YEAR` | Comes first. |
| `units m` or `units ft` | Comes before the rows, and is the same in every chart. Without it, lengths are in meters. |
| `row NAME spacing LENGTH` | Begins a row. The lines after it walk along the row from its start. |
| that, and then `added YEAR` | A row that was first charted that year. |
| or in its place, `renamed YEAR from OLD` | A row that went by the name OLD until that year. |
| `tree VARIETY on ROOTSTOCK planted YEAR` | A tree. |
| `tree VARIETY on ROOTSTOCK replanted YEAR` | A replacement: a new tree, whose age starts over. |
| either of those, and then `regrafted YEAR` | The same tree, which has borne this variety since that year. |
| `empty` | A spot with no tree. |
| `gap LENGTH` | Extra ground, such as a ditch or a track. |
| `spacing LENGTH` | The spacing from here on, until the next such line or the row's end. |
| `grubbed YEAR` | Every tree from this position on was pulled out that year. |
| that, and then `to LENGTH` | The same, but the stretch stops just short of that position. |
| `at LENGTH` | A check that the row's lines above come to exactly this length, so the next begins there. |

- End a `tree` or `empty` line with a count, such as `x12`, to repeat it. A run of more than 999
  takes another line.
- Put a name with spaces or `#` in straight quotes. Outside them, a name can't begin with “ or ”,
  and `#` begins a comment.
- Case doesn't matter in names, and nor do invisible characters, such as a zero-width space. ‘ and ’
  count as ', so `Cox’s` is the same as `Cox's`. But a control character, or a mark that changes
  the text's direction, is an error.
- In the names of varieties, rootstocks and rows, I, i, İ and ı count as one letter, which is
  ordered as i. So `SARI` is the same as `Sarı`.
- A length has up to three decimals.

**Positions.** A row starts at 0. Each tree or empty spot takes one spacing, and each gap takes its
length, so the trees on either side of `gap 6.5` are one spacing plus 6.5 apart. When a tree goes,
write `empty` in its place. A chart is refused if a row gets shorter, or if an old tree turns up
where the previous chart had none, since both mean that trees have been shifted. A row that's given
a closer spacing isn't shorter if it still reaches its last spot, and one that's grubbed to its end
may be shorter.

**Spacings.** A `spacing` line takes no ground and no count, and isn't in the report. It isn't a
note, so later charts have to repeat it. In judging whether a row has got shorter, its spacing is
that of its last tree or empty spot, or its row line's if it has none.

**Checks.** A miscounted run of like trees can shift them in a way that neither of those rules sees.
To catch it, write what the tape measure says, as in `at 20`, and the chart is refused if it doesn't
match. A check may stand anywhere among a row's lines, any number of times, and may be `at 0`. It
takes no ground and no count, and isn't in the report.

**Notes.** Only a note that's dated after the row's previous chart explains a change, so give work
that's done after a season's walk the next year. You can start each chart from a copy of the last,
and keep its old notes or drop them.

**Unresolved spots.** If a tree's variety, rootstock or planting year changes with no such note, its
planting year and age are shown as `?`. To settle it, add the note to the chart line that the report
names, and correct any later charts that were copied from it. A note goes for every tree on its
line, so if the line has a count, first split off the trees that changed. If the change was only a
slip of the pen, correct that instead. Until then it stays flagged, even after the tree has gone.

**New rows.** After the earliest chart, a row that no earlier chart has may be an old one with a
mistyped name. So if any of its trees was planted or replanted no later than the season of the chart
just before, it's refused unless it has an `added` note that's dated after that season, as in
`row C spacing 4 added 2024`. So is a new row with a `grubbed` line.

If a row already goes by the line's name, even one that's left out or retired, an `added` note
that's dated after that row's previous chart is an error. Choose another name, or drop the note if
it's the same row. To reuse the name, rename the old row in the same chart. Anywhere else the note
changes nothing, so it can be copied forward.

**Renaming a row.** When a row gets a new sign, end its line with a note of the name that it had:

    row "North 1" spacing 4 renamed 2024 from A

The old name is written and matched like any other. It's an error if the year is after the chart's
season, or if the line has an `added` note too.

- If the note is dated after the season of the chart just before, this is the row that has gone by
  the old name until now, even if recent charts left it out. Its lines are judged against that row's
  previous chart, and it needs no `added` note. It keeps its trees and its place in the order of
  rows, and every table of the report uses its latest name. It may be renamed again.
- A chart's renames all happen at once, so two rows may swap names. A name that's given up is free,
  in that chart or a later one. A row that takes it with no new `renamed` note is a new row.
- The chart is refused if no row goes by the old name, if two lines rename the same row, or if
  another row keeps the new name, even one that's left out or retired.
- An older note is a copy, and changes nothing. An earlier chart must have it for that same row,
  with the same year and old name. You can keep it, drop it or bring it back.
- A note in the earliest chart changes nothing, and any year up to the season will do.

**Grubbing.** A `grubbed` line's stretch begins at the position that the lines above have reached.
The line takes no ground and no count, and the lines after it chart what's there now. Here the trees
at 4 and 8 were pulled out, and three were planted in their place:

    row A spacing 4
      tree Cox on MM106 planted 1998
      at 4
      grubbed 2023 to 12
      spacing 2.5
      tree Gala on M9 planted 2023 x3
      gap 0.5
      spacing 4
      tree Cox on MM106 planted 1998

A row may have several. It's an error if the year is after the chart's season, if a `to` isn't
beyond the stretch's start, if the line is inside the stretch of one above it, or if a tree in the
stretch was planted or replanted before that year.

- If the line is dated after the row's previous chart, each tree that stood in the stretch becomes a
  former tree, `grubbed in YEAR`, and any unresolved change there stays flagged. The ground starts
  over, even where it was empty: a spot's next tree, whenever it's planted, needs no note, inherits
  nothing, and is a replacement only if its line says `replanted`. Without `to`, the row may get
  shorter.
- An older line is a copy, and changes nothing. An earlier chart must have it in that row, with the
  same year and stretch. You can keep it or drop it, but drop it to grub that ground again.
- In a row's first chart there's nothing to grub, and any year up to the season will do.

A miscount above a `grubbed` line moves its stretch, which can go unseen without an `at` check. So
write one just before it.

**Leaving out or retiring a row.** A row that a later chart leaves out stays as it was, and is listed
under "Rows as they were last charted", unless its own latest chart gives it no tree, empty spot or
gap. So `grubbed 2023` alone retires a row, and later charts can leave it out. Its former trees are
still listed, and a later chart may plant it again.

## The inventory
The command above prints:

    Inventory for 2024
    Row  Position  Variety         Rootstock  Planted  Age  Status       Graft history
    A         0 m  Fuji            M9         2015       9  regrafted    Gala 2015 > Fuji 2023
    A         4 m  (empty)
    A         8 m  Pink Lady       G41        2022       2  replacement  Pink Lady 2022
    A        12 m  (gap of 6.5 m)
    A      18.5 m  Gala            M9         2015       9  original     Gala 2015
    A      22.5 m  Fuji            M9         ?          ?  UNRESOLVED   ? > Fuji by 2024
    B         0 m  Cox             MM106      1998      26  original     Cox 1998
    B         5 m  Cox             MM106      2024       0  original     Cox 2024

    Former trees
    Row  Position  Rootstock  Planted  Fate                Graft history
    A         4 m  M9         2015     removed by 2024     Gala 2015
    A         8 m  M9         2015     replaced by 2024    Gala 2015
    A      22.5 m  M9         2015     unresolved in 2024  Gala 2015

    Totals by variety
    Variety        Trees  Of them unresolved
    Cox                2                   0
    Fuji               2                   1
    Gala               1                   0
    Pink Lady          1                   0
    All varieties      6                   1

    Unresolved: note 'regrafted YEAR' or 'replanted YEAR' on each of these chart lines
    Row  Position  Was               Became            Chart line
    A      22.5 m  Gala on M9, 2015  Fuji on M9, 2015  examples/2024.chart:10:3

| Exit code | Meaning |
|-|-|
| 0 | The inventory is complete. |
| 1 | The inventory was printed, and has unresolved spots. |
| 2 | There's no inventory. A mistake in a chart is reported as `FILE:LINE:COLUMN: what's wrong`. |
| 3 | The output couldn't be written. |
| 141 | The output went to a pipe that was closed early, as by `head`. |

## What's proved, and what's tested
The proofs are about what's done with the charts once they've been read. Reading their text and
printing the tables are only tested, apart from what's said here.

A `replanted`, `regrafted` or `grubbed` note is *new* if it's dated after the row's previous chart,
and otherwise *old*. An `added` or `renamed` note is new if it's dated after the chart just before.

Proved of each tree's line:
- A new `replanted` note makes a new tree, with the line's rootstock and year and no earlier grafts.
  A tree that stood there is recorded as replaced in that chart's season.
- Without that, a new `regrafted` note keeps the standing tree's rootstock, planting year and
  earlier grafts.
- With no new note, a change of variety, rootstock or planting year marks the tree as unresolved,
  and names that chart line. A former tree's fate is "unresolved" just when the next tree is so
  marked.
- Where no tree stood, one that was planted by the season of the row's previous chart is refused. A
  later one inherits nothing, and is a replacement just if its line says so or the spot has had a
  tree since it was last grubbed.
- The only other lines that are refused have an old note that isn't in the spot's history, or a new
  `regrafted` note with another rootstock or planting year.
- No tree drops out of the spot's history, or has its rootstock, planting year or fate rewritten.

Proved of positions:
- Within one chart, each position is the sum of the spacings and gaps before it, whether those spots
  have trees or are empty. Each spot takes the spacing that was last set. No two spots share a
  position, and no row is there twice.
- In an accepted chart, each `at` that was read gives just the length that its row had reached, and
  reading one changes nothing in the chart. Finding those lines and reading their figures is only
  tested, and so is getting the same positions and histories without them.
- The charts are applied in order of season. Each tree's line goes to the spot with the same row and
  position, and is judged by when that row was last charted. A tree that stood at any other position
  in the row is recorded as removed in that season, unless it was grubbed. A row that's left out
  stays as it was.
- After the earliest chart, a new row is refused if it has a `grubbed` line, or a tree that was
  planted by an earlier chart's season, unless it has a new `added` note. A renamed row isn't new.
- In an accepted set of charts, a line with an `added` note only continues a row that was last
  charted in that year or later. If it's dated after every row's last chart, its row starts from
  nothing.
- Apart from `added` and `renamed` notes, a row is refused for just three reasons. A tree's line is
  refused, as above. Or it has an old `grubbed` line that no earlier chart has. Or it has got
  shorter, and isn't newly grubbed to its end.
- A row is shorter if it ends at or before one of its old spots, or has less length and the same
  spacing at its last spot. It isn't if it ended with a spot, and still has one there or beyond.
  Other changes of spacing, as in a row that ends with a gap, are only tested.
- The trees that stand in the end are just those of each row's latest chart. Every tree that any
  chart shows is on record at that row and position, with that variety, rootstock and planting year.

Proved of grubbing:
- A stretch begins at the length that its row had reached, and moves nothing. No two in a row
  overlap, and no tree in one was planted before its year.
- Each tree that stood in a new stretch is recorded as grubbed in that year, and no longer stands.
  If it was unresolved, it stays so.
- A tree that's charted in a new stretch has no earlier grafts, isn't unresolved, and is a
  replacement just if its line says so. The other spots there start over too, however long they
  stay empty.
- Everywhere else, even in the stretch of a copied line, each spot is judged as if there were no
  `grubbed` line. Getting the same report with and without the copies is only tested.
- In an accepted set of charts, an earlier chart has each old `grubbed` line in that row, with the
  same year and stretch.

Proved of renaming:
- A row with a new `renamed` note is judged against the row that went by the old name, by the same
  rules as any other. All that's said above of a row holds of it through any number of renames.
- A rename itself changes nothing of a row but its name, which becomes the line's. It doesn't lose
  or double any row, or change their order.
- A line's new `renamed` note is refused just if its old name is no row's, an earlier line renames
  the same row, or its new name is that of a row that no line renames. The chart is then refused.
- Even then, the renames leave each other line with its own row, or with none if it takes a name
  that's given up and has no new `renamed` note.
- In an accepted set of charts, each `renamed` note after the earliest chart is new and is carried
  out, or else an earlier chart has it for that same row, with the same year and old name.
- If a chart has no new `renamed` note, no row is renamed. That a true copy is accepted, and that a
  note in the earliest chart changes nothing, are only tested.

These don't rule out a slip in a chart that looks like a real change:
- If a line is added or deleted, but the row is no shorter and every old tree lands where some tree
  stood, the trees are judged at their new positions. Among like trees, nothing is flagged. So such
  a shift can still go unseen without an `at` check.
- A miscount above a `grubbed` line moves its stretch, so the wrong trees are grubbed. That too can
  go unseen without an `at` check.
- A misnamed row still passes if it has only new trees and no `grubbed` line, or a new `added` note.
  It's taken for a second row, so the trees under its old name are counted too. That name is then
  listed under "Rows as they were last charted", unless it was retired.
- A row that's given another row's name by mistake is taken for that row, if its trees fit and it
  has no `added` note that's dated after that row's previous chart. If that row is retired, this can
  pass even with trees that an earlier chart has.
- A `renamed` note that names the wrong row goes unseen if that row's trees fit the lines.
- A spacing that's too wide can skip old trees, which are then recorded as removed.

Proved of the report and the command:
- The inventory has one line for each standing tree, row by row, with its position, its variety and
  whether it's unresolved.
- The totals count those same trees, each under its present variety, and how many of them are
  unresolved.
- The list of unresolved changes has as many lines as there are trees that were marked as
  unresolved, even if they've gone. Once the report is written, the exit code is 1 if there are any,
  and else 0.
- If a chart is refused, no inventory is printed and the exit code is 2. Otherwise every chart that
  was read is used.

Only tested:
- Reading the notation, including counts, `spacing` and `grubbed` lines and `renamed` notes, and
  telling which names are the same. But it's proved that a tree's years are in order, and no later
  than its chart's season.
- That each row keeps its name and its place in the order from chart to chart, and that every table
  shows its latest name.
- The lines and columns of errors. Tests draw charts, damage them or make them contradict each
  other, and expect errors at exactly those places. One draws any `added` and `renamed` notes, and
  expects just the wrong lines to be blamed, each for its own mistake.
- Reading each file that's named, refusing charts in different units, and accepting a sound set of
  charts as a whole, which includes asking for `added` only where it's needed.
- The report's other cells, such as ages, statuses and graft histories, the tables of former trees
  and of rows that were left out, what each unresolved line says, how a length is written, the order
  of the totals, and putting the lines and totals into the printed tables. The report is compared
  with a model orchard over generated seasons, in which rows are left out, grow, change their
  spacing, and are grubbed, retired, planted again and renamed.

It isn't proved that the program never panics. Indexes, arithmetic and a few assumptions in the
report are checked as it runs. Ten seasons of 100,000 trees take about a second and 300 MB.
