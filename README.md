# graftmap

graftmap is a command for an orchard manager who keeps a plain-text chart of the rows for each
season. It turns those charts into an inventory of every tree, with its position, rootstock, age and
graft history, and with totals by variety. It tells a replacement, which is a new tree, from a
regrafted one, which is the same tree with another variety. If a tree has changed and no note says
which of those happened, it flags the spot as unresolved.

## Making an inventory
Build the program, and give it all of your charts, in any order. From this folder, run:

    stet build
    tmp/main examples/2021.chart examples/2024.chart

The second command prints:

    Inventory for 2024
    Row  Position  Variety         Rootstock  Planted  Age  Status       Graft history
    A         0 m  Fuji            M9         2015       9  regrafted    Gala 2015 > Fuji 2023
    A         4 m  (empty)
    A         8 m  Pink Lady       G41        2022       2  replacement  Pink Lady 2022
    A        12 m  (gap of 6.5 m)
    A      18.5 m  Gala            M9         2015       9  original     Gala 2015
    A      22.5 m  Fuji            M9         ?          ?  UNRESOLVED   ? > Fuji by 2024
    B         0 m  Cox             MM106      1998      26  original     Cox 1998
    B         5 m  Cox             MM106      2024       0  original     Cox 2024

    Former trees
    Row  Position  Rootstock  Planted  Fate                Graft history
    A         4 m  M9         2015     removed by 2024     Gala 2015
    A         8 m  M9         2015     replaced by 2024    Gala 2015
    A      22.5 m  M9         2015     unresolved in 2024  Gala 2015

    Totals by variety
    Variety        Trees  Of them unresolved
    Cox                2                   0
    Fuji               2                   1
    Gala               1                   0
    Pink Lady          1                   0
    All varieties      6                   1

    Unresolved: note 'regrafted YEAR' or 'replanted YEAR' on each of these chart lines
    Row  Position  Was               Became            Chart line
    A      22.5 m  Gala on M9, 2015  Fuji on M9, 2015  examples/2024.chart:10:3

It also says `graftmap: 1 change is unresolved` on standard error, and exits with 1. That's because
the Gala at 22.5 m has become a Fuji, and nobody wrote down why. The last table names the line that
needs a note.

| Exit code | Meaning |
|-|-|
| 0 | The inventory is complete. |
| 1 | The inventory was printed, and has unresolved spots. |
| 2 | There's no inventory. A mistake in a chart is reported as `FILE:LINE:COLUMN: what's wrong`. |
| 3 | The output couldn't be written. |
| 141 | The output went to a pipe that was closed early, as by `head`. |

To install the program, build it with `stet release -o out/graftmap`.

## Writing a chart
This is examples/2024.chart:

    season 2024
    units m

    row A spacing 4
      tree Fuji on M9 planted 2015 regrafted 2023
      empty  # lost to canker
      tree "Pink Lady" on G41 replanted 2022
      gap 6.5
      tree Gala on M9 planted 2015
      tree Fuji on M9 planted 2015  # nobody wrote down why

    row B spacing 5
      tree Cox on MM106 planted 1998
      tree Cox on MM106 planted 2024

| Line | Meaning |
|-|-|
| `season YEAR` | Comes first. |
| `units m` or `units ft` | Comes before the rows, and is the same in every chart. Without it, lengths are in meters. |
| `row NAME spacing LENGTH` | Begins a row. The lines after it walk along the row from its start. |
| that, and then `added YEAR` | A row that was first charted that year. |
| or in its place, `renamed YEAR from OLD` | A row that went by the name OLD until that year. |
| `tree VARIETY on ROOTSTOCK planted YEAR` | A tree. |
| `tree VARIETY on ROOTSTOCK replanted YEAR` | A replacement: a new tree, whose age starts over. |
| either of those, and then `regrafted YEAR` | The same tree, which has borne this variety since that year. |
| `empty` | A spot with no tree. |
| `gap LENGTH` | Extra ground, such as a ditch or a track. |
| `spacing LENGTH` | The spacing from here on, until the next such line or the row's end. |
| `grubbed YEAR` | Every tree from this position on was pulled out that year. |
| that, and then `to LENGTH` | The same, but the stretch stops just short of that position. |
| `at LENGTH` | A check that the row's lines above come to exactly this length, so the next begins there. |

- End a `tree` or `empty` line with a count, such as `x12`, to repeat it. A run of more than 999
  takes another line.
- Put a name with spaces or `#` in straight quotes. Outside them, a name can't begin with “ or ”,
  and `#` begins a comment.
- Case doesn't matter in names, and nor do invisible characters, such as a zero-width space. ‘ and ’
  count as ', so `Cox’s` is the same as `Cox's`. But a control character, or a mark that changes
  the text's direction, is an error.
- In the names of varieties, rootstocks and rows, I, i, İ and ı count as one letter, which is
  ordered as i. So `SARI` is the same as `Sarı`.
- A length has up to three decimals.

## How charts are compared
**Positions.** A row starts at 0. Each tree or empty spot takes one spacing, and each gap takes its
length, so the trees on either side of `gap 6.5` are one spacing plus 6.5 apart. When a tree goes,
write `empty` in its place. A chart is refused if a row gets shorter, or if an old tree turns up
where the previous chart had none, since both mean that trees have been shifted. A row that's given
a closer spacing isn't shorter if it still reaches its last spot, and one that's grubbed to its end
may be shorter.

**Spacings.** A `spacing` line takes no ground and no count, and isn't in the report. It isn't a
note, so later charts have to repeat it. In judging whether a row has got shorter, its spacing is
that of its last tree or empty spot, or its row line's if it has none.

**Checks.** A miscounted run of like trees can shift them in a way that neither of those rules sees.
To catch it, write what the tape measure says, as in `at 20`, and the chart is refused if it doesn't
match. A check may stand anywhere among a row's lines, any number of times, and may be `at 0`. It
takes no ground and no count, and isn't in the report.

**Notes.** Only a note that's dated after the row's previous chart explains a change, so give work
that's done after a season's walk the next year. You can start each chart from a copy of the last,
and keep its old notes or drop them.

**Unresolved spots.** If a tree's variety, rootstock or planting year changes with no such note, its
planting year and age are shown as `?`. To settle it, add the note to the chart line that the report
names, and correct any later charts that were copied from it. A note goes for every tree on its
line, so if the line has a count, first split off the trees that changed. If the change was only a
slip of the pen, correct that instead. Until then it stays flagged, even after the tree has gone.

**New rows.** After the earliest chart, a row that no earlier chart has may be an old one with a
mistyped name. So if any of its trees was planted or replanted no later than the season of the chart
just before, it's refused unless it has an `added` note that's dated after that season, as in
`row C spacing 4 added 2024`. So is a new row with a `grubbed` line.

If a row already goes by the line's name, even one that's left out or retired, an `added` note
that's dated after that row's previous chart is an error. Choose another name, or drop the note if
it's the same row. To reuse the name, rename the old row in the same chart. Anywhere else the note
changes nothing, so it can be copied forward.

**Renaming a row.** When a row gets a new sign, end its line with a note of the name that it had:

    row "North 1" spacing 4 renamed 2024 from A

The old name is written and matched like any other. It's an error if the year is after the chart's
season, or if the line has an `added` note too.

- If the note is dated after the season of the chart just before, this is the row that has gone by
  the old name until now, even if recent charts left it out. Its lines are judged against that row's
  previous chart, and it needs no `added` note. It keeps its trees and its place in the order of
  rows, and every table of the report uses its latest name. It may be renamed again.
- A chart's renames all happen at once, so two rows may swap names. A name that's given up is free,
  in that chart or a later one. A row that takes it with no new `renamed` note is a new row.
- The chart is refused if no row goes by the old name, if two lines rename the same row, or if
  another row keeps the new name, even one that's left out or retired.
- An older note is a copy, and changes nothing. An earlier chart must have it for that same row,
  with the same year and old name. You can keep it, drop it or bring it back.
- A note in the earliest chart changes nothing, and any year up to the season will do.

**Grubbing.** A `grubbed` line's stretch begins at the position that the lines above have reached.
The line takes no ground and no count, and the lines after it chart what's there now. Here the trees
at 4 and 8 were pulled out, and three were planted in their place:

    row A spacing 4
      tree Cox on MM106 planted 1998
      at 4
      grubbed 2023 to 12
      spacing 2.5
      tree Gala on M9 planted 2023 x3
      gap 0.5
      spacing 4
      tree Cox on MM106 planted 1998

A row may have several. It's an error if the year is after the chart's season, if a `to` isn't
beyond the stretch's start, if the line is inside the stretch of one above it, or if a tree in the
stretch was planted or replanted before that year.

- If the line is dated after the row's previous chart, each tree that stood in the stretch becomes a
  former tree, `grubbed in YEAR`, and any unresolved change there stays flagged. The ground starts
  over, even where it was empty: a spot's next tree, whenever it's planted, needs no note, inherits
  nothing, and is a replacement only if its line says `replanted`. Without `to`, the row may get
  shorter.
- An older line is a copy, and changes nothing. An earlier chart must have it in that row, with the
  same year and stretch. You can keep it or drop it, but drop it to grub that ground again.
- In a row's first chart there's nothing to grub, and any year up to the season will do.

**Leaving out or retiring a row.** A row that a later chart leaves out stays as it was. It's listed
under "Rows as they were last charted", unless its own latest chart gives it no tree, empty spot or
gap. So `grubbed 2023` alone retires a row, and later charts can leave it out. Its former trees are
still listed, and a later chart may plant it again.

## Slips that can go unseen
A slip in a chart can look like a real change. The inventory is then wrong, and nothing is flagged.
These are the ones to watch for.

In a row's lines:
- **A miscount among like trees.** If a line is added or deleted, but the row is no shorter and
  every old tree lands where some tree stood, the trees are judged at their new positions. An `at`
  check catches that, though not a note or an `empty` that's only written one line off.
- **A miscount above a `grubbed` line.** It moves the stretch, so the wrong trees are grubbed. Write
  an `at` check just before the line.
- **A spacing that's too wide.** It can skip old trees, which are then recorded as removed.
- **A `regrafted` note with the variety left unchanged.** The history reads `Gala 2015 > Gala 2023`,
  and the tree is still counted as a Gala.

In a `row` line:
- **A misnamed row.** It passes as a second row if it has only new trees and no `grubbed` line, or a
  new `added` note. The trees under its old name are then counted too. That name is listed under
  "Rows as they were last charted", unless it was retired.
- **Another row's name.** The line is taken for that row if its trees fit, and it has no `added`
  note that's dated after that row's previous chart. If that row is retired, this can pass even with
  trees that an earlier chart has.
- **A lost `row` line above new trees.** It joins two rows, since the trees lengthen the row above.
  Their own row is listed as left out, and its old trees are still counted.
- **A `renamed` note that names the wrong row.** It passes if that row's trees fit the lines.
- **An unquoted `#` in a rename's old name.** It cuts the name short, so `from North #2` renames the
  row North, if there is one and its trees fit. Write `from "North #2"`.

In the chart as a whole:
- **A chart that's cut off just after a `grubbed` line.** If that line begins its row, the row is
  retired. Its new planting is missing from the totals, and it isn't listed as left out.
- **A season that's mistyped as a later one.** `season 2042` for 2024 adds 18 years to every age,
  and the plainest sign is the inventory's title.

## What's proved, and what's tested
The proofs are about what's done with the charts once they've been read, and hold for any charts.
`stet prove` checks them, and `stet test --scripts` runs the tests.

These are proved:
- **Replacements and regrafts are never confused.** A new `replanted` note starts a tree with no
  history. Without one, a new `regrafted` note keeps the standing tree's rootstock, planting year
  and earlier grafts. With neither, a change is marked as unresolved, unless the chart is refused.
- **Positions are true.** Each is the sum of the spacings and gaps before it, and a tree's line is
  only compared with the spot at that position. In an accepted chart, each `at` that was read is
  true, and no old tree turns up where the row's previous chart had none.
- **No tree is lost.** Every tree that any chart shows stays on record at its row and position. The
  trees that stand are just those of each row's latest chart.
- **Grubbing ends just the trees in its stretch,** and no new tree inherits from them. A `grubbed`
  line is only taken for a copy if an earlier chart has it.
- **Rows keep their identity.** A rename changes nothing of a row but its name. After the earliest
  chart, each `renamed` note is carried out, is a true copy, or gets the chart refused. Old trees
  never come in under a new name without a note, and a newly added row never takes over another.
- **The totals match the inventory.** Each standing tree has one line, and counts once, under its
  present variety. The list of unresolved changes has as many lines as there were such changes.
- **A refused chart gives no inventory,** and the exit code is 2. Once an inventory is written, the
  code is 1 if any change is unresolved, and otherwise 0.

These are only tested:
- Reading the files and their notation, and telling which names are the same.
- That a sound set of charts is accepted as a whole, and that dropping its `at` checks or its copied
  notes changes nothing.
- Whether a row has got shorter when its spacing changes, apart from the plainest cases.
- The words, lines and columns of errors. Tests draw charts, damage them or make them contradict
  each other, and expect errors at exactly those places.
- The rest of the report, including ages, statuses, graft histories, former trees, the names and
  order of rows, and how the tables are printed. Tests compare it with a model orchard, over
  generated seasons.

It isn't proved that the program never panics. Indexes, arithmetic and a few assumptions in the
report are checked as it runs. Ten seasons of 100,000 trees take about a second and 300 MB.

## Finding your way in the code
NOTES.md has the rules that must always hold, and some finer ones that aren't given here. These
modules in src/ do the main work.

| Module | Its job |
|-|-|
| main | Reads the files, and prints the inventory or the errors. |
| report | Writes the tables. |
| seasons | Follows the orchard through all of the charts. |
| orchard | Applies one chart. |
| row_notes, renames | Judge the notes on that chart's `row` lines, and carry out its renames. |
| row | Updates one row. |
| spot | Keeps one spot's history, and tells a replacement from a regraft. |
| chart, layout | Read one chart, and work out its positions. |
