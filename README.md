# graftmap

Turns plain-text charts of orchard rows, one for each season, into a graft inventory. It tells
replacement trees from regrafted ones, and flags a change that no note explains.

    stet build
    tmp/main examples/2021.chart examples/2024.chart

The charts may be named in any order. To install it, build it with `stet release -o out/graftmap`.

## Writing a chart
This is examples/2024.chart:

    season 2024
    units m

    row A spacing 4
      tree Fuji on M9 planted 2015 regrafted 2023
      empty  # lost to canker
      tree "Pink Lady" on G41 replanted 2022
      gap 6.5
      tree Gala on M9 planted 2015
      tree Fuji on M9 planted 2015  # nobody wrote down why

    row B spacing 5
      tree Cox on MM106 planted 1998
      tree Cox on MM106 planted 2024

| Line | Meaning |
|-|-|
| `season YEAR` | Comes first. |
| `units m` or `units ft` | Comes before the rows, and is the same in every chart. Without it, lengths are in meters. |
| `row NAME spacing LENGTH` | Begins a row. The lines after it walk along the row from its start. |
| `tree VARIETY on ROOTSTOCK planted YEAR` | A tree. |
| `tree VARIETY on ROOTSTOCK replanted YEAR` | A replacement: a new tree, whose age starts over. |
| either of those, and then `regrafted YEAR` | The same tree, which has borne this variety since that year. |
| `empty` | A spot with no tree. |
| `gap LENGTH` | Extra ground, such as a ditch or a track. |

- End a `tree` or `empty` line with a count, such as `x12`, to repeat it. A run of more than 999
  takes another line.
- Put a name with spaces or `#` in quotes. Case doesn't matter in names. `#` begins a comment.
- A length has up to three decimals.

**Positions.** A row starts at 0. Each tree or empty spot takes one spacing, and each gap takes its
length, so the trees on either side of `gap 6.5` are one spacing plus 6.5 apart. When a tree goes,
write `empty` in its place. A chart is refused if a row gets shorter, or if an old tree turns up
where the previous chart had none, since both mean that trees have been shifted.

**Notes.** Only a note that's dated after the row's previous chart explains a change, so give work
that's done after a season's walk the next year. You can start each chart from a copy of the last,
and keep its old notes or drop them.

**Unresolved spots.** If a tree's variety, rootstock or planting year changes with no such note, its
planting year and age are shown as `?`. To settle it, add the note to the chart line that the report
names, and correct any later charts that were copied from it.

## The inventory
The command above prints:

    Inventory for 2024
    Row  Position  Variety         Rootstock  Planted  Age  Status       Graft history
    A         0 m  Fuji            M9         2015       9  regrafted    Gala 2015 > Fuji 2023
    A         4 m  (empty)
    A         8 m  Pink Lady       G41        2022       2  replacement  Pink Lady 2022
    A        12 m  (gap of 6.5 m)
    A      18.5 m  Gala            M9         2015       9  original     Gala 2015
    A      22.5 m  Fuji            M9         ?          ?  UNRESOLVED   ? > Fuji by 2024
    B         0 m  Cox             MM106      1998      26  original     Cox 1998
    B         5 m  Cox             MM106      2024       0  original     Cox 2024

    Former trees
    Row  Position  Rootstock  Planted  Fate                Graft history
    A         4 m  M9         2015     removed by 2024     Gala 2015
    A         8 m  M9         2015     replaced by 2024    Gala 2015
    A      22.5 m  M9         2015     unresolved in 2024  Gala 2015

    Totals by variety
    Variety        Trees  Of them unresolved
    Cox                2                   0
    Fuji               2                   1
    Gala               1                   0
    Pink Lady          1                   0
    All varieties      6                   1

    Unresolved: note 'regrafted YEAR' or 'replanted YEAR' on each of these chart lines
    Row  Position  Was               Became            Chart line
    A      22.5 m  Gala on M9, 2015  Fuji on M9, 2015  examples/2024.chart:10:3

| Exit code | Meaning |
|-|-|
| 0 | The inventory is complete. |
| 1 | The inventory was printed, and has unresolved spots. |
| 2 | There's no inventory. A mistake in a chart is reported as `FILE:LINE:COLUMN: what's wrong`. |
| 3 | The output couldn't be written. |

## What's proved, and what's tested
Proved, for every line that's applied to a spot:
- A new `replanted` note makes a new tree, with the line's rootstock and year and no earlier grafts.
- Without that, a new `regrafted` note keeps the standing tree's rootstock, planting year and earlier
  grafts, or else the line is refused.
- With no new note, a change of variety, rootstock or planting year marks the tree as unresolved.
  Only a line with an old note can be refused instead.
- No tree drops out of the spot's history, or has its rootstock or planting year rewritten.

Also proved:
- Within one chart, each position is the sum of the spacings and gaps before it, whether those spots
  have trees or are empty, and no two spots share a position.
- The totals count each tree that they're given once, under its present variety.

Only tested: reading the notation, the lines and columns of errors, comparing names, matching spots
between charts, refusing charts that shift trees, gathering the standing trees for the totals, and
the printed report. The report is compared with a model orchard over generated seasons. Ten seasons
of 100,000 trees take about a second and 300 MB.
