# Reviews

## 2027-01-06, after the `renamed` note
I found no wrong inventory from correct charts, no lost tree and no panic. There are two small bugs,
and both are in how a chart is refused.

**What I tried**
- 42,000 generated sets of charts, against a separate model of the rules. They mixed renames, swaps,
  reused names, grubbing, spacings, left-out rows and old notes. About half were accepted. The exit
  codes and the tables agreed every time, though unresolved lines were only counted.
- 8,000 damaged charts, odd lengths, and names that look alike or have invisible characters.
- A chart that's cut short, given twice, joined to another, linked, piped, in UTF-16 or with other
  line endings. Also odd file names, the report as a chart, and a full or closed output.
- 200 seasons of regrafts, 100 seasons of renames, a name of 3 MB, and 200,000 errors. The slowest
  was two charts of a million trees, at 2.2 s and 1.2 GB.

### Bugs
**1. A refused rename gets a correct line blamed, with advice that would make it wrong.** With these
two charts:

    season 2021
    row A spacing 4
    tree Gala on M9 planted 2015 x3
    row B spacing 4
    tree Fuji on M9 planted 2015

    season 2024
    row B spacing 4 renamed 2024 from A
    tree Gala on M9 planted 2015 x3
    row A spacing 4
    tree Cox on M9 planted 2023

- Right answer: one error, at line 2, since another row keeps the name B. Line 4 is a new row under
  the name that line 2 gives up, and NOTES.md says "A line isn't blamed for taking a name that
  another line fails to give up". If the old B is renamed too, line 4 is accepted as it stands.
- What it did: it gave that error, and also `4:1: row A is 4 m long here, but was 12 m in 2021.
  Write 'empty' where a tree was removed…`. Following both pieces of advice gives exit code 0, and
  two empty spots in the new row A that don't exist.

**2. A name with an invisible direction mark is refused.** Chart `tree Gala on M9 planted 2015`, and
in the next season the same line with U+200E after `Gala`, as pasted text can have.

- Right answer: the same tree, since README.md says that invisible characters don't matter in names,
  and neither it nor NOTES.md makes an exception.
- What it did: exit code 2, with `3:10: unexpected control character U+200E`. It's the same for
  U+202A and U+2066, in quotes too. A comment in the tests expects this, so it may be README.md
  that's wrong.

### For the owner to decide
Each of these slips in a chart gave a wrong inventory, with exit code 0 and no flag. They all follow
the rules as they're written. README.md already warned of the last four.

1. **A `renamed` note that's dated too early is ignored, even if no earlier chart has it.** Rows A
   and B each have two Galas in 2021 and 2023. The 2024 chart swaps them, with `renamed 2023`, and
   regrafts a tree. The swap is ignored, so the regraft goes into the other row's history. Unlike
   trees are flagged, but the report then asks for `regrafted` or `replanted`. The ticket asks for
   this, though an old `regrafted` or `grubbed` note that no earlier chart has is an error.
2. **A mistyped spacing removes trees.** Three Galas at `spacing 4`, and then one at `spacing 40`:
   the other two are "removed", with no `empty` line. So are two of four trees, when `spacing 4` and
   `x4` become `spacing 8` and `x2`, and there even `at 16` passes.
3. **A row that's misnamed as a retired one needs no `added` note.** A is retired in 2020, and B has
   two trees of 2021 in the 2022 chart. The 2024 chart calls that row A, and the totals have four
   trees. The only sign is B under "Rows as they were last charted".
4. **A `renamed` note that names the wrong row.** With like rows A and B, `from B` in place of
   `from A` records A's lost tree as B's, and lists A as left out.
5. **A misnamed row of new trees.** A's two trees are replanted, and the row is typed as AA. The
   totals count both the old trees and the new.
6. **A miscount above `grubbed`.** With `x2` in place of `x3`, a standing tree is recorded as
   grubbed.
7. **A miscount among like trees.** A regraft or an `empty` that's written one line off is recorded
   at the wrong position, and an `at` check at the row's end can't see it.

## 2027-01-06, a second look
No code has changed since the review above, so its two bugs are still open. I found two more, both
small, and no lost tree or panic.

**What I tried**
- 6,000 generated orchards, charted truly but with some notes forgotten. I checked every cell of
  every unresolved line, including its file, line and column, and then added the 12,016 missing
  notes one at a time. Each settled just its own line, and the last gave exit code 0.
- The same charts through `stet release`'s build, and the half with no renames through the program
  as it was before that ticket. The output was the same, byte for byte.
- Several mistakes on one line or in one chart, capitals in other alphabets, names that look like
  keywords or the report's own words, and lengths at the limit of what can be measured.
- A slow pipe, a folder, a missing file, a path of 1,200 characters, and a closed or full stderr.
- Other large shapes: 200,000 rows, varieties, gaps or checks, 9,000 seasons, 500 partial charts,
  490,000 unresolved changes, and a row that's grubbed and shifted 60 times. None took over 2.2 s.

### Bugs
**1. A variety in Turkish capitals gets a second total.**

    season 2024
    row A spacing 4
    tree "Amasya Misketi" on M9 planted 2015
    tree "AMASYA MİSKETİ" on M9 planted 2015

- Right answer: one variety with 2 trees. The names differ only in case, and README.md says "Case
  doesn't matter in names", with no exception there or in NOTES.md.
- What it did: two totals of 1, with exit code 0. `Sarı` and `SARI` are split too. From one season
  to the next, such a tree is flagged as unresolved. `row "SIRA 1"` after `row "Sıra 1"` is a second
  row, so if its trees were replanted, the old and the new are both counted. The owner may prefer to
  make the exception in README.md.

**2. The second line to rename a row isn't blamed for it, if the first is refused.** The signs move
along, A to B and B to C, but line 4 was copied from line 2 and still says `from A`:

    season 2021
    row A spacing 4
    tree Gala on M9 planted 2015 x2
    row B spacing 4
    tree Gala on M9 planted 2015

    season 2024
    row B spacing 4 renamed 2024 from A
    tree Gala on M9 planted 2015 x2
    row C spacing 4 renamed 2024 from A
    tree Gala on M9 planted 2015

- Right answer: line 4's error says that A is renamed twice. NOTES.md says "If two lines of a chart
  rename the same row, the second is blamed", and puts that ahead of any other error in the row.
  With `from B` on line 4, the chart is accepted.
- What it did: `2:1: row A can't be renamed B: another row goes by B…`, and `4:1: row C is 4 m long
  here, but was 8 m in 2021. Write 'empty' where a tree was removed…`, though no tree was removed.
  If the two rows are alike, line 4 gets no error at all. Neither message names the slip.

### For the owner to decide
These slips also gave a wrong inventory, with exit code 0. They follow the rules as they're written,
and aren't among the seven above.

1. **A row that says `added` can take over a row that's left out.** A has three Galas in 2021. The
   2024 chart leaves it out, and gives its name to a new row: `row A spacing 4 added 2024`, with
   three trees `replanted 2023`. The Galas are recorded as replaced, or as removed if the new trees
   are at other positions, and A isn't listed as left out. A rename to that name would be refused.
2. **A `regrafted` note needn't change the variety.** Add `regrafted 2023` to a copied Gala line and
   forget to write Fuji: the history is `Gala 2015 > Gala 2023`, and the tree is counted as a Gala.
3. **A lost `row` line joins two rows.** If B's trees were all replanted, and its `row` line is
   deleted, they lengthen row A. B's old trees are still counted, and B is listed as left out.
4. **An unquoted `#` cuts the old name short.** `renamed 2024 from North #2` renames the row North,
   if there is one and its trees fit. Anywhere else, a name that's cut like this is an error.
5. **A chart that's cut off just after `grubbed 2023` retires the row.** Its new planting is missing
   from the totals, and the row isn't listed as left out.
6. **A season in the future is accepted.** `season 2042` for 2024 adds 18 years to every age. The
   only sign is the report's title.
