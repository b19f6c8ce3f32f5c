# Reviews

## 2027-01-07, after `--move` (5d4a463)
One small bug was found, in the classes. None was found in merging, moving or reading a survey.

### What was tried
- 6,000 random surveys, with holes, pieces, blanks, ties and 54,000 moves, against a separate model
  in exact fractions, which took each cell's class from the program. The fills, map, table, merges,
  moves, export and refusals all agreed, whatever the order of the lines.
- Quotes, line breaks and lookalike cells in ignored columns. Files with CR endings, semicolons or
  UTF-16, and one that's doubled, cut short, linked or a slow pipe. The export piped back in as a
  survey. The ends of each option's range, odd moves, and a full disk.
- Size. A million cells took 3 to 10 seconds, with the samples on a line, a ring, a lattice, half of
  the field or all of it. Four million took up to 43 seconds and 1.3 GB, and 50,000 moves that leave
  a cell where it is took under a second.

### Bugs
**1. Blanks that have the same level can get different classes, and so different zones.** This is
minor: it was only seen where the field has fewer different mixes than `--classes`.

```
column,row,nitrogen,phosphorus,potassium
1,1,10,,
2,1,,,
3,1,13,,
1,2,,,
2,2,,,
3,2,,,
1,3,13,,
2,3,,,
3,3,10,,
```

- Input: that survey, with `--min-area 1`.
- Right answer: each blank is exactly 11.5, so the field has three mixes. NOTES.md says that a field
  with too few different mixes gets fewer classes. So it has 3 classes and 5 zones, with the five
  blanks in one. The program prints just that if 11.5 is typed into the blanks.
- What it did: it printed `Fertility classes: 4` and 7 zones. Zones 2 and 4 are class 2 and zone 5 is
  class 3, though all three show 11.50. Of 66 pairs of levels in place of 10 and 13, 62 went wrong.
- It shows with the default options too. Take 21 x 21 cells, with nitrogen measured where column and
  row are both odd, alternating between 10 and 13 like a checkerboard. That gave 4 classes and two
  zones, where typing in the 11.5s gives 3 classes and one zone.

### For the owner to decide
These follow the rules as they're written, but could hurt a user.
1. **Should a few wild readings be able to flatten the map?** Take 40 x 20 cells, where column x has
   the levels 10 + x/2, 20 + x/2 and 100 + 4x. That gives four zones. With a slipped decimal point in
   one cell (nitrogen 125 at column 5, row 5), it gives three. Add phosphorus 275 at 15,10 and
   potassium 2000 at 25,15, and the whole field is one zone. Each wild cell takes a class to itself
   and is merged away. The report still says 4 classes, and gives no warning.
2. **Should a last line with no line ending get a warning?** A survey that was cut short inside its
   last value was accepted, with a potassium of 178.09 read as 17.
3. **Should a quoted note that runs over several lines get one?** In a survey that's typed by hand,
   a lone `"` as a ditto mark in a notes column, on two lines in a row, reads as one note. The second
   line's cell becomes a dot on the map, and its levels are lost. A spreadsheet would escape the mark.
4. **Does the last digit of a mean matter?** One that ends in half a hundredth can go either way. A
   zone of 13.0, 10.0, 11.8 and 12.9 shows 11.92, but 11.93 once a cell is moved out and back. A zone
   whose 25 cells are all 10.005 shows 10.00, while the export has 10.01 for each.
5. **The three questions on moves** at the top of NOTES.md are still open. The program does as they say.

These gaps were settled earlier, and are still there:
- A nutrient that hardly varies counts in full. Potassium of 150.0 or 150.1 at random, in place of
  150.0 throughout, turned four clean bands of nitrogen into 15 zones.
- The classes stop after 100 rounds. `--seed 2 --width 300 --height 300` has 660 zones, and would
  have 681 if they ran on.
- Ties can feed one zone most of a speckled field: 8,276 of 100 x 100 cells, with 20 classes and
  every PATCH at 1. And a zone can have a strip that's one cell wide.

## 2027-01-07, a second look at the same code (1331a9a)
No new bug was found. Bug 1 above is still there, and its example still gives 4 classes and 7 zones.

### What was tried
- **The classes,** which the last review took from the program. 2,584 random surveys went against a
  separate k-means in exact fractions. All had the right number of classes. 44 were classed
  differently, and each of those had an exact tie, for which there's no rule.
- **Known answers.** 1,500 noisy fields with 2 to 6 planted bands, of unequal widths, all came back
  with just those bands.
- **How far bug 1 reaches.** In 16,000 surveys with symmetric or evenly spaced samples, it showed
  785 times, and only where the field had fewer different mixes than `--classes`.
- **The layers.** At eight PATCH sizes from 1 to 50, they stayed in range and varied independently.
  No two of 300 seeds gave the same field. The classes were ranked rightly for 1,000 seeds.
- **Damaged CSV.** 40,000 small files, most with a character or two added, lost or changed, went
  against a separate reader. They agreed on the cells, the levels and which record was refused.
  Values of many megabytes and a million empty lines did no harm.
- **Large maps with real moves.** The map, table and export agreed at 52, 53, 2,704 and 2,705 zones,
  where the labels get longer, and after 20,000 moves among 7,335 zones.
- **Time,** for a million cells: 21 seconds with 100 classes, and 9 with 20,000 moves out of one huge
  zone. One long strip, a million zones, and samples only in a corner or on a diagonal took 5 or less.
- Repeated, misspelled and oddly written options, and odd file names.

### For the owner to decide
These are besides the last review's. None breaks a written rule, but each could hurt a user.
1. **Should a zone be shown as class 1, "the poorest", when it's the richest?** With `--seed 531`,
   zone 7 is class 1, with means of 34.76, 44.07 and 179.95. Zone 5 is class 2, with less of all three:
   23.16, 43.23 and 147.59. By the sum that ranks the classes, zone 7 is the richest of the eight.
   Someone who sets rates by the export's class would treat it as the poorest. Such a pair of zones
   came up in 2 of 1,000 seeds, with the default options.
2. **Should a user be told that one small correction can redraw the map, and that saved moves may
   then mean something else?** List all of 20 x 10 cells, blank but for these:

   ```
   column,row,nitrogen,phosphorus,potassium
   3,2,41,25,231
   18,2,32,52,110
   10,5,42,8,264
   3,9,37,34,105
   18,9,22,12,280
   ```

   Change the 42 to 43, and 113 of the 200 cells get another class in the export. Zone 4 was at the
   top right, and is now at the bottom right. `--move 15,5:4` is accepted both times, so the cell
   joins a zone with potassium of 149 in one run, and 250 in the other. In 22 of 300 random surveys
   with 12 samples, adding 1 to one reading changed the class of over a quarter of the field.
3. **Should a second `--survey` be refused?** `--survey north.csv --survey south.csv` zones just
   south.csv, with no warning, though `--move` adds up when it's repeated.
4. **Should ties among the classes have a rule?** Take 20 x 1 cells, with nitrogen 10 and phosphorus
   40 at the left end, 30 and 20 at the right, and all else blank. Every class then has the same sum.
   With `--min-area 1` they're numbered 3, 4, 1, 2 along the even slope, as if there were a sharp drop
   in the middle. And dividing every level by 10 changed the zones or classes in 9 of 1,500 sparse
   surveys.
5. **README.md's 500 MB for a million cells isn't a ceiling.** A 1000 x 1000 checkerboard with
   `--min-area 1`, which keeps a million zones, took 791 MB.
