# Soil management zone delineator

Reads a field from its soil survey, or makes a synthetic one from a seed. It groups the cells into
fertility classes by their nitrogen, phosphorus and potassium, and merges undersized zones until a
spreader can follow every one. It prints a zone map, each zone's area and mean nutrients, and a log
of every merge with its reason, or else exports the cells as CSV. Single cells can be moved to
another zone by hand.

## Running it
Build it with `stet build`, and then:

```
$ tmp/main --seed 3 --width 24 --height 10 --classes 4 --min-area 20 --nitrogen 10:60:12
Field: 24 x 10, 240 cells
Fertility classes: 4 (class 1 is the poorest)
Minimum zone area: 20 cells
Zones: 9 before merging, 5 after

Zone map
A A A A A A A A|B B B|C C C C C C C|E E E E E E
A A A A A A A A|B B B B|C C C C C C|E E E E E E
A A A A A A A|B B B B B B B|C C C C C|E E E E E
B B B|A A A|B B B B B B B B|D|C C C|E E E E E E
B B B B B B B B B B B B B B|D D D|E E E E E E E
B B B B B B B B B B B B B B|D D|E E E E E E E E
B B B B B B B B B B B B B|D D D|E E E E E E E E
D|B B B B B B B B B|D D D D D|E E E E E E E E E
D D D D|B B B B B|D D D D D D|E E E E E E E E E
D D D D D D D D D D D D D D D|E E E E E E E E E

Zones (area in cells, mean nutrients in mg/kg)
Map  Zone  Area  Class  Nitrogen  Phosphorus  Potassium
A       1    26      1     23.56       28.39     151.27
B       2    80      2     44.80       27.08     132.24
C       3    21      1     24.63       33.51     188.69
D       7    40      3     44.20       35.68     191.58
E       8    73      4     30.61       39.91     239.88

Merges
1. Zone 6 (1 cell, under 20) into zone 2 (now 80 cells): longest border, 2 edges (tied with zone 3; lowest number wins)
2. Zone 9 (2 cells, under 20) into zone 7 (now 40 cells): only neighbor, 3 edges
3. Zone 5 (11 cells, under 20) into zone 8 (now 61 cells): longest border, 6 edges (next is zone 4 with 5)
4. Zone 4 (12 cells, under 20) into zone 8 (now 73 cells): longest border, 7 edges (next is zone 3 with 4)
```

The map shows each zone by its letter in the table, with a `|` where a row crosses into another zone.

| Option | Default | Meaning |
|-|-|-|
| `--survey` | | A CSV file to read the field from, in place of the next six options |
| `--seed` | 1 | Which field to make |
| `--width`, `--height` | 36, 18 | The field's size in cells |
| `--nitrogen` | 5:45:20 | A layer, as `LOW:HIGH` or `LOW:HIGH:PATCH` |
| `--phosphorus` | 8:60:20 | The same |
| `--potassium` | 80:300:20 | The same |
| `--classes` | 4 | The number of fertility classes |
| `--min-area` | 25 | The minimum zone area in cells |
| `--move` | | Put a cell in a zone, as `COLUMN,ROW:ZONE`. It may be given several times |
| `--csv` | | Print the export in place of the report |

A layer's levels stay between LOW and HIGH, in mg/kg from 0 to 1,000,000. PATCH is about how many
cells apart its peaks are, and is 20 if it's left out.

It exits with 2 for a bad option or a refused survey or move, 1 if the output couldn't be written
(101 if `--help` couldn't), and 102 if it's refused the memory that the field needs. A million cells
in four classes take 2 to 14 seconds and 80 to 500 MB, depending on how speckled they are. More
classes take more of both. The largest survey, of four million cells, can take a minute and over 1 GB.

## Surveys
```
$ cat field.csv
column,row,nitrogen,phosphorus,potassium
1,1,10,12,
2,1,,,
3,1,,,
4,1,40,52,
1,2,,,
3,2,,,
4,2,,48,
$ tmp/main --survey field.csv --classes 2 --min-area 3
Field: 4 x 2, 7 cells
Measured cells: nitrogen 2, phosphorus 3, potassium 0
Fertility classes: 2 (class 1 is the poorest)
Minimum zone area: 3 cells
Zones: 2 before merging, 2 after

Zone map
A A|B B
A . B B

Zones (area in cells, mean nutrients in mg/kg)
Map  Zone  Area  Class  Nitrogen  Phosphorus  Potassium
A       1     3      1     12.91       18.16          -
B       2     4      2     35.68       47.52          -

Merges
None.
$ tmp/main --survey field.csv --classes 2 --min-area 3 --csv
column,row,zone,class,nitrogen,phosphorus,potassium
1,1,1,1,10.00,12.00,
2,1,1,1,16.00,23.86,
3,1,2,2,34.00,45.14,
4,1,2,2,40.00,52.00,
1,2,1,1,12.73,18.61,
3,2,2,2,31.43,44.94,
4,2,2,2,37.27,48.00,
```

**The file** is CSV as a spreadsheet saves it, with any quotes, CR LF or byte order mark. The header
names those five columns once each, in any order and letter case. Other columns, lines with no
values, and spaces around a name or value are ignored. Each line is one cell. Its column and row are
whole numbers from 1 to 2000, counted from the top left, and a level is from 0 to 1000000, or blank.
Cells that aren't listed are outside the field, and the map shows them as dots.

**A blank** is filled from the four nearest cells where that nutrient was measured, plus any others
as near as the fourth, or from all if there are fewer. It gets their mean, weighted by 1 / distance
squared, in a straight line even across outside cells. A nutrient that's blank throughout plays no
part in the classes. Its means show as `-`, and it stays blank in the export.

**A field in several pieces** is classed as a whole. It's refused if any piece is under the minimum
area, and the message gives each such piece's area and first cell.

**Also refused** are a file that can't be read, a bad header, a survey with no measured level, and
`--survey` given more than once or beside `--seed`, `--width`, `--height` or a layer. So is the first
line that's malformed, has too many or too few values, has a bad value or repeats a cell.

**The export** works for synthetic fields too. It has a line for each cell in reading order, with
its zone's number and class as in the table, and its own levels.

## Classes
Cells with the same mix get the same class, so a field never gets more classes than it has different
mixes, whether its levels were typed or filled in. Filling a blank rounds it slightly, so two levels
count as the same if they differ by no more than one part in 10^13 (plus 1e-300 mg/kg). That's
0.0000001 mg/kg at the highest level that's allowed.

Classes are ranked by the sum of their mean levels, with each nutrient rescaled to its range across
the field, and class 1 is the poorest. Those whose sums tie are ranked by their mean nitrogen, and
then by phosphorus, lowest first. Means have the same tolerance as levels. Two sums tie if they differ
by no more than the tolerance of each nutrient's highest level, rescaled and added up.

## Warnings
A warning is one line on standard error, after the report or the export. It never changes them or
the exit code. Those on lines come first, in the file's order, and then nitrogen, phosphorus and
potassium. A refused run and a synthetic field give none.

**A cell or header that's written over several lines** gets one. A quoted note may run on like that,
but so does a lone `"` that's typed as a ditto mark. Any cells that it swallows are left out of the
field.

```
soil-zones: warning: a quote joined lines 3 to 4, so they were read as one
```

**A wild reading,** such as one with a slipped decimal point, can flatten the map. The program can't
tell a slip from a real hot spot, so it keeps the reading. It warns once for each nutrient whose
highest measured level is more than four times the median of its measured levels. With an even
count, the median is the higher of the middle two. If several cells have that level, the first in
reading order is named. Smaller slips and low readings aren't noticed.

```
soil-zones: warning: nitrogen of 120 at column 2, row 2 is more than four times the median of 17
```

## Moving cells by hand
`--move COLUMN,ROW:ZONE` puts that cell in that zone, in a surveyed or a synthetic field. Column and
row count from 1 at the top left, and ZONE is the number in the table's Zone column. The moves are
made after the last merge, in the order given, and zones keep their numbers and letters.

The map, the table and the export show the zones after the moves, with their areas, classes and
means worked out again. The lines above the map and the merges stay as they were. With
`--move 1,8:2 --move 1,1:1`, the first example's report ends with:

```
Moves
1. Cell at column 1, row 8 from zone 7 into zone 2
2. Cell at column 1, row 1 stays in zone 1
```

**A move is refused** if it's malformed, its cell isn't in the field or its zone isn't in the table.
Zones also have to stay in one piece and large enough after every move. So one is refused if its cell
shares no edge with the new zone, or if it would split the old zone or leave it under the minimum
area. To move a strip, start from the end that touches its new zone.

## What's proved
For any field, any classes and any minimum area:
- Every cell belongs to exactly one zone, and every zone is connected through shared cell edges.
  That holds before the first merge, and after each merge or move. A place outside the field isn't a
  cell, so it's in no zone, area, border or mean.
- The first zones are exactly the patches of each class, numbered in reading order.
- Making and merging the zones always ends without a crash, given the memory. Every zone then
  reaches the minimum area, or is the whole of a smaller piece of the field.
- A field in several pieces is refused if one of them is under the minimum area. That's checked on
  every run. Zoning refuses no other field, so it never refuses a synthetic one.
- Only an undersized zone is merged away: the smallest that has a neighbor, or the lowest-numbered
  of those. It goes into the neighbor with which it shares the longest border at that moment, and
  ties go to the lowest zone number.
- A zone that was large enough to begin with never loses a cell in a merge.
- The zones' areas always add up to the field's, so merging and moving never change the total.
- Nothing changes the zones but the logged merges and then the moves, in order.
- Each logged merge has the areas and borders of that moment. Its reason is true: there was only one
  neighbor, or it names the real runner-up, or it names just the zones that tied.
- Each final zone is listed once, with its area, its commonest class and its means. A mean is the
  sum of that nutrient's levels in the zone's own cells, divided by its area.

For any moves that have been read:
- A cell that no move names stays in the zone that merging gave it.
- A move never changes a cell's own levels or class, or the log of merges. The class in the table
  and the export is the zone's, so that one can change.
- Unless one is refused, every move is made and logged in order, with the zone that its cell left.
- No move leaves a zone under the minimum area, and the table keeps the same zones.
- A move is refused if its cell isn't in the field, its zone isn't in the table, or it would leave
  a zone in pieces or shrink one to under the minimum. Any other move is made.

For any cells that have been read from a survey:
- The field has just those cells, and their order doesn't change it.
- A measured level is never changed, and the counts of measured cells are right.
- A blank is the weighted mean of just its nearest measured cells, as described above. It's never
  outside their range, even by rounding.
- A nutrient is found to have a wild reading just if one of its levels is more than four times their
  median. The one that's picked is its highest measured level, in the first cell that has it.
  Gathering the levels for the median, and turning that reading into a warning, are only tested.

Of the command:
- The report or the export is made from the options and the survey that were read and nothing else,
  so the same ones give the same output.
- It's written once, unless the options, the survey or a move is refused or the program crashes. If
  that write fails, the exit code is 1.
- A refused survey or move exits with 2, and prints nothing on standard output. That a good survey
  is never refused is only tested.
- Warnings only come after the output, so a refused run has none. If the output was written, the
  exit code is 0, with or without warnings.

These proofs start from the cells that were read, and stop at the values that the output is written
from. They don't cover its text, where every level and mean is rounded to two decimals, even a
measured one. Nor do they cover whether the classes are good ones, or how much a mean or a filled
blank loses to rounding.

## What's only tested
- The report's text: that the overview, the map, the table and the log's sentences show those
  values. Drawn reports are read back and compared with a plain model of the rules.
- The text of the export, of the list of moves and of a refusal, including which reason a refused
  move is given. That zones keep their letters.
- Reading a survey's CSV: which lines are refused, by what number, and that their order doesn't
  change the cells that are read.
- The warnings' text and order, which lines a quote joined, and that a synthetic field has none.
- That a blank nutrient plays no part in the classes.
- Speed. Surveys of one to four million cells go through the built program, with a time limit, and so
  do 5,000 moves in a million cells.
- The layers.
- The grouping into classes and its limit of 100 rounds, which are compared with a plain k-means.
- That cells of one mix share a class, that there are no more classes than mixes, and how classes are
  ranked. Drawn fields are compared with exact fractions.
- That a saved seed still gives its field after the program has been changed. The tests run the
  examples above, a few other seeds and a field of a million cells against their saved output.
- Reading the options and the moves, the defaults, refusing a second `--survey`, and exit codes 2 and
  102.
- That reading a survey, filling its blanks, the warnings, the layers, the classes, the moves, the
  summaries and the output's text never crash. Their indexes and whole-number sums are proved or else
  checked as the program runs, where a slip exits with 101.
