# Soil management zone delineator

This program turns a field's soil survey into management zones for variable-rate fertilizer. It groups
the field's cells into fertility classes by their nitrogen, phosphorus and potassium. Then it merges
each undersized zone into a neighbor, until every zone is in one piece and large enough for a spreader
to follow. It prints a map, each zone's area and mean nutrients, and the reason for every merge.

## Zoning a survey
Run these commands in the project's folder. They build the program, write a small survey, and zone it
with two classes and at least three cells to a zone.

```sh
stet build
cat > tmp/field.csv <<END
column,row,nitrogen,phosphorus,potassium
1,1,12,18,110
2,1,,,
3,1,31,40,220
4,1,36,44,250
1,2,10,16,100
2,2,14,20,
4,2,,,
1,3,33,41,230
2,3,13,,120
3,3,30,38,210
4,3,35,45,240
END
tmp/main --survey tmp/field.csv --classes 2 --min-area 3
```
```
Field: 4 x 3, 11 cells
Measured cells: nitrogen 9, phosphorus 8, potassium 8
Fertility classes: 2 (class 1 is the poorest)
Minimum zone area: 3 cells
Zones: 3 before merging, 2 after

Zone map
A A|B B
A A . B
A A|B B

Zones (area in cells, mean nutrients in mg/kg)
Map  Zone  Area  Class  Nitrogen  Phosphorus  Potassium
A       1     6      1     16.62       25.02     144.79
B       2     5      2     33.17       41.93     231.00

Merges
1. Zone 3 (1 cell, under 3) into zone 1 (now 6 cells): only neighbor, 2 edges
```

The map shows each zone by its letter in the table, with a `|` where a row crosses into another zone.
The dot is a place that the survey doesn't list, such as a pond. The rich cell at the bottom left was
too small to be a zone, so it was merged into zone 1.

Add `--csv` to export the cells for mapping software. The export has a line for each cell in reading
order, with its zone's number and class as in the table, and its own measured or filled levels.

```sh
tmp/main --survey tmp/field.csv --classes 2 --min-area 3 --csv
```
```
column,row,zone,class,nitrogen,phosphorus,potassium
1,1,1,1,12.00,18.00,110.00
2,1,1,1,17.71,24.57,157.50
3,1,2,2,31.00,40.00,220.00
4,1,2,2,36.00,44.00,250.00
1,2,1,1,10.00,16.00,100.00
2,2,1,1,14.00,20.00,151.25
4,2,2,2,33.83,42.67,235.00
1,3,1,1,33.00,41.00,230.00
2,3,1,1,13.00,30.57,120.00
3,3,2,2,30.00,38.00,210.00
4,3,2,2,35.00,45.00,240.00
```

## Limits to know before you spread
- **A zone's class isn't a fertilizer rate, so go by its means.** The class is just the commonest among
  the zone's cells, or the poorest of those that tie. With `--seed 531`, the richest zone is class 1.
- **One corrected reading can redraw and renumber the zones.** Check any moves that you've saved
  afterward, since they may still be accepted and mean something else.
- **A file that's cut short inside its last value isn't noticed.** A last level of 178.09 could be read
  as 17.
- **Rounding decides some close calls.** A mean that ends in half a hundredth can round either way.
  Rounding also decides an exact tie between different mixes when the cells are grouped by k-means.
- **Large fields need time and memory.** A million cells in four classes usually take 2 to 14 seconds
  and 80 to 500 MB, but that isn't a ceiling: a million zones took 791 MB. More classes take more of
  both. The largest survey, of four million cells, can take a minute and over 1 GB.

## Writing a survey
**The file** is CSV as a spreadsheet saves it, with any quotes, CR LF or byte order mark. The header
names `column`, `row`, `nitrogen`, `phosphorus` and `potassium` once each, in any order and letter
case. Other columns, lines with no values, and spaces around a name or value are ignored. Each line is
one cell. Its column and row are whole numbers from 1 to 2000, counted from the top left, and a level
is from 0 to 1000000 mg/kg, or blank. Cells that aren't listed are outside the field, and the map shows
them as dots.

**A blank** is filled from the four nearest cells where that nutrient was measured, plus any others
as near as the fourth, or from all if there are fewer. It gets their mean, weighted by 1 / distance
squared, in a straight line even across outside cells. A nutrient that's blank throughout plays no
part in the classes. Its means show as `-`, and it stays blank in the export.

**A field in several pieces** is classed as a whole. It's refused if any piece is under the minimum
area, and the message gives each such piece's area and first cell.

**Also refused** are a file that can't be read, a bad header, a survey with no measured level, and
`--survey` given more than once or beside `--seed`, `--width`, `--height` or a layer. So is the first
line that's malformed, has too many or too few values, has a bad value or repeats a cell.

## Warnings
A warning is one line on standard error, after the report or the export. It never changes them or
the exit code. Those on lines come first, in the file's order, and then nitrogen, phosphorus and
potassium. A refused run and a synthetic field give none.

**A cell or header that's written over several lines** gets one. A quoted note may run on like that,
but so does a lone `"` that's typed as a ditto mark. Any cells that it swallows are left out of the
field.

```
soil-zones: warning: a quote joined lines 3 to 4, so they were read as one
```

**A wild reading,** such as one with a slipped decimal point, can flatten the map. The program can't
tell a slip from a real hot spot, so it keeps the reading. It warns once for each nutrient whose
highest measured level is more than four times the median of its measured levels. With an even
count, the median is the higher of the middle two. If several cells have that level, the first in
reading order is named. Smaller slips and low readings aren't noticed.

```
soil-zones: warning: nitrogen of 120 at column 2, row 2 is more than four times the median of 17
```

## Moving cells by hand
`--move COLUMN,ROW:ZONE` puts that cell in that zone. Column and row count from 1 at the top left, and
ZONE is the number in the table's Zone column. The moves are made after the last merge, in the order
given, and zones keep their numbers and letters.

The map, the table and the export show the zones after the moves, with their areas, classes and
means worked out again. The lines above the map and the merges stay as they were. With
`--move 2,1:2 --move 1,1:1`, the first example's report ends with:

```
Moves
1. Cell at column 2, row 1 from zone 1 into zone 2
2. Cell at column 1, row 1 stays in zone 1
```

**A move is refused** if it's malformed, its cell isn't in the field or its zone isn't in the table.
Zones also have to stay in one piece and large enough after every move. So one is refused if its cell
shares no edge with the new zone, or if it would split the old zone or leave it under the minimum
area. To move a strip, start from the end that touches its new zone.

## Trying a synthetic field
Without `--survey`, the program makes a field from a seed, so you can try it before you trust it with
your own data. Moves and the export work there too.

```sh
tmp/main --seed 3 --width 24 --height 10 --classes 4 --min-area 20 --nitrogen 10:60:12
```
```
Field: 24 x 10, 240 cells
Fertility classes: 4 (class 1 is the poorest)
Minimum zone area: 20 cells
Zones: 9 before merging, 5 after

Zone map
A A A A A A A A|B B B|C C C C C C C|E E E E E E
A A A A A A A A|B B B B|C C C C C C|E E E E E E
A A A A A A A|B B B B B B B|C C C C C|E E E E E
B B B|A A A|B B B B B B B B|D|C C C|E E E E E E
B B B B B B B B B B B B B B|D D D|E E E E E E E
B B B B B B B B B B B B B B|D D|E E E E E E E E
B B B B B B B B B B B B B|D D D|E E E E E E E E
D|B B B B B B B B B|D D D D D|E E E E E E E E E
D D D D|B B B B B|D D D D D D|E E E E E E E E E
D D D D D D D D D D D D D D D|E E E E E E E E E

Zones (area in cells, mean nutrients in mg/kg)
Map  Zone  Area  Class  Nitrogen  Phosphorus  Potassium
A       1    26      1     23.56       28.39     151.27
B       2    80      2     44.80       27.08     132.24
C       3    21      1     24.63       33.51     188.69
D       7    40      3     44.20       35.68     191.58
E       8    73      4     30.61       39.91     239.88

Merges
1. Zone 6 (1 cell, under 20) into zone 2 (now 80 cells): longest border, 2 edges (tied with zone 3; lowest number wins)
2. Zone 9 (2 cells, under 20) into zone 7 (now 40 cells): only neighbor, 3 edges
3. Zone 5 (11 cells, under 20) into zone 8 (now 61 cells): longest border, 6 edges (next is zone 4 with 5)
4. Zone 4 (12 cells, under 20) into zone 8 (now 73 cells): longest border, 7 edges (next is zone 3 with 4)
```

## Options and exit codes
| Option | Default | Meaning |
|-|-|-|
| `--survey` | | A CSV file to read the field from, in place of the next six options |
| `--seed` | 1 | Which field to make |
| `--width`, `--height` | 36, 18 | The field's size in cells |
| `--nitrogen` | 5:45:20 | A layer, as `LOW:HIGH` or `LOW:HIGH:PATCH` |
| `--phosphorus` | 8:60:20 | The same |
| `--potassium` | 80:300:20 | The same |
| `--classes` | 4 | The number of fertility classes |
| `--min-area` | 25 | The minimum zone area in cells |
| `--move` | | Put a cell in a zone, as `COLUMN,ROW:ZONE`. It may be given several times |
| `--csv` | | Print the export in place of the report |

A layer's levels stay between LOW and HIGH, in mg/kg from 0 to 1,000,000. PATCH is about how many
cells apart its peaks are, and is 20 if it's left out.

The program exits with 2 for a bad option or a refused survey or move, 1 if the output couldn't be
written (101 if `--help` couldn't), and 102 if it's refused the memory that the field needs.

## How classes are made and numbered
Cells with the same mix get the same class, so a field never gets more classes than it has different
mixes, whether its levels were typed or filled in. Filling a blank rounds it slightly, so two levels
count as the same if they differ by no more than one part in 10^13 (plus 1e-300 mg/kg). That's
0.0000001 mg/kg at the highest level that's allowed.

Classes are ranked by the sum of their mean levels, with each nutrient rescaled to its range across
the field, and class 1 is the poorest. Those whose sums tie are ranked by their mean nitrogen, and
then by phosphorus, lowest first. Means have the same tolerance as levels. Two sums tie if they differ
by no more than the tolerance of each nutrient's highest level, rescaled and added up.

## What's proved
`stet prove` proves these rules for every input. The proofs start from the cells, options and moves
that were read, and stop at the values that the output is written from.

- **Zones are whole.** Every cell is in exactly one zone, every zone is in one piece, and their areas
  add up to the field's. Every zone reaches the minimum area, unless the whole field is smaller. A
  field in several pieces is checked for that on every run, and is refused only if one is too small.
- **Merging follows its rule, and ends without a crash,** given the memory. The zones start as the
  patches of each class. Only an undersized zone is merged away, smallest first, into the neighbor
  with the longest border, and ties go to the lowest number. Every merge is logged with its true
  areas and reason.
- **A move is refused just if it has to be:** its cell or zone doesn't exist, or it would leave a zone
  in pieces or shrink one to under the minimum. Otherwise it's made and logged, and changes only that
  cell's zone.
- **The table has each zone's own area, commonest class and means.**
- **A survey's levels are respected.** A measured level is never changed, a blank is the weighted mean
  of its nearest samples and never outside their range, and the cells' order makes no difference. A
  nutrient's highest level is found to be wild just if it's over four times the median, though
  gathering the levels for that median is only tested.
- **The same options and survey give the same output.** A refused survey or move prints none, and
  gets no warning. Output that's written exits with 0, and a write that fails exits with 1.

Nothing proves that the classes are good ones, or how much a mean or a filled blank loses to rounding.

## What's only tested
`stet test --scripts` runs the tests, which include the three example runs on this page.

- **Reading the input is only tested.** That covers the options, the moves and the survey's CSV, that a
  good survey is never refused, and the exit codes for a bad option and for too little memory.
- **So is all of the text:** the report, the export, the refusals and the warnings, including when a
  warning is given. Reports for random fields are read back and compared with a plain model of the
  rules. Every level and mean in a report or an export is rounded to two decimals, even a measured one.
- **So are the classes and the synthetic layers.** The classes are compared with a plain k-means and
  with exact fractions, and a few seeds with their saved output.
- **So is speed.** Surveys of one to four million cells go through the built program with a time limit,
  and so do 5,000 moves.
- **Apart from making and merging the zones, it's only tested that nothing crashes.** Indexes and
  whole-number sums are proved or else checked as the program runs, where a slip exits with 101.
