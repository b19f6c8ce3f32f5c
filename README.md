# Soil management zone delineator

Makes a synthetic field from a seed, groups its cells into fertility classes by their nitrogen,
phosphorus and potassium, and merges undersized zones until a spreader can follow every one. It
prints a zone map, each zone's area and mean nutrients, and a log of every merge with its reason.

## Running it
Build it with `stet build`, and then:

```
$ tmp/main --seed 3 --width 24 --height 10 --classes 4 --min-area 20 --nitrogen 10:60:12
Field: 24 x 10, 240 cells
Fertility classes: 4 (class 1 is the poorest)
Minimum zone area: 20 cells
Zones: 9 before merging, 5 after

Zone map
A A A A A A A A|B B B|C C C C C C C|E E E E E E
A A A A A A A A|B B B B|C C C C C C|E E E E E E
A A A A A A A|B B B B B B B|C C C C C|E E E E E
B B B|A A A|B B B B B B B B|D|C C C|E E E E E E
B B B B B B B B B B B B B B|D D D|E E E E E E E
B B B B B B B B B B B B B B|D D|E E E E E E E E
B B B B B B B B B B B B B|D D D|E E E E E E E E
D|B B B B B B B B B|D D D D D|E E E E E E E E E
D D D D|B B B B B|D D D D D D|E E E E E E E E E
D D D D D D D D D D D D D D D|E E E E E E E E E

Zones (area in cells, mean nutrients in mg/kg)
Map  Zone  Area  Class  Nitrogen  Phosphorus  Potassium
A       1    26      1     23.56       28.39     151.27
B       2    80      2     44.80       27.08     132.24
C       3    21      1     24.63       33.51     188.69
D       7    40      3     44.20       35.68     191.58
E       8    73      4     30.61       39.91     239.88

Merges
1. Zone 6 (1 cell, under 20) into zone 2 (now 80 cells): longest border, 2 edges (tied with zone 3; lowest number wins)
2. Zone 9 (2 cells, under 20) into zone 7 (now 40 cells): only neighbor, 3 edges
3. Zone 5 (11 cells, under 20) into zone 8 (now 61 cells): longest border, 6 edges (next is zone 4 with 5)
4. Zone 4 (12 cells, under 20) into zone 8 (now 73 cells): longest border, 7 edges (next is zone 3 with 4)
```

The map shows each zone by its letter in the table, with a `|` where a row crosses into another zone.

| Option | Default | Meaning |
|-|-|-|
| `--seed` | 1 | Which field to make |
| `--width`, `--height` | 36, 18 | The field's size in cells |
| `--nitrogen` | 5:45:20 | A layer, as `LOW:HIGH` or `LOW:HIGH:PATCH` |
| `--phosphorus` | 8:60:20 | The same |
| `--potassium` | 80:300:20 | The same |
| `--classes` | 4 | The number of fertility classes |
| `--min-area` | 25 | The minimum zone area in cells |

A layer's levels stay between LOW and HIGH, in mg/kg from 0 to 1,000,000. PATCH is about how many
cells apart its peaks are, and is 20 if it's left out.

It exits with 2 for a bad option, 1 if the report couldn't be written (101 if `--help` couldn't),
and 102 if it's refused the memory that the field needs. A million cells in four classes take 2 to 8
seconds and 80 to 500 MB, depending on how speckled they are. More classes take more of both.

## What's proved
For any field, any classes and any minimum area:
- Every cell belongs to exactly one zone, and every zone is connected through shared cell edges.
  That holds before the first merge and after each one.
- The first zones are exactly the patches of each class, numbered in reading order.
- Making and merging the zones always ends without a crash, given the memory. Every zone then
  reaches the minimum area, unless the whole field is smaller.
- Only an undersized zone is merged away: the smallest, or the lowest-numbered of those. It goes
  into the neighbor with which it shares the longest border at that moment, and ties go to the
  lowest zone number.
- A zone that was large enough to begin with never loses a cell.
- The zones' areas always add up to the field's, so merging never changes the total.
- The log's merges, in order, are all that turns the first zones into the final ones. Each has the
  areas and borders of its moment, and the reason that's worked out for it is true: there was no
  other neighbor, or that one was the runner-up, or just those tied.
- Each final zone is summed up once, with its area, its commonest class and its means. A mean is the
  sum of that nutrient's levels in the zone's own cells, divided by its area.

Of the command:
- The report is made from the options that were read and nothing else, so the same options give the
  same report.
- It's written once, unless the options are refused or the program crashes. If that write fails, the
  exit code is 1.

These proofs stop at the values that the report is written from. They don't cover its text, whether
the classes are good ones, or how much a mean loses to rounding.

## What's only tested
- The report's text: that the overview, the map, the table and the log's sentences show those
  values. Drawn reports are read back and compared with a plain model of the rules.
- The layers.
- The grouping into classes and its limit of 100 rounds, which are compared with a plain k-means.
- That a saved seed still gives its field after the program has been changed. The tests run the
  example above, a few other seeds and a field of a million cells against their saved output.
- Reading the options, their defaults, and exit codes 0, 2 and 102.
- That the layers, the classes, the summaries and the report's text never crash. Their indexes and
  whole-number sums are proved or else checked as the program runs, where a slip exits with 101.
