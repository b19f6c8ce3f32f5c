# Notes

## Open questions about the spec
None.

## Rules that must always hold
1. Every cell of the field belongs to exactly one zone, so merging never changes the total area. A
   cell that a survey doesn't list is outside the field: it's in no zone, and counts toward no class,
   area, border or mean.
2. Every zone is in one piece, joined by shared cell edges and not by corners. It reaches the minimum
   area, unless the whole field is smaller than that. A move that would break either rule is refused,
   and so is a field in several pieces if any of them is under the minimum.
3. Only an undersized zone is merged away. It always goes into the neighbor with which it shares the
   longest border, and ties go to the lowest zone number.
4. What's printed is what happened: the map, the areas, the means and the export describe the same
   zones, the log has every merge with its real reason, and every move is listed.
5. The same options and survey always give the same report and export, in whatever order the survey
   lists its cells.
6. A measured level is never changed, and a filled one never lies outside the range of those it came
   from.
7. A field never gets more classes than it has different mixes, whether its levels were typed or
   filled in.
8. A move changes the zone of just the cell that it names, and never a cell's own levels or class.
9. A refusal exits with 2, says what's wrong, and prints nothing on standard output.
10. A warning never changes the report, the export or the exit code.

## Other rules
### Options
- If several options clash with `--survey`, just the first in `--help`'s order is named.
- If an option other than `--survey` or `--move` is repeated, its last value is used.
- `3.0` isn't a whole number, whether it's in an option, a move, or a survey's column or row.
- A synthetic field's size has no limit but the machine's memory.

### Surveys
- A survey is read as UTF-8, though other bytes do no harm in a column that's ignored. Commas separate
  its values, and a quote or a CR out of place makes a line malformed.
- The header is the first line that has a value. A value in an ignored column counts, so a line with
  just a sample's name is refused for its missing column. Lines with no value get no warning, even if
  a quote joins them.
- Lines are counted from 1, with the header, blank lines and line breaks inside quotes. A cell that's
  written over several lines is named by the first, unless a quote is at fault.
- A level may have an exponent, as in `1.5E+02`, but no decimal comma or thousands separator.

### Classes
- Classes come from k-means, with each nutrient rescaled to its range across the field, so they
  count equally however little one varies, so long as that's more than the tolerance. It starts from
  the field's mean, and adds the cell that's farthest from every center until there are enough. It
  stops when no cell moves, or after 100 rounds, without saying which.
- If rounding leaves cells of one mix in different classes, they all take the class of the first in
  reading order. Levels that are joined by steps within the tolerance count as one there.
- The report gives the number of classes that the field has, even if more were asked for.

### Zones
- Zones are numbered from 1 before any merge, by their first cell in reading order. The neighbor
  keeps its number in a merge, and nothing is renumbered, so the final numbers have gaps.
- The smallest undersized zone merges first, and of those that are equally small, the
  lowest-numbered.
- Area is all that makes a zone large enough. So it can have a strip that's one cell wide, and
  neighboring zones of one class stay apart if both reach the minimum.
- The map's labels run from A to Z and then a to z. With more than 52 zones, they all get longer.

### Moves
- A move is well formed if it's three whole numbers, with no spaces. One with a 0, a negative or a
  huge number is refused for its cell or its zone, and is quoted as it was typed.
- Each move is judged on the zones as they are at its turn, so a later one can't mend what it would
  break. Two zones of exactly the minimum area can't trade cells, and no zone can lose its last cell,
  even with `--min-area 1`.
- Only the first move that's refused is named, with the first reason that applies: its cell, its
  zone, no shared edge, the minimum area, and then a split.

### Warnings
- A warning gives levels in full, and not to two decimals. With a median of 0, any higher level gets
  one.
- Output that can't be written isn't a refusal, so its warnings are still given.
