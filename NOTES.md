# Notes

## Open questions about the spec
None.

## Rules that must always hold
1. Every cell of the field belongs to exactly one zone. A cell that a survey doesn't list is outside
   the field: it's in no zone, and counts toward no class, area, border or mean.
2. Every zone is in one piece, joined by shared cell edges. Touching at a corner doesn't count. A move
   that would break this is refused.
3. Every zone reaches the minimum area, unless the whole field is smaller than that. So a field in
   several pieces is refused if any of them is under the minimum, and so is a move that would leave
   a zone under it.
4. Only an undersized zone is merged away. It goes into the neighbor with which it shares the
   longest border, and ties go to the lowest zone number.
5. Merging never changes the total area.
6. What's printed is what happened: the map, the areas, the means and the export describe the same
   zones, the log has every merge with its real reason, and every move is listed.
7. The same options and survey always give the same report and export, in whatever order the survey
   lists its cells.
8. A measured level is never changed, and a filled one never lies outside the range of those it came
   from.
9. A refusal exits with 2, says what's wrong, and prints nothing on standard output.
10. A cell that no move names stays in the zone that merging gave it.
11. A move never changes a cell's own levels or class.
12. A warning never changes the report, the export or the exit code.
13. A field never gets more classes than it has different mixes, whether its levels were typed or
    filled in.

## Other rules
- Zones are numbered from 1 before any merge, by their first cell in reading order. The neighbor
  keeps its number in a merge, and nothing is renumbered, so the final numbers have gaps.
- The smallest undersized zone merges first, and of those that are equally small, the
  lowest-numbered. The tie rule is followed even where it feeds one zone most of a speckled field.
- Area is all that makes a zone large enough, so it can have a strip that's one cell wide.
- Neighboring zones of one class stay apart if both are large enough.
- Classes come from k-means, with each nutrient rescaled to its range across the field, so they
  count equally however little one varies, so long as that's more than the tolerance. It starts from
  the field's mean, and adds the cell that's farthest from every center until there are enough. It
  stops when no cell moves, or after 100 rounds, without saying which.
- If rounding leaves cells of one mix in different classes, they all take the class of the first in
  reading order. Levels that are joined by steps within the tolerance count as one there.
- A field with too few different mixes gets fewer classes than were asked for. The report gives the
  number that it has.
- A zone's class in the table is the commonest among its cells, or the poorest of those that tie.
- The map's labels run from A to Z and then a to z. With more than 52 zones, they all get longer.
- A synthetic field's size has no limit but the machine's memory.
- A survey's header is its first line that has a value.
- A value in an ignored column counts as a value. So a line with just a sample's name is refused for
  its missing column, and isn't skipped.
- `3.0` isn't a whole number. It's refused as a column or a row, as it is for `--width` or in a move.
- A survey's lines are counted from 1, with the header, blank lines and line breaks inside quotes.
  A cell that's written over several lines is named by the first, unless a quote is at fault.
- Lines that a quote joins get no warning if they hold no value, since they're no cell or header.
- A level may have an exponent, as in `1.5E+02`, but no decimal comma or thousands separator.
- A survey is read as UTF-8. Other bytes do no harm in a column that's ignored.
- A survey's values are separated by commas, and a quote or a CR out of place makes a line malformed.
- A warning gives levels in full, and not to two decimals. With a median of 0, any higher level gets
  one. Output that can't be written isn't a refusal, so its warnings are still given.
- If several options clash with `--survey`, just the first in `--help`'s order is named.
- If an option other than `--survey` or `--move` is repeated, its last value is used.
- A move is well formed if it's three whole numbers, with no spaces. One with a 0, a negative or a
  huge number is refused for its cell or its zone, and is quoted as it was typed.
- Only the first move that's refused is named, with the first reason that applies: its cell, its
  zone, no shared edge, the minimum area, and then a split.
- Each move is judged on the zones as they are at its turn, so a later one can't mend what it would
  break. Two zones of exactly the minimum area can't trade cells.
- A move can't take a zone's last cell, even with `--min-area 1`. So no zone, number or letter ever
  leaves the table.
