# Notes

## Open questions about the spec
- **Which undersized zone merges first?** The spec doesn't say, and the order changes the map. The
  smallest goes first, and of those that are equally small, the lowest-numbered.
- **How are zones numbered?** Ties depend on it. They're numbered from 1 before any merge, by their
  first cell in reading order. The neighbor keeps its number in a merge, and nothing is renumbered,
  so the final numbers have gaps and match the log.
- **Should a speckled field be allowed to snowball?** When most zones start as single cells, most
  borders tie, and the spec's rule keeps feeding the lowest-numbered zone. With `--seed 16
  --classes 8` and every PATCH at 2, one zone takes 563 of the 648 cells. The rule is followed as
  written.
- **What is a layer?** It's taken to be a lowest level, a highest level and a patch size, from which
  the seed makes the values. No survey data is read.
- **Should a nutrient that hardly varies count as much as the others?** It does, so the size of a
  layer's range doesn't shape the zones. `--nitrogen 20:20.001` gives the same map as `0:1000000`,
  and only `20:20` leaves nitrogen out. The alternative is a fixed scale or a weight for each
  nutrient, which an agronomist would have to supply.
- **Should the classes run until they settle?** They stop after 100 rounds, without saying so, and
  most fields of 300 x 300 haven't settled by then. Running on can regroup over a third of the
  cells. But where that was measured, the classes fit under 1% better and took up to seven times as
  long, and it would change the maps of saved seeds.
- **Does "machinery-sized" include a width?** It's taken to mean just the minimum area, so a zone
  can have a strip that's one cell wide, as D and E do with the default options.
- **Should neighboring zones of the same class be joined?** The spec only merges undersized zones,
  so they stay apart. About one default field in 17 has such a pair.
- **Should the field's size have a limit?** The spec gives none. A cell takes 65 bytes or more, so a
  mistyped size can use up the machine's memory before the program is refused any.

## Rules that must always hold
1. Every cell belongs to exactly one zone.
2. Every zone is in one piece, joined by shared cell edges. Touching at a corner doesn't count.
3. Every zone reaches the minimum area, unless the whole field is smaller than that.
4. Only an undersized zone is merged away. It goes into the neighbor with which it shares the
   longest border, and ties go to the lowest zone number.
5. Merging never changes the total area.
6. What's printed is what happened: the map, the areas and the means describe the same zones, and
   the log has every merge with its real reason.
7. The same options always give the same report.

## Other rules
- Classes come from k-means, with each nutrient rescaled to its range across the field, so the
  three count equally. It starts from the field's mean, and adds the cell that's farthest from
  every center until there are enough. It stops when no cell moves, or after 100 rounds.
- Classes are ranked by the sum of their three rescaled means, and class 1 is the poorest.
- A field with too few different mixes gets fewer classes than were asked for. The report gives the
  number that it has.
- A zone's class in the table is the commonest among its cells, or the poorest of those that tie.
- The map's labels run from A to Z and then a to z. With more than 52 zones, they all get longer.
