# Notes

## Open questions about the spec
- **Which undersized zone merges first?** The spec doesn't say, and the order changes the map. The
  smallest goes first, and of those that are equally small, the lowest-numbered.
- **How are zones numbered?** Ties depend on it. They're numbered from 1 before any merge, by their
  first cell in reading order. The neighbor keeps its number in a merge, and nothing is renumbered,
  so the final numbers have gaps and match the log.
- **What is a layer?** It's taken to be a lowest level, a highest level and a patch size, from which
  the seed makes the values. No survey data is read.

## Rules that must always hold
1. Every cell belongs to exactly one zone.
2. Every zone is in one piece, joined by shared cell edges. Touching at a corner doesn't count.
3. Every zone reaches the minimum area, unless the whole field is smaller than that.
4. Only an undersized zone is merged away. It goes into the neighbor with which it shares the
   longest border, and ties go to the lowest zone number.
5. Merging never changes the total area.
6. What's printed is what happened: the map, the areas and the means describe the same zones, and
   the log has every merge with its real reason.
7. The same options always give the same report.
