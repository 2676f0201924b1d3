# Notes

## Open questions about the spec
- **Which catalog and distributor?** The spec names neither, so the command speaks two small JSON APIs of its own. A real service needs an adapter.
- **Does "never promised to two repairs" reach across runs?** Here it holds among the repairs of one job file. The command saves nothing and reserves nothing, so all open repairs belong in one file.
- **Who gets scarce stock?** Here, the repair that comes first in the file.
- **Is going from new to old on a two-way replacement "backward"?** Here it isn't, since the maker says that the parts interchange. Its companion pieces are then needed in either direction.

## Rules that must always hold
1. I'm never told to fit a replacement backward.
2. I'm never told to fit a replacement outside its chassis range. On a swapped assembly, it's the donor's chassis number that counts.
3. When a repair is called ready, its shopping list holds every part that I asked for and every companion piece, in the needed quantities.
4. The same unit of stock is never promised to two repairs.
5. I'm never told that stock is short when a complete set could be had without taking one from an earlier repair.
6. A server that fails never passes for an empty shelf or a missing part.
