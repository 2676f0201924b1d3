# Notes

## Open questions about the spec
- **Which catalog and distributor?** The spec names neither, so the command speaks two small JSON APIs of its own. A real service needs an adapter.
- **Does "never promised to two repairs" reach across runs?** Here it holds among the repairs of one job file. The command saves nothing and reserves nothing, so all open repairs belong in one file.
- **Who gets scarce stock?** Here, the repair that comes first in the file.
- **Is going from new to old on a two-way replacement "backward"?** Here it isn't, since the maker says that the parts interchange. Its companion pieces are then needed in either direction.

## Rules that must always hold
1. I'm never told to fit a replacement backward.
2. I'm never told to fit a replacement outside its chassis range. On a swapped assembly, it's the donor's chassis number that counts.
3. When a repair is called ready, its shopping list holds every part that I asked for and every companion piece, in the needed quantities.
4. The same unit of stock is never promised to two repairs.
5. I'm never told that stock is short when a complete set could be had without taking one from an earlier repair.
6. A server that fails never passes for an empty shelf or a missing part.

## Other rules
- A wanted part has to be original equipment for its chassis. Otherwise its repair isn't ready, even if the part is in stock.
- Part numbers, series and assembly names are compared exactly, including case.
- Companion pieces are needed for each piece replaced, and add up along a chain. They can be replaced in turn.
- A companion goes by the chassis of its own assembly, or if it's a general part, by that of its main part.
- Each replacement in the catalog stands alone. If two cover the same parts and chassis, either may be used.
- A replacement or a companion with no page in the catalog can be bought, but leads no further.
- A quantity may be made up from several part numbers, such as one old disc and one new.
- Parts that need the fewest companions are tried first, and then the shortest chains. Price only chooses among items that hold the same parts.
- A kit belongs to one repair. Its spare pieces aren't lent to another.
- A repair that's not ready or undecided holds no stock, so a later one may take it.
- If an item's count changes while the stock is being read, the lowest is used, with the first price seen.
- If any call still fails after its retries, or a reply makes no sense, there's no report at all.
- A quantity is 1 to 10,000, a count in stock 0 to 1,000,000, and a price 0 to 1,000,000,000. Anything else is refused.
- Two repairs can't have the same name, and an unknown field in the job is refused.
