# The Part That Fits Now

`partfit` finds a complete set of parts in stock for each repair on an old vehicle. It follows the maker's catalog from the original part numbers through their replacements and companion pieces, and checks a distributor's stock, kits included. For each repair it prints a shopping list, why each part fits and the spare pieces, or else what's missing. It only reads, and orders nothing.

## Try it
The demo's catalog and stock are made up. Its server stops after ten minutes.

    stet build
    python3 demo/serve.py demo/data.json 8471 &
    sleep 1
    CATALOG_URL=http://127.0.0.1:8471 DISTRIBUTOR_URL=http://127.0.0.1:8471 tmp/main demo/job.json

That prints [demo/report.txt](demo/report.txt). The exit code is 0 if every repair is ready, 1 if some aren't, 2 for a mistake in the job or the settings, 3 if a server failed, and 4 if the output was lost.

## The job file
List all open repairs in one file, the most urgent first. `-` reads it from standard input.

    {"repairs": [
      {"name": "Simba, front brakes", "chassis": "HZJ75-0031200",
       "swapped": {"front-axle": "HZJ79-0004410"},
       "parts": [{"part": "43512-020", "quantity": 2},
                 {"part": "90105-010", "quantity": 4, "assembly": "front-axle"}]}
    ]}

`swapped` is optional, and gives the chassis number of the vehicle that each assembly came from. In a swapped assembly, ask for the donor's part numbers. `assembly` is only needed for a general part, such as a bolt, on a vehicle with a swap.

A repair is READY if it can be supplied along with the earlier ones that are, and otherwise NOT READY. It's UNDECIDED if there were too many combinations to try in about a second, which can happen when many large repairs share scarce pieces. `--max-steps` (1000000 by default) searches longer.

## The servers
| Request | Reply |
|-|-|
| `CATALOG_URL/assemblies` | `{"assemblies": ["engine", …]}` |
| `CATALOG_URL/parts/PART` | `{"part", "name", "assembly", "fits": [RANGE], "replacements": [REPLACEMENT]}`, or 404 |
| `DISTRIBUTOR_URL/stock?part=PART` | `{"items": [{"sku", "name", "price", "in_stock", "contents": [PIECES]}]}` |

A RANGE is `{"series", "first", "last"}`, PIECES is `{"part", "quantity"}`, and a REPLACEMENT is `{"old", "new", "range": RANGE, "two_way", "companions": [PIECES]}`. Only `assembly` and `two_way` may be left out. A page has the replacements that name its part on either side, and `fits` is where the part was original equipment. Prices are in whole Tanzanian shillings.

## How sure it is
**Proved**
- Each step taken from the catalog goes from the old part to the new, unless it's marked two-way, and the chassis is in its range.
- All the shopping lists together take no more of an item than is in stock, and seeing a kit listed again never raises its count. The ledger stops the program sooner than promise a unit twice.
- The spare pieces are what's bought less what's fitted.

**Checked on every run,** by a check that's proved to imply this: in a ready repair, an unbroken chain of such steps leads to each fitted part, using the donor's chassis in a swapped assembly, and the list holds every wanted part and every companion piece in the needed quantity. If the check failed, the program would stop without a report.

**Only tested**
- That a set is found whenever one exists, unless the repair is undecided. This is compared with a brute-force model on thousands of small jobs.
- That a wanted part is listed for its chassis, and that a misspelled swap is caught.
- Reading the job and the servers' replies, also under simulated failures, and the report's text.
- That lists are trimmed of needless items. They aren't always the cheapest possible.
- Size: 100 repairs take under a second, and 1,000 some ten seconds, with four of them undecided.
