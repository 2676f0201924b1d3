// Reads the distributor's stock over HTTP.
import json { Json }
import tasks
import web
import ./parts { PartNumber }
import ./service { Unavailable, calls_at_once }
import ./stock { Item, Stock }

data Listing is Json { items: List<Item> }

// Returns the items that hold any of these parts. The distributor sends an empty list for a part
// that it doesn't sell, so a 404 is a failure like any other.
pub fn fetch_stock(api: web.Client, parts: [PartNumber]) -> Stock {
  listings = tasks.map(parts, max_tasks: calls_at_once, part => {
    api.get_json<Listing>("/stock?part={part}") catch e {
      fail Unavailable {
        message: "can't get the distributor's stock of {part}: {e.operator_message()}",
      }
    }
  })

  var stock = Stock.new()
  for listing in listings {
    for item in listing.items {
      stock.add(item) catch e {
        fail Unavailable { message: "the distributor gave two lists of contents for {e.sku}" }
      }
    }
  }

  stock
}
