// Short ways to write catalogs, repairs and stock in tests.
import ./catalog { Catalog, Page, Replacement }
import ./chassis { Chassis, Range, Vehicle }
import ./job { Repair, Wanted }
import ./parts { PartNumber, Pieces, Quantity }
import ./stock { Item, Shillings, Stock, Units }

pub fn serial(serial: Int) -> Chassis { Chassis { series: "J", serial } }
pub fn serials(first: Int, last: Int) -> Range { Range { series: "J", first, last } }

// Reads a list such as "A B*2", which is one of A and two of B.
pub fn pieces(list: Str) -> List<Pieces> {
  list.words().map(word => {
    (part, digits) = word.cut('*')
    quantity = (digits else "1").to_int() else panic("that's a number")
    Pieces { part: PartNumber(part), quantity: Quantity(quantity) }
  })
}

pub fn one_way(
  from: Str,
  to: Str,
  companions: Str = "",
  range: Range = serials(1, 999),
) -> Replacement {
  Replacement {
    old_part: PartNumber(from),
    new_part: PartNumber(to),
    range,
    companions: pieces(companions),
  }
}

pub fn two_way(from: Str, to: Str, companions: Str = "") -> Replacement {
  Replacement { ..one_way(from, to, companions), is_two_way: true }
}

pub fn page_of(part: Str, replacements: [Replacement]) -> Page {
  Page {
    part: PartNumber(part),
    name: "Part {part}",
    assembly: "axle",
    fits: [serials(1, 999)],
    replacements: replacements.filter(entry => entry.old_part == part or entry.new_part == part),
  }
}

// Lists the parts A to Z, all in the axle.
pub fn catalog_of(replacements: [Replacement]) -> Catalog {
  var catalog = Catalog { assemblies: Set.of(["axle", "engine"]) }
  for letter in "ABCDEFGHIJKLMNOPQRSTUVWXYZ".chars {
    page = page_of("{letter}", replacements)
    catalog.pages[page.part] = page
  }

  catalog
}

pub fn repair_of(name: Str, wanted: Str, chassis: Int = 100) -> Repair {
  parts = pieces(wanted).map(each => Wanted { part: each.part, quantity: each.quantity })
  Repair { name, chassis: serial(chassis), parts }
}

pub fn plain_vehicle() -> Vehicle { Vehicle { chassis: serial(100) } }

pub fn with_axle_from(donor: Int) -> Vehicle {
  Vehicle { chassis: serial(100), swapped: Map.of_pairs([("axle", serial(donor))]) }
}

// The item's SKU is its contents, as in "A" or "A B*2".
pub fn item_of(contents: Str, in_stock: Units, price: Shillings = 100) -> Item {
  Item { sku: contents, name: "Item {contents}", price, in_stock, contents: pieces(contents) }
}

pub fn stock_of(items: [Item]) -> Stock {
  var stock = Stock.new()
  for item in items {
    stock.add(item) catch _ { panic("the same SKU has the same contents") }
  }

  stock
}
