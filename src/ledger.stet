// Which repair each unit of stock is promised to.
import ./stock { Sku, Stock }

// How many units of each item.
pub type Basket = Map<Sku, Size>

pub fn units_in(basket: Basket, sku: Sku) -> Size { basket.get(sku) else 0 }

// `baskets` has one for each repair, by its place in the job.
pub type Ledger {
  pub readonly in_stock: Basket,
  pub readonly free: Basket,
  pub readonly baskets: List<Basket>,
}
  // Rule 4 of NOTES.md: each unit in stock is either free or in exactly one basket.
  claim every sku: Sku {
    units_in(@free, sku) + @baskets.sum(basket => units_in(basket, sku)) == units_in(@in_stock, sku)
  }

pub fn Ledger.new(stock: Stock, repair_count: Size) -> Ledger {
  claim every sku: Sku {
    units_in(result.in_stock, sku)
      == if stock.items.get(sku) is some(item) { item.in_stock } else { 0 }
  }

  var in_stock: Basket = Map()
  for sku, item in stock.items { in_stock[sku] = item.in_stock }
  Ledger { in_stock, free: in_stock, baskets: List.filled(repair_count, Map()) }
}

fn Ledger.set_units(edit self, repair: Size, sku: Sku, units: Size) {
  available = units_in(@free, sku) + units_in(@baskets[repair], sku)
  if units > available { panic("only free stock is promised") }
  @free[sku] = available - units
  if units == 0 { _ = @baskets[repair].swap_remove(sku) } else { @baskets[repair][sku] = units }
}

// Frees all that was promised to this repair.
pub fn Ledger.release(edit self, repair: Size) {
  for sku in @baskets[repair].keys() { @set_units(repair, sku, 0) }
}

// Promises this basket to a repair, in place of the one that it had.
pub fn Ledger.promise(edit self, repair: Size, basket: Basket) {
  @release(repair)
  for sku, units in basket { @set_units(repair, sku, units) }
}

// Returns what these repairs could have, if they gave up their own baskets.
pub fn Ledger.open_to(self, repairs: [Size]) -> Basket {
  var open = copy @free
  for repair in repairs {
    for sku, units in @baskets[repair] { open.get_or_insert(sku, 0) += units }
  }

  open
}
