// Lowers the cost of a basket without changing what's fitted. The search buys for one part at a
// time, so it may buy a loose seal and then a kit that has one too.
import ./audit
import ./ledger { Basket, units_in }
import ./parts { PartNumber }
import ./stock { Sku, Stock }
import ./supply { Fit }

pub fn cost_of(basket: Basket, stock: Stock) -> i128 {
  var total: i128 = 0
  for sku, units in basket { total += units * stock.item(sku).price }
  total
}

// Brings in one item at a time from `open`, for as long as that pushes out dearer ones. The result
// needn't be the cheapest there is.
pub fn cheaper_basket(fits: [Fit], basket: Basket, open: Basket, stock: Stock) -> Basket {
  var needed = Map<PartNumber, Int>()
  for fit in fits { needed.get_or_insert(fit.part, 0) += fit.count }

  var best = without_surplus(fits, basket, stock, last: none)
  loop {
    cost_before = cost_of(best, stock)
    for part, count in needed {
      for sku in stock.offers(part) {
        for wanted in [count.ceil_div(stock.item(sku).pieces_of(part)), units_in(best, sku) + 1] {
          units = min(wanted, units_in(open, sku))
          if units <= units_in(best, sku) { continue }
          var larger = copy best
          larger[sku] = units
          trial = without_surplus(fits, larger, stock, last: sku)
          if cost_of(trial, stock) < cost_of(best, stock) { best = trial }
        }
      }
    }

    if cost_of(best, stock) == cost_before { return best }
  }
}

// Takes out each unit that holds only spare pieces, the dearest first, but `last` after the others.
fn without_surplus(fits: [Fit], basket: Basket, stock: Stock, last: Sku?) -> Basket {
  var spare = audit.spare_pieces(fits, basket, stock), kept = copy basket
  for sku in basket.keys().sorted_by(each => (last == each, -stock.item(each).price)) {
    item = stock.item(sku)
    var surplus: Int = kept[sku]
    for pieces in item.contents {
      surplus = min(surplus, spare[pieces.part] / item.pieces_of(pieces.part))
    }

    kept[sku] -= surplus
    for pieces in item.contents { spare[pieces.part] -= surplus * pieces.quantity }
  }

  kept.filter((_, units) => units > 0)
}
