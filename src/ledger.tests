import sim
import tasks
import ./samples { item_of, stock_of }

fn of_a(units: Size) -> Basket { Map.of_pairs([("A", units)]) }

fn three_of_a() -> Ledger { Ledger.new(stock_of([item_of("A", 3)]), 2) }

test "a promise takes stock until it's replaced or released" {
  var ledger = three_of_a()
  ledger.promise(0, of_a(2))
  ledger.promise(1, of_a(1))
  expect ledger.free == of_a(0) and ledger.open_to([0]) == of_a(2)

  ledger.promise(0, of_a(1))
  ledger.release(1)
  expect ledger.free == of_a(2) and ledger.baskets == [of_a(1), Map()]
}

test "a unit can't be promised again" {
  sim.allow_panics(1)
  expect tasks.isolated(() => {
    var ledger = three_of_a()
    ledger.promise(0, of_a(2))
    ledger.promise(1, of_a(2))
  }) fails tasks.StopReport { .. }
}
