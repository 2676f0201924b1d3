import ./catalog { Replacement, Step }
import ./samples { catalog_of, item_of, one_way, repair_of, serials, stock_of }

fn fit_of(needed: PartNumber, count: Int, path: [(PartNumber, Replacement)] = []) -> Fit {
  var part = needed, steps = List<Step>()
  for (to, replacement) in path {
    steps.push(Step { from: part, to, replacement })
    part = to
  }

  Fit { need: Need { part: needed, assembly: "axle" }, count, part, steps, depth: 0 }
}

fn a_to_b() -> Replacement { one_way("A", "B", "X*2", serials(1, 100)) }

// The stock is kits of one A, one B and three X.
fn passes_with(repair: Repair, fits: [Fit], kits: Size) -> Bool {
  stock = stock_of([item_of("A B X*3", 9)])
  passes(repair, fits, Map.of_pairs([("A B X*3", kits)]), catalog_of([a_to_b()]), stock)
}

test "a complete set passes, and one that lacks anything doesn't" {
  main = fit_of("A", 2, [("B", a_to_b())])
  repair = repair_of("r", "A*2")
  expect passes_with(repair, [main, fit_of("X", 4)], 2)
  expect not passes_with(repair, [main, fit_of("X", 4)], 1)
  expect not passes_with(repair, [main, fit_of("X", 3)], 2)
  expect not passes_with(repair, [main], 2)
  expect not passes_with(repair, [], 2)
}

test "a replacement that's backward, out of range or made up doesn't pass" {
  companions = fit_of("X", 2)
  expect not passes_with(repair_of("r", "B"), [fit_of("B", 1, [("A", a_to_b())]), companions], 1)
  expect not passes_with(
    repair_of("r", "A", 101),
    [fit_of("A", 1, [("B", a_to_b())]), companions],
    1,
  )
  expect not passes_with(repair_of("r", "A"), [fit_of("A", 1, [("B", one_way("A", "B"))])], 1)
  expect not passes_with(repair_of("r", "A"), [Fit { ..fit_of("A", 1), part: "B" }], 1)
}

test "spares are what's left of the kits" {
  spare = spare_pieces(
    [fit_of("A", 2), fit_of("X", 1)],
    Map.of_pairs([("A X*3", 2)]),
    stock_of([item_of("A X*3", 2)]),
  )
  expect spare.get("A") == 0 and spare.get("X") == 5
}
