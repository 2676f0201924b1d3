import ./catalog { Replacement }
import ./ledger { Ledger }
import ./samples { catalog_of, item_of, one_way, pieces, plain_vehicle, stock_of }
import ./stock { Item }

// Writes each repair's basket, as in "1 [A], 2 [B C] | 1 [A]", or the items that were short.
fn shop(wanted: [Str], replacements: [Replacement], items: [Item]) -> Text {
  var effort = Effort.new(10_000), demands = List<Demand>(), traced = List<Routes>()
  for repair, list in wanted {
    own = pieces(list).map(each => {
      Demand { repair, need: Need { part: each.part, assembly: "axle" }, count: each.quantity }
    })

    needs = own.map(demand => demand.need)
    traced.push(routes.trace_needs(catalog_of(replacements), plain_vehicle(), needs, edit effort))
    demands.extend(own)
  }

  stock = stock_of(items)
  match find_supplies(demands, traced, stock, Ledger.new(stock, 0).free, edit effort) {
    :found(supplies) => supplies.values()
      .map(supply => {
        supply.basket.map((sku, units) => "{units} [{sku}]").join(", ")
      })
      .join(" | ")
    :short(shortage) => "short of [{shortage.skus.sorted().join("] [")}]"
  }
}

test "one kit supplies several wanted parts" {
  expect shop(["A B*2"], [], [item_of("A B*2 C", 1)]) == "1 [A B*2 C]"
  expect shop(["A B*3"], [], [item_of("A B*2 C", 1)]) == "short of [A B*2 C]"
}

test "a kit isn't split between repairs" {
  expect shop(["A", "B"], [], [item_of("A B", 1)]) == "short of [A B]"
  expect shop(["A", "B"], [], [item_of("A B", 2)]) == "1 [A B] | 1 [A B]"
}

test "companions are needed for each piece that's replaced" {
  replacements = [one_way("A", "B", "X*2")]
  expect shop(["A*3"], replacements, [item_of("B", 3), item_of("X", 6)]) == "3 [B], 6 [X]"
  expect shop(["A*3"], replacements, [item_of("B", 3), item_of("X", 5)]) == "short of [X]"
  expect shop(["A*3"], replacements, [item_of("A", 1), item_of("B", 3), item_of("X", 5)])
    == "1 [A], 2 [B], 4 [X]"
}

test "a piece can't be both a companion and a wanted part" {
  expect shop(["A X"], [one_way("A", "B", "X")], [item_of("B", 1), item_of("X", 1)])
    == "short of [X]"
}

test "a companion can be replaced in turn" {
  replacements = [one_way("A", "B", "X"), one_way("X", "Y", "Z*2")]
  expect shop(["A"], replacements, [item_of("B", 1), item_of("Y Z", 1), item_of("Z", 1)])
    == "1 [B], 1 [Y Z], 1 [Z]"
}

test "companions that call for each other never make a set" {
  replacements = [one_way("A", "B", "X"), one_way("X", "Y", "A")]
  expect shop(["A"], replacements, [item_of("B", 1_000_000), item_of("Y", 1_000_000)])
    == "short of []"
}

test "a repair takes a replacement to leave the only piece that suits another" {
  expect shop(
    ["A", "B"],
    [one_way("A", "B"), one_way("A", "C")],
    [item_of("B", 1), item_of("C", 1)],
  ) == "1 [C] | 1 [B]"
}

test "too many vehicles for the stock are seen without a search" {
  substitutes = ["B", "C", "D", "E", "F", "G"]
  replacements = substitutes.map(part => one_way("A", part))
  expect shop(List.filled(25, "A"), replacements, substitutes.map(part => item_of(part, 4)))
    == "short of [B] [C] [D] [E] [F] [G]"
}
