import ./catalog { Replacement }
import ./samples { catalog_of, item_of, one_way, repair_of, serial, serials, stock_of }
import ./stock { Item }

fn parts_in(demands: [Demand]) -> Text { demands.map(demand => Text(demand.need.part)).join(" ") }

fn Obstacle.summary(self) -> Text {
  match self {
    :unknown_swap(assembly) => "no {assembly}"
    :misfit(wanted, _) => "misfit {wanted.part}"
    :out_of_stock(demand) => "out of {demand.need.part}"
    :too_few_for_all(demands) => "too few for {parts_in(demands)}"
    :promised(demands, rivals) => "{parts_in(demands)} promised to {rivals}"
  }
}

// Writes each repair's basket, or why it has none.
fn outcomes(
  repairs: [Repair],
  replacements: [Replacement],
  items: [Item],
  max_steps: Size = 10_000,
) -> List<Text> {
  plan = make_plan(repairs, catalog_of(replacements), stock_of(items), max_steps)
  List.filled_by(repairs.size, at => match plan.verdicts[at] {
    :ready(_) => plan.ledger.baskets[at].map((sku, units) => "{units} [{sku}]").join(", ")
    :blocked(obstacles) => obstacles.map(obstacle => obstacle.summary()).join(", ")
    :undecided => "undecided"
  })
}

fn wanting(lists: [Str]) -> List<Repair> { lists.map(list => repair_of(list, list)) }

test "the last unit goes to the first repair" {
  expect outcomes(wanting(["A", "B", "A B"]), [], [item_of("A", 1), item_of("B", 9)])
    == ["1 [A]", "1 [B]", "A promised to [0]"]
}

test "a repair that isn't ready holds nothing" {
  expect outcomes(wanting(["A B C", "A"]), [], [item_of("A", 1)]) == ["out of B, out of C", "1 [A]"]
}

test "earlier repairs are moved along to make room" {
  replacements = [one_way("P", "A"), one_way("P", "B"), one_way("Q", "B"), one_way("Q", "C")]
  items = [item_of("A", 1), item_of("B", 1), item_of("C", 1)]
  expect outcomes(wanting(["P", "Q"]), replacements, items) == ["1 [A]", "1 [B]"]
  expect outcomes(wanting(["P", "Q", "A", "C"]), replacements, items)
    == ["1 [B]", "1 [C]", "1 [A]", "C promised to [0, 1, 2]"]
}

test "a repair's own parts can compete" {
  expect outcomes(wanting(["A C B"]), [one_way("A", "B")], [item_of("B", 1), item_of("C", 1)])
    == ["too few for A B"]
}

test "a swap decides which replacement applies" {
  replacements = [
    one_way("A", "B", range: serials(1, 499)),
    one_way("A", "C", range: serials(500, 999)),
  ]
  repairs = ["axle", "engine", "axel"].map(assembly => {
    Repair { ..repair_of(assembly, "A"), swapped: Map.of_pairs([(Text(assembly), serial(500))]) }
  })

  expect outcomes(repairs, replacements, [item_of("B", 9), item_of("C", 9)])
    == ["1 [C]", "1 [B]", "no axel"]
}

test "a part that isn't listed for the chassis blocks the repair, even if it's in stock" {
  expect outcomes(
    [repair_of("r", "A", 1000), repair_of("r", "A unlisted B")],
    [],
    [item_of("A", 9)],
  ) == ["misfit A", "misfit unlisted, out of B"]
}

test "a repair that takes too long is undecided, and the next is still tried" {
  items = ["A", "B", "C", "D"].map(part => item_of(part, 1))
  expect outcomes(wanting(["A B C D", "A"]), [], items, max_steps: 10) == ["undecided", "1 [A]"]
}

test "a loose part isn't bought if a kit on the list has it too" {
  expect outcomes(wanting(["A B"]), [], [item_of("A", 1, 10), item_of("A B", 1, 50)]) == ["1 [A B]"]
}

test "a kit is bought if it costs less than its wanted parts" {
  loose = [item_of("A", 2, 50), item_of("B", 2, 50)]
  expect outcomes(wanting(["A*2 B*2"]), [], loose + [item_of("A B C", 2, 99)]) == ["2 [A B C]"]
  expect outcomes(wanting(["A*2 B*2"]), [], loose + [item_of("A B C", 2, 101)]) == ["2 [A], 2 [B]"]
}

test "a large pack isn't bought for a few pieces" {
  items = [item_of("A", 9, 10), item_of("A*100", 9, 500)]
  expect outcomes(wanting(["A*3", "A*103"]), [], items) == ["3 [A]", "1 [A*100], 3 [A]"]
}

test "a saving never takes what a later repair needs" {
  items = [item_of("A", 1, 50), item_of("B", 1, 50), item_of("A B C", 1, 60)]
  expect outcomes(wanting(["A B", "C"]), [], items) == ["1 [A], 1 [B]", "1 [A B C]"]
}
