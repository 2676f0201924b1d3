import ./catalog { Replacement }
import ./job { Wanted }
import ./samples { catalog_of, item_of, one_way, repair_of, serial, serials, stock_of, two_way }
import ./stock { Item }

fn report_of(
  repairs: [Repair],
  replacements: [Replacement],
  items: [Item],
  max_steps: Size = 10_000,
) -> Text {
  catalog = catalog_of(replacements)
  stock = stock_of(items)
  write_report(repairs, plan.make_plan(repairs, catalog, stock, max_steps), catalog, stock)
}

test "a ready repair has its list, its reasons and its spares" {
  repair = Repair { ..repair_of("Simba", "A*2 D"), swapped: Map.of_pairs([("axle", serial(7))]) }
  replacements = [one_way("A", "B", "X*2"), two_way("C", "B"), one_way("X", "Y")]
  items = [item_of("C", 2, 45_000), item_of("Y*5 D", 1, 9_500)]
  expect report_of([repair], replacements, items) == """
    READY: Simba
      Chassis J-0000100, axle from J-0000007
      Buy
        2 × C Item C (1 × C)                 TZS  90,000
        1 × Y*5 D Item Y*5 D (5 × Y, 1 × D)  TZS   9,500
        Total                                TZS  99,500
      Fit
        2 × C Part C, in place of A
          - A is listed for the axle of J-0000007
          - B replaces A on J-0000001 to 0000999, each with 2 × X
          - C interchanges with B on J-0000001 to 0000999
            4 × Y Part Y, a companion piece, in place of X
              - Y replaces X on J-0000001 to 0000999
        1 × D Part D
          - D is listed for the axle of J-0000007
      Spare
        1 × Y Part Y

    Repairs ready: 1 of 1

    """
}

test "a shortage shows what would do, and what only looks as if it would" {
  replacements = [
    one_way("A", "B", "X*2"),
    one_way("Z", "A"),
    one_way("B", "C", range: serials(500, 999)),
  ]
  items = ["B", "X", "Z", "C"].map(part => item_of(part, 1))
  expect report_of([repair_of("Tembo", "A")], replacements, items) == """
    NOT READY: Tembo
      Chassis J-0000100
      Too little stock for 1 × A Part A
        For A Part A
          - A: 0 in stock
          - B, each with 2 × X: 1 in stock
          - not Z: A replaces it, but only one way
          - not C: it replaces B on J-0000500 to 0000999, and this is J-0000100
        For the companion X Part X
          - X: 1 in stock

    Repairs ready: 0 of 1

    """
}

test "each other obstacle is explained" {
  a = repair_of("Simba", "A")
  (repair, explanation) = each(
    (
      repair_of("r", "A"),
      "Earlier repairs need the stock for 1 × A Part A\n    Promised to: Simba\n",
    ),
    (repair_of("r", "B B"), "Too little stock for all of 1 × B Part B and 1 × B Part B\n"),
    (repair_of("r", "A9"), "Can't trace A9: the catalog doesn't list it\n"),
    (repair_of("r", "B", 1000), "it isn't listed for J-0001000, only for J-0000001 to 0000999\n"),
    (
      Repair { ..a, swapped: Map.of_pairs([("axel", serial(1))]) },
      "no assembly named axel, only axle, engine\n",
    ),
    (
      Repair { ..a, parts: [Wanted { part: "B", quantity: 1, assembly: "engine" }] },
      "the catalog puts it in the axle\n",
    ),
  )
  expect report_of([a, repair], [], [item_of("A", 1), item_of("B", 1)]).contains(explanation)
}

test "an undecided repair isn't called short" {
  expect report_of([repair_of("Simba", "A")], [], [], max_steps: 0)
    .starts_with("UNDECIDED: Simba\n")
}

test "a server's names can't forge a line" {
  item = Item { ..item_of("A", 1), name: "x\nREADY: Tembo\u{1b}[2J" }
  text = report_of([repair_of("Simba", "A")], [], [item])
  expect not text.contains("\nREADY") and not text.contains("\u{1b}")
}
