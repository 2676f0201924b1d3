import ./samples { item_of, pieces, stock_of }

test "a kit that's seen twice is counted once, at its lower count" {
  (first, second) = each((3, 2), (2, 3), (2, 2))
  stock = stock_of([item_of("A B*2", first), item_of("A B*2", second), item_of("B", 1)])
  expect stock.pieces_of("A") == 2
  expect stock.pieces_of("B") == 5
  expect stock.pieces_of("C") == 0
}

test "a kit's contents may come in any order, but can't change" {
  kit = item_of("A B*2", 1)
  var stock = stock_of([kit])
  stock.add(Item { ..kit, contents: pieces("B A B") })
  expect stock.add(Item {
    ..kit,
    contents: pieces(each("A B", "A", "A B*2 C")),
  }) fails ContentsDiffer { sku: "A B*2" }
}

test "offers are in stock, and the cheapest piece comes first" {
  stock = stock_of([item_of("A", 1, 100), item_of("A*4", 1, 200), item_of("A B", 0, 1)])
  expect stock.offers("A") == ["A*4", "A"]
}
