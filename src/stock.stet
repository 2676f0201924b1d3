// What the distributor has on its shelves.
import json { Json }
import ./parts { PartNumber, Pieces }

// The distributor's own code for something that it sells.
pub type Sku = Text

// The spec has no limits. These keep sums and products far from overflowing.
pub type Shillings = Int where 0 <= it <= 1_000_000_000
pub type Units = Int where 0 <= it <= 1_000_000

// One unit of an item holds `contents`, which may be a single part, a pack or a kit.
pub data Item { sku: Sku, name: Text, price: Shillings, in_stock: Units, contents: List<Pieces> }
pub Item is Json

pub fn Item.pieces_of(self, part: PartNumber) -> Int {
  @contents.filter(pieces => pieces.part == part).sum(pieces => pieces.quantity)
}

pub type Stock {
  pub readonly items: Map<Sku, Item> = Map(),
  skus_by_part: Map<PartNumber, List<Sku>> = Map(),
}

pub fn Stock.new() -> Stock { Stock {} }

pub data ContentsDiffer { sku: Sku }

fn has_same_contents(a: Item, b: Item) -> Bool {
  (a.contents + b.contents).all(pieces => a.pieces_of(pieces.part) == b.pieces_of(pieces.part))
}

// Records one sighting of an item. A kit is seen once for each of its parts that we ask about, and
// some may be sold in between, so the lowest count is kept.
pub fn Stock.add(edit self, item: Item) {
  // Seeing an item again never makes more of it.
  claim if succeeds {
    @items.get(item.sku) is some(kept)
      and kept.in_stock == match (old @items).get(item.sku) {
        some(seen) => min(seen.in_stock, item.in_stock)
        none => item.in_stock
      }
  }

  claim every other: Sku {
    other == item.sku or @items.get(other) == (old @items).get(other)
  }

  if edit @items.get(item.sku) is some(seen) {
    if not has_same_contents(seen, item) { fail ContentsDiffer { sku: item.sku } }
    seen.in_stock = min(seen.in_stock, item.in_stock)
    return
  }

  @items[item.sku] = item
  for pieces in item.contents {
    @skus_by_part.get_or_insert(pieces.part, []).push_unique(item.sku)
  }
}

pub fn Stock.item(self, sku: Sku) -> read Item {
  @items.get(sku) else panic("every SKU that's passed around came from the stock")
}

// Returns the items in stock that hold this part, beginning with the cheapest for each piece.
pub fn Stock.offers(self, part: PartNumber) -> List<Sku> {
  skus = @skus_by_part.get(part) else return []
  skus
    .filter(sku => @item(sku).in_stock > 0)
    .sorted_by(sku => (F64(@item(sku).price) / F64(@item(sku).pieces_of(part)), sku[..]))
}

// Returns how many pieces of this part there are, loose and in kits.
pub fn Stock.pieces_of(self, part: PartNumber) -> Int {
  @offers(part).sum(sku => @item(sku).in_stock * @item(sku).pieces_of(part))
}
