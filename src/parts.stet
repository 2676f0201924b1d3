// What the workshop, the maker and the distributor all say about parts.
import json { Json }

pub type PartNumber = Text
  where is_part_number(it), "must be printable ASCII that begins with a letter or a digit"

// The first character matters because a part number goes in a URL's path, where ".." can't.
fn is_part_number(text: Str) -> Bool {
  first = text.get(0) else return false
  (first.is_letter() or first.is_digit()) and text.bytes.all(byte => byte is ' '..='~')
}

// The spec has no limit. This one keeps the products of quantities far from overflowing.
pub type Quantity = Int where 1 <= it <= 10_000

// So many of one part, such as a kit's contents or a replacement's companions.
pub data Pieces { part: PartNumber, quantity: Quantity }
pub Pieces is Json
