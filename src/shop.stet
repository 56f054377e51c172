// What a shop sells, as its JSON file gives it.
import json { Json }

pub type Money = Decimal(2)
pub type Amount = Money where it >= 0, "can't be negative"
pub type Quantity = Int where it >= 1

// Sessions and reports separate names by spaces and commas.
pub type Name = Text where is_name(it), "must be one word, with no comma"

pub fn is_name(text: Str) -> Bool {
  not text.is_empty()
    and text.chars.all(c => not (c.is_space() or c.is_unsafe_to_print() or c == ','))
}

// The price of every unit on a line that has at least this many.
pub data BulkPrice { at_least: Quantity, price: Amount }
pub data Product { sku: Name, price: Amount, bulk: List<BulkPrice> = [] }

pub data Shop { products: List<Product> }
pub Shop is Json
