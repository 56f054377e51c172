// The way into the old Python cart, which is in legacy/. legacy.py answers the port.
import ./shop { Amount, Name, Quantity, Shop }

pub data Line { sku: Name, quantity: Quantity, unit_price: Amount }

// Two products' SKUs differ only by case, or not at all.
pub data RepeatedSku { sku: Text }

// Why a change to a cart was refused.
pub type Refusal = unknown_product | not_in_cart | too_large

// A shop, as the old code holds it.
pub foreign type Store

// The old cart's item and price handling, without its promotions.
pub foreign type Items

pub port Legacy {
  Store.open(shop: Shop) -> Store fails RepeatedSku
  Store.no_items(self) -> Items

  // A change that's refused leaves the items as they were.
  Items.add(edit self, sku: Str, quantity: Quantity) fails Refusal
  Items.remove(edit self, sku: Str, quantity: Quantity) fails Refusal

  // Returns one line for each product, in the order that they arrived.
  Items.lines(self) readonly -> List<Line>
}
