// The way into the old Python cart, which is in legacy/. legacy.py answers the port.
import ./basket { Basket, Line }
import ./shop { Amount, Name, Quantity, Shop }

// Two products' SKUs differ only by case, or not at all.
pub data RepeatedSku { sku: Text }

// Why a change to a cart was refused.
pub type Refusal = unknown_product | not_in_cart | too_large | unknown_coupon | not_entered

// Something that a shopper does. The last two enter and withdraw a coupon's code.
pub type Change = add(Name, Quantity) | remove(Name, Quantity) | coupon(Name) | drop(Name)

pub type Kind = bundle | coupon

// A bundle and a coupon may share a name.
pub data Promotion { kind: Kind, name: Name }

pub Promotion is Shown {
  fn text(self) -> Text { "{@kind.name} {@name}" }
}

// Bundles come before coupons, and each kind goes by name.
pub fn Promotion.rank(self) -> (Int, Str) { (Int(@kind), @name) }

// What one promotion took off.
pub data Discount { promotion: Promotion, amount: Amount }

// What a cart would charge, and give away. The gifts are sorted.
pub data Bill { total: Amount, discounts: List<Discount>, gifts: List<Name> }

// A shop, as the old code holds it.
pub foreign type Store

// The old cart's item and price handling, without its promotions.
pub foreign type Items

// The whole of the old cart.
pub foreign type OldCart

pub port Legacy {
  Store.open(shop: Shop) -> Store fails RepeatedSku
  Store.no_items(self) -> Items
  Store.empty_cart(self) -> OldCart

  // A change that's refused leaves the items as they were.
  Items.add(edit self, sku: Str, quantity: Quantity) fails Refusal
  Items.remove(edit self, sku: Str, quantity: Quantity) fails Refusal

  // Returns one line for each product, in the order that they arrived.
  Items.lines(self) readonly -> List<Line>

  OldCart.apply(edit self, change: Change) fails Refusal

  // Applies each in turn, up to the first that's refused. It saves a call for each change.
  OldCart.apply_all(edit self, changes: [Change]) fails Refusal

  OldCart.bill(self) readonly -> Bill
  OldCart.held_lines(self) readonly -> List<Line>

  // Returns every code that's entered, whether or not it has reached its minimum.
  OldCart.held_coupons(self) readonly -> List<Name>
}

// What the old cart holds, in the new one's terms. It's none if a product has two lines.
pub fn OldCart.basket(self) -> Basket? { Basket.of(@held_lines(), @held_coupons()) }
