// What a shop sells and what it promotes, as its JSON file gives it.
import json { Json }

pub type Money = Decimal(2)
pub type Amount = Money where it >= 0, "can't be negative"
pub type Quantity = Int where it >= 1

// Sessions and reports separate names by spaces and commas.
pub type Name = Text where is_name(it), "must be one word, with no comma"

pub fn is_name(text: Str) -> Bool {
  not text.is_empty()
    and text.chars.all(c => not (c.is_space() or c.is_unsafe_to_print() or c == ','))
}

// The price of every unit on a line that has at least this many.
pub data BulkPrice { at_least: Quantity, price: Amount }
pub data Product { sku: Name, price: Amount, bulk: List<BulkPrice> = [] }

// How many units of each product a promotion asks for.
pub type Goods = Map<Name, Quantity> where not it.is_empty(), "must name a product"

// Sells a set of goods for one price. Higher priorities go first.
pub data Bundle { name: Name, priority: Int = 0, goods: Goods, price: Amount }

pub type Percent = Int where 1 <= it <= 100
pub type Reduction = percent(Percent) | amount(Amount)

// Reduces what's left to pay, if the subtotal before any discount is at least min_spend.
pub data Coupon {
  code: Name,
  group: Name? = none,  // the new cart takes off only one coupon from each
  priority: Int = 0,
  off: Reduction,
  min_spend: Amount = 0,
}

pub Coupon is Json { null_is_none = false }

// One free unit for a basket that holds the purchase.
pub data Gift { sku: Name, purchase: Goods }

pub data Shop {
  products: List<Product>,
  bundles: List<Bundle> = [],
  coupons: List<Coupon> = [],
  gifts: List<Gift> = [],
}

pub Shop is Json

pub data InvalidShop { reason: Text }

pub fn Shop.read(source: [u8]) -> Shop {
  claim if succeeds {
    result.bundles.all_distinct(bundle => bundle.name)
      and result.coupons.all_distinct(coupon => coupon.code)
  }

  shop = json.decode_strict<Shop>(source) catch e { fail InvalidShop { reason: "{e}" } }
  refuse_repeats("bundle", shop.bundles.map(bundle => bundle.name))
  refuse_repeats("coupon", shop.coupons.map(coupon => coupon.code))

  sold = Set.of(shop.products.map(product => product.sku))
  promoted = shop.bundles.flat_map(bundle => bundle.goods.keys())
    + shop.gifts.flat_map(gift => gift.purchase.keys() + [gift.sku])
  if promoted.first_where(sku => not sold.has(sku)) is some(sku) {
    fail InvalidShop { reason: "a promotion names {sku}, which isn't a product" }
  }

  shop
}

// Names break ties in priority, so they have to differ.
fn refuse_repeats(kind: Str, names: [Name]) {
  claim succeeds == names.all_distinct(name => name)

  var seen = Set<Text>()
  for at, name in names {
    invariant every each: Name { seen.has(each) == names[..at].has(each) }

    if seen.has(name) {
      fail InvalidShop { reason: "there's more than one {kind} named {name}" }
    }

    seen.add(name)
  }
}
