// What the tests of several modules share.
import ./basket { Basket, Line }
import ./legacy { Bill, Change, Discount, Promotion }
import ./shop {
  Amount, BulkPrice, Bundle, Coupon, Gift, Goods, Money, Name, Percent, Product, Quantity, Shop,
}

pub const example_shop: [u8] = embed "../examples/shop.json"

// The shop that README.md uses.
pub fn tea_shop() -> Shop { Shop.read(example_shop) }

// Two mugs or two teas are a bundle too, though a mug and a tea come first.
pub fn shop_with_pairs() -> Shop {
  var shop = tea_shop()
  shop.bundles.push(Bundle { name: "two-mugs", goods: goods([("MUG", 2)]), price: 17.50 })
  shop.bundles.push(Bundle { name: "two-teas", goods: goods([("TEA", 2)]), price: 8.50 })
  shop
}

// The tea shop, with one group of coupons. FRIEND would save more than HELLO, but has the lower
// priority.
pub fn shop_with_group() -> Shop {
  var shop = tea_shop()
  shop.coupons = [
    Coupon { code: "WELCOME", group: "welcome", priority: 3, off: :amount(5), min_spend: 30 },
    Coupon { code: "HELLO", group: "welcome", priority: 2, off: :amount(2) },
    Coupon { code: "FRIEND", group: "welcome", priority: 1, off: :amount(3) },
  ]
  shop
}

pub fn products(prices: [(Name, Amount)]) -> List<Product> {
  prices.map(((sku, price)) => Product { sku, price })
}

pub fn goods(wanted: [(Name, Quantity)]) -> Goods { Map.of_pairs(wanted) }

// A basket of the shop's products, at their usual prices.
pub fn basket_in(shop: Shop, contents: [(Name, Quantity)], coupons: [Name]) -> Basket {
  lines = contents.map(((sku, quantity)) => {
    product = shop.products.first_where(product => product.sku == sku) else panic("it's sold")
    Line { sku, quantity, unit_price: product.price }
  })

  Basket.of(lines, coupons) else panic("the products differ")
}

pub fn bundle(name: Name, amount: Amount) -> Discount {
  Discount { promotion: Promotion { kind: :bundle, name }, amount }
}

pub fn coupon(name: Name, amount: Amount) -> Discount {
  Discount { promotion: Promotion { kind: :coupon, name }, amount }
}

pub fn bill(discounts: List<Discount>, subtotal: Amount = 100) -> Bill {
  Bill { total: subtotal - discounts.sum(discount => discount.amount), discounts, gifts: [] }
}

// In promotion order. Some share a name, and some differ only by case.
pub const promotions: List<Promotion> = [
  Promotion { kind: :bundle, name: "B" },
  Promotion { kind: :bundle, name: "a" },
  Promotion { kind: :coupon, name: "A" },
  Promotion { kind: :coupon, name: "a" },
]

// What each of those promotions saves. The amounts are small, so that bills often tie.
pub type Saving = Int where 0 <= it <= 3
pub type Savings = [Saving; 4]

// A cart lists its discounts as they were taken, which needn't be in promotion order.
pub fn discounts_for(savings: Savings) -> List<Discount> {
  [1, 0, 3, 2].map(at => Discount { promotion: promotions[at], amount: Money(savings[at]) })
}

// Generated shops and sessions use few names and small numbers, so that promotions often compete.
pub type Sku = a | b | c
pub type Code = x | y | z
pub type Group = welcome | staff
pub type Few = Int where 1 <= it <= 3
pub type Cents = Int where 0 <= it <= 999

pub data GoodsSketch { first: (Sku, Few), second: (Sku, Few) }
pub data BundleSketch { priority: Few, goods: GoodsSketch, price: Cents }

pub data CouponSketch {
  group: Group?,
  priority: Few,
  percent: Percent?,
  amount: Cents,
  min_spend: Cents,
}

pub data ShopSketch {
  prices: [(Cents, Cents); 3],  // the usual price, and the price for four or more
  bundles: [BundleSketch; 3],
  coupons: [CouponSketch; 3],
  gifts: [(Sku, GoodsSketch); 2],
}

pub type Move = add(Sku, Few) | remove(Sku, Few) | coupon(Code) | drop(Code)

fn GoodsSketch.goods(self, suffix: Str) -> Goods {
  var wanted = Map<Name, Quantity>()
  for (sku, quantity) in [@first, @second] { wanted[sku.name + suffix] = quantity }
  wanted
}

// Every name in the shop ends with the suffix, except a group's, so that two shops can share one.
pub fn ShopSketch.shop(self, suffix: Str = "") -> Shop {
  var shop = Shop { products: [] }
  for at, (usual, bulk) in @prices {
    shop.products.push(Product {
      sku: Sku.all[at].name + suffix,
      price: Money.units(usual),
      bulk: [BulkPrice { at_least: 4, price: Money.units(bulk) }],
    })
  }

  // The names count down, so that their order isn't the order in the list.
  for at, bundle in @bundles {
    shop.bundles.push(Bundle {
      name: "bundle{3 - at}{suffix}",
      priority: bundle.priority,
      goods: bundle.goods.goods(suffix),
      price: Money.units(bundle.price),
    })
  }

  for at, coupon in @coupons {
    shop.coupons.push(Coupon {
      code: Code.all[2 - at].name + suffix,
      group: coupon.group.map(group => group.name),
      priority: coupon.priority,
      off: if coupon.percent is some(percent) {
        :percent(percent)
      } else {
        :amount(Money.units(coupon.amount))
      },
      min_spend: Money.units(coupon.min_spend),
    })
  }

  for (sku, purchase) in @gifts {
    shop.gifts.push(Gift { sku: sku.name + suffix, purchase: purchase.goods(suffix) })
  }

  shop
}

pub fn Move.change(self, suffix: Str = "") -> Change {
  match self {
    :add(sku, quantity) => :add(sku.name + suffix, quantity)
    :remove(sku, quantity) => :remove(sku.name + suffix, quantity)
    :coupon(code) => :coupon(code.name + suffix)
    :drop(code) => :drop(code.name + suffix)
  }
}

// A wide shop joins two small ones, so that a basket can have twelve lines and coupons.
pub type Aisle = left | right
pub data WideSketch { left: ShopSketch, right: ShopSketch }
pub data WideMove { aisle: Aisle, move: Move }

pub fn WideSketch.shop(self) -> Shop {
  left = @left.shop("-left")
  right = @right.shop("-right")
  Shop {
    products: left.products + right.products,
    bundles: left.bundles + right.bundles,
    coupons: left.coupons + right.coupons,
    gifts: left.gifts + right.gifts,
  }
}

pub fn WideMove.change(self) -> Change { @move.change("-{@aisle.name}") }
