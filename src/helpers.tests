// What the tests of several modules share.
import ./legacy { Change }
import ./shop {
  BulkPrice, Bundle, Coupon, Gift, Goods, Money, Name, Percent, Product, Quantity, Shop,
}

pub const example_shop: [u8] = embed "../examples/shop.json"

// The shop that README.md uses.
pub fn tea_shop() -> Shop { Shop.read(example_shop) }

// Generated shops and sessions use few names and small numbers, so that promotions often compete.
pub type Sku = a | b | c
pub type Code = x | y | z
pub type Few = Int where 1 <= it <= 3
pub type Cents = Int where 0 <= it <= 999

pub data GoodsSketch { first: (Sku, Few), second: (Sku, Few) }
pub data BundleSketch { priority: Few, goods: GoodsSketch, price: Cents }
pub data CouponSketch { priority: Few, percent: Percent?, amount: Cents, min_spend: Cents }

pub data ShopSketch {
  prices: [(Cents, Cents); 3],  // the usual price, and the price for four or more
  bundles: [BundleSketch; 3],
  coupons: [CouponSketch; 3],
  gifts: [(Sku, GoodsSketch); 2],
}

pub type Move = add(Sku, Few) | remove(Sku, Few) | coupon(Code) | drop(Code)

fn GoodsSketch.goods(self) -> Goods {
  var goods = Map<Name, Quantity>()
  for (sku, quantity) in [@first, @second] { goods[sku.name] = quantity }
  goods
}

pub fn ShopSketch.shop(self) -> Shop {
  var shop = Shop { products: [] }
  for at, (usual, bulk) in @prices {
    shop.products.push(Product {
      sku: Sku.all[at].name,
      price: Money.units(usual),
      bulk: [BulkPrice { at_least: 4, price: Money.units(bulk) }],
    })
  }

  // The names count down, so that their order isn't the order in the list.
  for at, bundle in @bundles {
    shop.bundles.push(Bundle {
      name: "bundle{3 - at}",
      priority: bundle.priority,
      goods: bundle.goods.goods(),
      price: Money.units(bundle.price),
    })
  }

  for at, coupon in @coupons {
    shop.coupons.push(Coupon {
      code: Code.all[2 - at].name,
      priority: coupon.priority,
      off: if coupon.percent is some(percent) {
        :percent(percent)
      } else {
        :amount(Money.units(coupon.amount))
      },
      min_spend: Money.units(coupon.min_spend),
    })
  }

  for (sku, purchase) in @gifts {
    shop.gifts.push(Gift { sku: sku.name, purchase: purchase.goods() })
  }

  shop
}

pub fn Move.change(self) -> Change {
  match self {
    :add(sku, quantity) => :add(sku.name, quantity)
    :remove(sku, quantity) => :remove(sku.name, quantity)
    :coupon(code) => :coupon(code.name)
    :drop(code) => :drop(code.name)
  }
}
