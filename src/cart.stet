// The new cart: the old Python code keeps its items and prices, and pricing does its promotions.
import ./basket { Basket, Line, order_is_forgotten }
import ./legacy { Bill, Change, Discount, Items, Promotion, Refusal, Store }
import ./pricing { Receipt, price }
import ./shop { Name, Shop }

pub type Cart {
  shop: read Shop,
  items: Items,
  pub readonly basket: Basket,
  pub readonly receipt: Receipt,
}
  // Nothing lingers from before the last change.
  claim identical(@receipt, price(@shop, @basket))

  // Entering a coupon twice leaves no trace either.
  claim @basket.coupons.all_distinct(code => code)

// The store has to be the one that was opened from this shop.
pub fn Cart.new(shop: Shop, store: Store) -> Cart {
  claim result.basket.lines.is_empty() and result.basket.coupons.is_empty()

  basket = basket_of([], [])
  Cart { shop, items: store.no_items(), receipt: price(shop, basket), basket }
}

// A change that's refused leaves the cart as it was. Entering a coupon again changes nothing.
pub fn Cart.apply(edit self, change: Change) {
  claim if fails { identical(@basket, old @basket) }

  // The lines are the ones that the old item handling has after the change.
  claim if succeeds {
    last Items.lines returned lines and is_permutation(@basket.lines, lines)
  }

  claim before Items.lines {
    match change {
      :add(sku, quantity) => Items.add(sku: sku, quantity: quantity) returned _
      :remove(sku, quantity) => Items.remove(sku: sku, quantity: quantity) returned _
      else => true
    }
  }

  // Any of the shop's coupons can be entered, and then stays until it's dropped.
  claim if change is :coupon(code) { succeeds == @shop.coupons.any(coupon => coupon.code == code) }
  claim if change is :drop(code) { succeeds == (old @basket).coupons.has(code) }
  claim if succeeds {
    every code: Name {
      @basket.coupons.has(code)
        == (change == :coupon(code) or ((old @basket).coupons.has(code) and change != :drop(code)))
    }
  }

  var coupons = copy @basket.coupons
  match change {
    :add(sku, quantity) => @items.add(sku, quantity)
    :remove(sku, quantity) => @items.remove(sku, quantity)
    :coupon(code) => {
      if not @shop.coupons.any(coupon => coupon.code == code) { fail Refusal.unknown_coupon }
      coupons.push_unique(code)
    }
    :drop(code) => {
      if not coupons.has(code) { fail Refusal.not_entered }
      coupons.retain(entered => entered != code)
    }
  }

  @basket = basket_of(@items.lines(), coupons)
  @receipt = price(@shop, @basket)
}

// The receipt in the old cart's terms, for comparing the two.
pub fn Cart.bill(self) -> Bill {
  claim result.total == @receipt.total() and result.gifts == @receipt.gifts
  claim result.discounts.sum(discount => discount.amount.units)
    == @receipt.rows.sum(row => row.discount.units)

  bundles = @receipt.bundles.map(use => Discount {
    promotion: Promotion { kind: :bundle, name: use.bundle.name },
    amount: use.saving,
  })

  coupons = @receipt.coupons.map(use => Discount {
    promotion: Promotion { kind: :coupon, name: use.coupon.code },
    amount: use.saving,
  })

  Bill { total: @receipt.total(), discounts: bundles + coupons, gifts: @receipt.gifts }
}

// Two carts in one shop that hold the same lines and coupons have the same receipt.
pub proof fn history_is_ignored(one: Cart, other: Cart) {
  require identical(one.shop, other.shop)
  require is_permutation(one.basket.lines, other.basket.lines)
  require is_permutation(one.basket.coupons, other.basket.coupons)
  claim identical(one.receipt, other.receipt)

  order_is_forgotten(one.basket, other.basket)
}

fn basket_of(lines: [Line], coupons: [Name]) -> Basket {
  Basket.of(lines, coupons) else panic("the old code keeps one line for each product")
}
