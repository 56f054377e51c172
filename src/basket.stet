// What a cart holds, with no trace of how it got there. New prices are worked out from this alone.
import ./shop { Amount, Goods, Money, Name, Quantity }

pub data Line { sku: Name, quantity: Quantity, unit_price: Amount }

pub fn Line.cost(self) -> Amount { @unit_price * @quantity }

// Both lists are sorted, which is what forgets the order of arrival.
pub type Basket { pub readonly lines: List<Line>, pub readonly coupons: List<Name> }
  claim @lines.strictly_sorted((a, b) => a.sku < b.sku) and @coupons.is_sorted()

// Returns none if a product has two lines.
pub fn Basket.of(lines: [Line], coupons: [Name]) -> Basket? {
  claim (result is not none) == lines.all_distinct(line => line.sku)
  claim if result is some(basket) {
    is_permutation(basket.lines, lines) and is_permutation(basket.coupons, coupons)
  }

  sorted = lines.sorted_by(line => line.sku[..])
  for at in 1..sorted.size {
    if sorted[at - 1].sku == sorted[at].sku { return none }
  }

  Basket { lines: sorted, coupons: coupons.sorted() }
}

pub proof fn order_is_forgotten(one: Basket, other: Basket) {
  require is_permutation(one.lines, other.lines), is_permutation(one.coupons, other.coupons)
  claim identical(one, other)

  permutation_sorted(one.lines, other.lines, (a, b) => a.sku < b.sku)
  permutation_sorted(one.coupons, other.coupons, (a, b) => a < b)
}

// How many lines and coupons it has.
pub fn Basket.entries(self) -> Int { @lines.size + @coupons.size }

// The old item handling refuses any change that would make this overflow.
pub fn Basket.subtotal(self) -> Money { @lines.sum(line => line.cost()) }

pub spec fn includes(lines: [Line], goods: Goods) -> Bool {
  every sku, wanted in goods {
    any line in lines { line.sku == sku and line.quantity >= wanted }
  }
}

pub fn Basket.holds(self, goods: Goods) -> Bool {
  claim result == includes(@lines, goods)

  goods.all((sku, wanted) => @lines.any(line => line.sku == sku and line.quantity >= wanted))
}
