// What a cart holds, with no trace of how it got there. New prices are worked out from this alone.
import ./shop { Amount, Goods, Money, Name, Quantity }

pub data Line { sku: Name, quantity: Quantity, unit_price: Amount }

pub fn Line.cost(self) -> Amount { @unit_price * @quantity }

// Both lists are sorted, which is what forgets the order of arrival.
pub type Basket { pub readonly lines: List<Line>, pub readonly coupons: List<Name> }
  claim @lines.all_distinct(line => line.sku)

// Returns none if a product has two lines.
pub fn Basket.of(lines: [Line], coupons: [Name]) -> Basket? {
  claim (result is not none) == lines.all_distinct(line => line.sku)
  claim if result is some(basket) {
    is_permutation(basket.lines, lines)
      and basket.coupons == coupons.sorted()
      and basket.lines.strictly_sorted((a, b) => a.sku < b.sku)
  }

  sorted = lines.sorted_by(line => line.sku[..])
  for at in 1..sorted.size {
    if sorted[at - 1].sku == sorted[at].sku { return none }
  }

  Basket { lines: sorted, coupons: coupons.sorted() }
}

pub proof fn order_is_forgotten(
  lines: [Line],
  coupons: [Name],
  other_lines: [Line],
  other_coupons: [Name],
) {
  require is_permutation(lines, other_lines), is_permutation(coupons, other_coupons)
  claim identical(Basket.of(lines, coupons), Basket.of(other_lines, other_coupons))

  permutation_distinct(lines, other_lines, line => line.sku)
  if Basket.of(lines, coupons) is some(one)
      and Basket.of(other_lines, other_coupons) is some(other) {
    permutation_transitive(one.lines, lines, other_lines)
    permutation_transitive(one.lines, other_lines, other.lines)
    permutation_sorted(one.lines, other.lines, (a, b) => a.sku < b.sku)
    prove identical(one.coupons, other.coupons)
    prove identical(one, other)
  }
}

// The old item handling refuses any change that would make this overflow.
pub fn Basket.subtotal(self) -> Money { @lines.sum(line => line.cost()) }

pub spec fn includes(lines: [Line], goods: Goods) -> Bool {
  every sku, wanted in goods {
    any line in lines { line.sku == sku and line.quantity >= wanted }
  }
}

pub fn Basket.holds(self, goods: Goods) -> Bool {
  claim result == includes(@lines, goods)

  goods.all((sku, wanted) => @lines.any(line => line.sku == sku and line.quantity >= wanted))
}
