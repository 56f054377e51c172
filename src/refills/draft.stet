// Keeps count as a refill is put together, a change at a time.
import /src/basket { Basket }
import /src/legacy { Change }
import /src/refills { units_added }
import /src/shop { Name }

type Count = Int where it >= 0

// The start of a refill, and the units that each line still lacks. It never has more of anything
// than the basket does.
internal type Draft {
  pub readonly basket: read Basket,
  pub readonly lacking: Map<Name, Count>,
  pub readonly changes: List<Change>,
}
  claim every line in @basket.lines {
    @lacking.get(line.sku) is some(units)
      and units_added(@changes, line.sku) + units == line.quantity
  }

  claim every sku, _ in @lacking {
    any line in @basket.lines { line.sku == sku }
  }

  claim every change in @changes {
    (change is :add(sku, _) and @lacking.has(sku))
      or (change is :coupon(code) and @basket.coupons.has(code))
  }

internal fn Draft.new(basket: Basket) -> Draft {
  claim result.basket == basket and result.changes.is_empty()

  Draft { basket, lacking: Map.of(basket.lines, line => (line.sku, line.quantity)), changes: [] }
}

internal fn Draft.push(edit self, take change: Change) {
  proved require change is :add(_, _) or (change is :coupon(code) and @basket.coupons.has(code))

  if change is :add(sku, units) { @lacking[sku] -= units }
  @changes.push(change)
}
