// The refills that add a whole line at a time. Each line and each coupon is an entry, and these
// refills differ only in the order of the entries.
import /src/basket { Basket }
import /src/legacy { Change }
import /src/refills { Refill, is_refill, keeps_lines_whole, units_added }

// There are 720 orders of six entries, and seven times as many of seven. An entry can have any
// number of units, so this is apart from the limit on a small basket, though both are six.
const most_entries_for_every_order = 6

pub fn tries_every_order(entries: Int) -> Bool { entries <= most_entries_for_every_order }

pub fn by_whole_lines(basket: Basket) -> List<Refill> {
  claim not result.is_empty()
  claim every changes in result {
    is_refill(changes, basket) and keeps_lines_whole(changes, basket)
  }

  entries = basket.lines.map(line => Change.add(line.sku, line.quantity))
    + basket.coupons.map(code => Change.coupon(code))
  prove every line in basket.lines { units_added(entries, line.sku) == line.quantity }

  orders = orders_to_try(entries.size)
  prove every order in orders { is_refill(order.map(at => entries[at]), basket) } by {
    any_order_is_a_refill(entries, order, basket)
  }

  orders.map(order => order.map(at => entries[at]))
}

// An order lists each of the positions from 0 up to `entries`, and nothing else.
spec fn is_order(order: [Int], entries: Int) -> Bool {
  order.size == entries
    and (every at in order { 0 <= at < entries })
    and every at in 0..entries { order.has(at) }
}

pub fn orders_to_try(entries: Size) -> List<List<Int>> {
  claim not result.is_empty(), every order in result { is_order(order, entries) }

  if tries_every_order(entries) { every_order(entries) } else { rotations_both_ways(entries) }
}

fn every_order(entries: Size) -> List<List<Int>> {
  claim not result.is_empty(), every order in result { is_order(order, entries) }

  var orders: List<List<Int>> = [[]]
  for entry in 0..entries {
    var longer = List<List<Int>>()
    for order in orders {
      for at in reverse 0..=order.size { longer.push(order[..at] + [entry] + order[at..]) }
    }

    orders = longer
  }

  orders
}

// These put every entry first and last, and any three entries in all six of their orders.
fn rotations_both_ways(entries: Size) -> List<List<Int>> {
  claim result.size == 2 * entries, every order in result { is_order(order, entries) }

  forward = List.filled_by(entries, first => List.filled_by(entries, at => (first + at) % entries))
  prove every first, order in forward { is_order(order, entries) } by {
    prove every at in 0..entries { order.has(at) } by {
      prove order[if at >= first { at - first } else { at + entries - first }] == at
    }
  }

  forward + forward.map(order => order.reversed())
}

proof fn any_order_is_a_refill(entries: [Change], order: [Int], basket: Basket) {
  require is_refill(entries, basket), is_order(order, entries.size)
  claim is_refill(order.map(at => entries[at]), basket)

  lists_each_once(order, entries.size)
}

// There's no room for a position to be listed twice.
proof fn lists_each_once(order: [Int], entries: Int) {
  require order.size == entries, every at in 0..entries { order.has(at) }
  claim is_permutation(order, range_list(0, entries))

  if order.find(entries - 1) is some(last) and entries > 0 {
    lists_each_once(order.without(last), entries - 1)
  }
}
