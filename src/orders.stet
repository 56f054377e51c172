// The orders in which a basket's whole lines and its coupons are entered again.

// There are 720 orders of six entries, and seven times as many of seven.
const most_entries_for_every_order = 6

pub fn tries_every_order(entries: Int) -> Bool { entries <= most_entries_for_every_order }

// An order lists each of the positions from 0 up to `entries`, and nothing else.
pub spec fn is_order(order: [Int], entries: Int) -> Bool {
  order.size == entries
    and (every at in order { 0 <= at < entries })
    and every at in 0..entries { order.has(at) }
}

pub fn orders_to_try(entries: Size) -> List<List<Int>> {
  claim not result.is_empty(), every order in result { is_order(order, entries) }

  if tries_every_order(entries) { every_order(entries) } else { rotations_both_ways(entries) }
}

fn every_order(entries: Size) -> List<List<Int>> {
  claim not result.is_empty(), every order in result { is_order(order, entries) }

  var orders: List<List<Int>> = [[]]
  for entry in 0..entries {
    var longer = List<List<Int>>()
    for order in orders {
      for at in reverse 0..=order.size { longer.push(order[..at] + [entry] + order[at..]) }
    }

    orders = longer
  }

  orders
}

// These put every entry first and last, and any three entries in all six of their orders.
fn rotations_both_ways(entries: Size) -> List<List<Int>> {
  claim result.size == 2 * entries, every order in result { is_order(order, entries) }

  forward = List.filled_by(entries, first => List.filled_by(entries, at => (first + at) % entries))
  prove every first, order in forward { is_order(order, entries) } by {
    prove every at in 0..entries { order.has(at) } by {
      prove order[if at >= first { at - first } else { at + entries - first }] == at
    }
  }

  forward + forward.map(order => order.reversed())
}
