// The orders in which a basket is filled again, to see whether the old cart cares.

// There are 720 orders of six entries, and seven times as many of seven.
const most_entries_for_every_order = 6

pub fn tries_every_order(entries: Int) -> Bool { entries <= most_entries_for_every_order }

// Each order lists the positions from 0 up to `entries`.
pub fn orders_to_try(entries: Size) -> List<List<Int>> {
  if tries_every_order(entries) { every_order(entries) } else { rotations_both_ways(entries) }
}

fn every_order(entries: Size) -> List<List<Int>> {
  var orders: List<List<Int>> = [[]]
  for entry in 0..entries {
    var longer = List<List<Int>>()
    for order in orders {
      for at in reverse 0..=order.size { longer.push(order[..at] + [entry] + order[at..]) }
    }

    orders = longer
  }

  orders
}

// These put every entry first and last, and any three entries in all six of their orders.
fn rotations_both_ways(entries: Size) -> List<List<Int>> {
  forward = List.filled_by(entries, first => List.filled_by(entries, at => (first + at) % entries))
  forward + forward.map(order => order.reversed())
}
