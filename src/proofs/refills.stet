// Lemmas for the refills that add a whole line at a time, and for those of a small basket.
part of refills

proof fn any_order_is_a_refill(entries: [Change], order: [Int], basket: Basket) {
  require is_refill(entries, basket), is_order(order, entries.size)
  claim is_refill(order.map(at => entries[at]), basket)

  lists_each_once(order, entries.size)
}

// There's no room for a position to be listed twice.
proof fn lists_each_once(order: [Int], entries: Int) {
  require order.size == entries, every at in 0..entries { order.has(at) }
  claim is_permutation(order, range_list(0, entries))

  if order.find(entries - 1) is some(last) and entries > 0 {
    lists_each_once(order.without(last), entries - 1)
  }
}

proof fn nothing_left_is_a_refill(draft: Draft) {
  require every change: Change { not can_follow(change, draft) }
  claim is_refill(draft.changes, draft.basket)

  prove every line in draft.basket.lines {
    units_added(draft.changes, line.sku) == line.quantity
  } by {
    prove not can_follow(:add(line.sku, 1), draft)
  }
}
