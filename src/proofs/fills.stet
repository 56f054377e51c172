// Lemmas for the fills that add a whole line at a time, and for a small basket's ways.
part of fills

proof fn any_order_fills(entries: [Change], order: [Int], basket: Basket) {
  require fills(entries, basket), is_order(order, entries.size)
  claim fills(order.map(at => entries[at]), basket)

  lists_each_once(order, entries.size)
}

// There's no room for a position to be listed twice.
proof fn lists_each_once(order: [Int], entries: Int) {
  require order.size == entries, every at in 0..entries { order.has(at) }
  claim is_permutation(order, range_list(0, entries))

  if order.find(entries - 1) is some(last) and entries > 0 {
    lists_each_once(order.without(last), entries - 1)
  }
}

proof fn nothing_left_fills(done: [Change], basket: Basket) {
  require fills_part(done, basket), every change: Change { not can_follow(change, done, basket) }
  claim fills(done, basket)

  prove every line in basket.lines { units_added(done, line.sku) == line.quantity } by {
    prove not can_follow(:add(line.sku, 1), done, basket)
  }
}
