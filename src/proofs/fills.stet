// Lemmas for the fills that add a whole line at a time.
part of fills

proof fn whole_lines_add(lines: [Line], sku: Name) {
  require lines.all_distinct(line => line.sku)
  claim units_added(lines.map(line => Change.add(line.sku, line.quantity)), sku)
    == (lines.first_where(line => line.sku == sku)?.quantity else 0)

  if lines.size > 0 { whole_lines_add(lines[..lines.size - 1], sku) }
}

proof fn any_order_fills(entries: [Change], order: [Int], basket: Basket) {
  require fills(entries, basket), is_order(order, entries.size)
  claim fills(order.map(at => entries[at]), basket)

  lists_each_once(order, entries.size)
  permutation_map(order, range_list(0, entries.size), at => entries[at])
  prove range_list(0, entries.size).map(at => entries[at]) == entries
  prove is_permutation(order.map(at => entries[at]), entries)
}

// There's no room for a position to be listed twice.
proof fn lists_each_once(order: [Int], entries: Int) {
  require order.size == entries, every at in 0..entries { order.has(at) }
  claim is_permutation(order, range_list(0, entries))

  if order.find(entries - 1) is some(last) and entries > 0 {
    lists_each_once(order.without(last), entries - 1)
    prove range_list(0, entries) == range_list(0, entries - 1) + [entries - 1]
    prove is_permutation(order, order.without(last) + [entries - 1])
  }
}
