test "a bundle's first 99 sets are added one by one, and then the rest at once" {
  expect batches(0).is_empty() and batches(100) == List.filled(100, 1)
  expect batches(101) == List.filled(99, 1) + [2]
  expect batches(Int.max_value()) == List.filled(99, 1) + [Int.max_value() - 99]
}
