test "subsets come smallest first, and each just once" {
  expect smallest_subsets(0, 64) == [0]
  expect smallest_subsets(0b1101, 64) == [0, 0b1, 0b100, 0b1000, 0b101, 0b1001, 0b1100, 0b1101]
  expect smallest_subsets(0b1101, 5) == [0, 0b1, 0b100, 0b1000, 0b101]
  expect Set.of(smallest_subsets(span(58, 6), 64)).size == 64
}
