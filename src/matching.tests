fn sums(id: Int, child_id: Int, has_landed: Bool = true) -> Awaited {
  Awaited { id, child_id, code: "SUMS-1", has_landed, could_have_left: has_landed }
}

test "a label names its item, if the family's bag could hold it" {
  expect find_match(:label(2), [sums(1, 7), sums(2, 7), sums(3, 8)]) == :item(2)
  expect find_match(:label(4), [sums(1, 7)]) == :not_awaited
}

test "a code needs a name only if siblings have the same piece" {
  expect find_match(:code("SUMS-1", none), [sums(1, 7)]) == :item(1)
  expect find_match(:code("SUMS-1", none), [sums(1, 7), sums(2, 8)]) == :ambiguous
  expect find_match(:code("SUMS-1", 7), [sums(1, 7), sums(2, 8)]) == :item(1)
  expect find_match(:code("SUMS-1", 8), [sums(1, 7)]) == :not_awaited
  expect find_match(:code("SUMS-2", none), [sums(1, 7)]) == :not_awaited
}

test "a replacement is credited only once it could have landed" {
  expect find_match(:code("SUMS-1", 7), [sums(5, 7, has_landed: false), sums(1, 7)]) == :item(1)
  expect find_match(:code("SUMS-1", 7), [sums(5, 7), sums(1, 7)]) == :item(5)
  expect find_match(:code("SUMS-1", 7), [sums(5, 7, has_landed: false)]) == :not_awaited
  expect find_match(:label(5), [sums(5, 7, has_landed: false)]) == :item(5)
}
