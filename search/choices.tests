fn first(size: Int) -> List<Int> { List.filled_by(size, at => at) }

test "each choice of up to that many is listed once" {
  expect choices([2, 5, 7], 2).sorted() == [[2], [2, 5], [2, 7], [5], [5, 7], [7]]
  expect choices([2, 5], Int.max_value()).sorted() == [[2], [2, 5], [5]]
  expect choices([], 3).is_empty() and choices([2, 5], 0).is_empty()
}

test "the count is that of the choices that are listed" {
  (size, most) = (each(1..11), each(1..12))
  count = choices(first(size), most).size
  expect has_more_choices(size, most, count - 1) and not has_more_choices(size, most, count)
}

test "counting copes with no things, and with huge numbers" {
  expect not has_more_choices(0, 3, 0)
  expect has_more_choices(1 << 56, Int.max_value(), 1 << 56)
  expect not has_more_choices(16, Int.max_value(), 65_535)
}
