type Small = Int where 0 <= it <= 30

fn ranges_of(ends: [(Small, Small)]) -> List<Range> {
  ends.map(((first, length)) => Range { first, last: first + length % 5 })
}

test "ranges that overlap or touch become one" {
  set = NumberSet.of(ranges_of([(9, 0), (1, 2), (4, 1), (2, 0), (9, 0)]))
  expect set.ranges == [Range { first: 1, last: 5 }, Range.single(9)]
}

test "sets agree with testing each number" (a: List<(Small, Small)>, b: List<(Small, Small)>) {
  (left, right) = (NumberSet.of(ranges_of(a)), NumberSet.of(ranges_of(b)))
  (both, only_left) = (left.intersection(right), left.difference(right))
  for number in 0..40 {
    is_left = ranges_of(a).any(range => range.has(number))
    is_right = ranges_of(b).any(range => range.has(number))
    expect left.has(number) == is_left
    expect both.has(number) == (is_left and is_right)
    expect only_left.has(number) == (is_left and not is_right)
  }
}

test "a set can hold every number" {
  everything = Range { first: 0, last: max_number }
  ends = NumberSet.of([Range.single(0), Range.single(max_number)])
  expect everything.size() == max_number + 1
  expect everything.parts_outside(ends) == [Range { first: 1, last: max_number - 1 }]
}
