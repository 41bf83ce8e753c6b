// Ranges and sets of serial numbers. A set is kept as ranges, so its cost doesn't depend on how
// many numbers it has.

// The largest number of 18 digits, which is as many as always fit in an Int.
pub const max_number = 999_999_999_999_999_999

pub type Number = Int where 0 <= it <= max_number

// Both ends are included, as they are in a cover letter.
pub data Range { first: Number, last: Number } where first <= last

pub fn Range.single(number: Number) -> Range { Range { first: number, last: number } }
pub fn Range.size(self) -> Int { @last - @first + 1 }
pub fn Range.has(self, number: Number) -> Bool { @first <= number <= @last }

pub type NumberSet { pub readonly ranges: List<Range> }
  // The ranges are in order and never touch, so no fewer of them could name the same numbers.
  claim are_apart(@ranges)

pub spec fn are_apart(ranges: [Range]) -> Bool {
  every j in 0..ranges.size {
    every i in 0..j { ranges[i].last + 1 < ranges[j].first }
  }
}

pub spec fn covers(ranges: [Range], number: Int) -> Bool {
  any range in ranges { range.first <= number <= range.last }
}

// The ranges may overlap, and may come in any order.
pub fn NumberSet.of(ranges: [Range]) -> NumberSet {
  claim every number: Int { covers(result.ranges, number) == covers(ranges, number) }

  in_order = ranges.sorted_by(range => range.first)
  var merged = List<Range>()
  for at, range in in_order {
    invariant every number: Int { covers(merged, number) == covers(in_order[..at], number) }
    invariant if merged.size > 0 {
      at > 0 and merged[merged.size - 1].first <= in_order[at - 1].first
    }

    if merged.last() is some(previous) and range.first <= previous.last + 1 {
      merged[merged.size - 1] = Range {
        first: previous.first,
        last: max(previous.last, range.last),
      }
    } else {
      merged.push(range)
    }
  }

  NumberSet { ranges: merged }
}

// Returns the position of the first range that ends at or after the number.
fn NumberSet.position(self, number: Number) -> Size {
  claim result <= @ranges.size
  claim every i in 0..@ranges.size { (i < result) == (@ranges[i].last < number) }

  @ranges.partition_point(range => range.last < number)
}

pub fn NumberSet.has(self, number: Number) -> Bool {
  claim result == covers(@ranges, number)

  @ranges.get(@position(number)) is some(range) and range.first <= number
}

// Returns the end of the stretch that begins at `first`, and is all in the set or all out of it.
pub fn NumberSet.steady_until(self, first: Number) -> Number {
  claim result >= first
  claim every number in first..=result { covers(@ranges, number) == covers(@ranges, first) }
  claim result == max_number or covers(@ranges, result + 1) != covers(@ranges, first)

  next = @ranges.get(@position(first)) else return max_number
  if next.first <= first { next.last } else { next.first - 1 }
}

pub fn Range.is_within(self, set: NumberSet) -> Bool {
  claim result == every number in @first..=@last { covers(set.ranges, number) }

  set.has(@first) and set.steady_until(@first) >= @last
}

pub fn Range.meets(self, set: NumberSet) -> Bool {
  claim result == any number in @first..=@last { covers(set.ranges, number) }

  set.has(@first) or set.steady_until(@first) < @last
}

// Returns the parts of the range that are in the set, in order.
pub fn Range.parts_in(self, set: NumberSet) -> List<Range> { @parts(set, are_members: true) }

// Returns the parts of the range that aren't in the set, in order.
pub fn Range.parts_outside(self, set: NumberSet) -> List<Range> { @parts(set, are_members: false) }

fn Range.parts(self, set: NumberSet, are_members: Bool) -> List<Range> {
  claim every number: Int {
    covers(result, number)
      == (@first <= number <= @last and covers(set.ranges, number) == are_members)
  }

  var parts = List<Range>(), first: Int = @first
  while first <= @last {
    last = min(set.steady_until(first), @last)
    if set.has(first) == are_members { parts.push(Range { first, last }) }
    first = last + 1
  }

  parts
}

pub fn NumberSet.intersection(self, other: NumberSet) -> NumberSet {
  claim every number: Int {
    covers(result.ranges, number) == (covers(@ranges, number) and covers(other.ranges, number))
  }

  NumberSet.of(@ranges.flat_map(range => range.parts_in(other)))
}

pub fn NumberSet.difference(self, other: NumberSet) -> NumberSet {
  claim every number: Int {
    covers(result.ranges, number) == (covers(@ranges, number) and not covers(other.ranges, number))
  }

  NumberSet.of(@ranges.flat_map(range => range.parts_outside(other)))
}

// Gathers the ranges that have the same key into a set.
pub fn sets_by_key<K: Key + Copy>(keyed: [(K, Range)]) -> Map<K, NumberSet> {
  claim every key: K {
    every number: Int {
      (result.get(key) is some(set) and covers(set.ranges, number))
        == covers_under(keyed, key, number)
    }
  }

  var grouped = Map<K, List<Range>>()
  for done, (under, range) in keyed {
    invariant every key: K {
      every number: Int {
        (grouped.get(key) is some(ranges) and covers(ranges, number))
          == covers_under(keyed[..done], key, number)
      }
    }

    grouped.get_or_insert(under, []).push(range)
  }

  var sets = Map<K, NumberSet>()
  for under, ranges in grouped { sets[under] = NumberSet.of(ranges) }
  sets
}

pub spec fn covers_under<K: Key + Copy>(keyed: [(K, Range)], key: K, number: Int) -> Bool {
  any (under, range) in keyed { under == key and range.first <= number <= range.last }
}
