// All that's known about the numbers of one series: what was seen, and what was declared.
import ./numbers { Number, NumberSet, Range, covers, max_number }
import ./verdicts { Sighting, Verdict, Volume }

// The pages that one volume is declared to replace, or to have slip sheets for.
pub data VolumePages { volume: Volume, pages: NumberSet }

pub spec fn names_page(declarations: [VolumePages], volume: Volume, number: Int) -> Bool {
  any declared in declarations {
    declared.volume == volume and covers(declared.pages.ranges, number)
  }
}

// Each of the pages has this sighting.
pub data Sighted { pages: Range, sighting: Sighting }

pub spec fn sightings_at(sighted: [Sighted], number: Int) -> [Sighting] {
  sighted.filter(seen => seen.pages.first <= number <= seen.pages.last).map(seen => seen.sighting)
}

// The ends of the sighted ranges cut the numbers into stretches: each end, and each gap between
// them. A stretch is seen alike throughout, so it costs the same however long it is.
pub type Evidence {
  ends: NumberSet,
  sightings: Map<Number, List<Sighting>>,  // by the last number of each stretch
  pub readonly withheld: NumberSet,
  pub readonly replacements: List<VolumePages>,
  pub readonly slip_sheets: List<VolumePages>,
}

fn end_of_stretch(ends: NumberSet, number: Number) -> Number {
  claim result >= number
  claim result == number or every other in number..=result { not covers(ends.ranges, other) }
  claim covers(ends.ranges, number) or result == max_number or covers(ends.ranges, result + 1)

  if ends.has(number) { number } else { ends.steady_until(number) }
}

pub fn Evidence.new(
  sighted: [Sighted],
  take withheld: NumberSet,
  take replacements: List<VolumePages>,
  take slip_sheets: List<VolumePages> = [],
) -> Evidence {
  claim every number: Number { result.seen(number) == sightings_at(sighted, number) }
  claim result.withheld == old withheld and result.replacements == old replacements
  claim result.slip_sheets == old slip_sheets

  var known = Evidence {
    ends: ends_of(sighted),
    sightings: Map(),
    withheld,
    replacements,
    slip_sheets,
  }

  for seen in sighted { known.add(seen) }

  known
}

fn Evidence.add(edit self, seen: Sighted) {
  proved require covers(@ends.ranges, seen.pages.first) and covers(@ends.ranges, seen.pages.last)
  claim identical(self, Evidence { ..old self, sightings: @sightings })
  claim @adds_to(old self, seen.sighting, seen.pages.first, seen.pages.last)

  var first: Int = seen.pages.first
  while first <= seen.pages.last {
    invariant @adds_to(old self, seen.sighting, seen.pages.first, first - 1)

    last = end_of_stretch(@ends, first)

    // `first` begins a stretch, so no other number shares the list that's added to.
    prove every number: Number {
      (end_of_stretch(@ends, number) == last) == (first <= number <= last)
    }

    @sightings.get_or_insert(last, []).push(seen.sighting)
    first = last + 1
  }
}

// The numbers from `first` to `last` have gained the sighting, and the others are as before.
spec fn Evidence.adds_to(
  self,
  before: Evidence,
  sighting: Sighting,
  first: Int,
  last: Int,
) -> Bool {
  every number: Number {
    @seen(number)
      == if first <= number <= last {
        before.seen(number) + [sighting]
      } else {
        before.seen(number)
      }
  }
}

fn ends_of(sighted: [Sighted]) -> NumberSet {
  claim every seen in sighted {
    covers(result.ranges, seen.pages.first) and covers(result.ranges, seen.pages.last)
  }

  var ends = List<Range>()
  for seen in sighted {
    ends.push(Range.single(seen.pages.first))
    if seen.pages.size() > 1 { ends.push(Range.single(seen.pages.last)) }
  }

  NumberSet.of(ends)
}

pub fn Evidence.seen(self, number: Number) -> [Sighting] {
  @sightings.get(end_of_stretch(@ends, number)) else []
}

pub spec fn Evidence.is_replaced(self, volume: Volume, number: Int) -> Bool {
  names_page(@replacements, volume, number)
}

// Returns the latest volume that's declared to replace the page.
pub fn Evidence.replaced_by(self, number: Number) -> Volume? {
  claim if result is some(volume) {
    any declared in @replacements {
      declared.volume == volume and covers(declared.pages.ranges, number)
    }
  }

  claim every declared in @replacements {
    if covers(declared.pages.ranges, number) {
      result is some(volume) and volume >= declared.volume
    }
  }

  var latest: Volume? = none
  for declared in @replacements {
    if declared.pages.has(number) { latest = max(declared.volume, latest else 0) }
  }

  latest
}

pub spec fn Evidence.has_slip_sheet(self, volume: Volume, number: Int) -> Bool {
  names_page(@slip_sheets, volume, number)
}

// Returns the volumes that are declared to have the page's slip sheet.
pub fn Evidence.sheet_volumes(self, number: Number) -> List<Volume> {
  claim every volume: Volume {
    result.has(volume) == (covers(@withheld.ranges, number) and @has_slip_sheet(volume, number))
  }

  // Few pages are withheld, and this spares the rest a search of each volume.
  if not @withheld.has(number) { return [] }
  @slip_sheets.filter(declared => declared.pages.has(number)).map(declared => declared.volume)
}

pub fn Evidence.verdict(self, number: Number) -> Verdict {
  // The rule is given this number's own facts, so its claims hold for the ledger too.
  spec is_withheld = covers(@withheld.ranges, number)
  claim result
    == verdicts.judge(@seen(number), is_withheld, @replaced_by(number), @sheet_volumes(number))

  // A page displaces another volume's only if it's later, and is declared to replace it.
  claim if result is :present(volume) {
    every seen in @seen(number) {
      seen.volume == volume
        or (seen.volume < volume and any declared in @replacements {
          declared.volume == volume and covers(declared.pages.ranges, number)
        })
    }
  }

  verdicts.judge(@seen(number), @withheld.has(number), @replaced_by(number), @sheet_volumes(number))
}

// Returns the end of a stretch that begins at `first`, and has the same verdict throughout.
pub fn Evidence.steady_until(self, first: Number) -> Number {
  claim result >= first
  claim every number in first..=result { @verdict(number) == @verdict(first) }

  if @ends.has(first) { return first }

  var last = min(@ends.steady_until(first), @withheld.steady_until(first))
  for declared in @replacements { last = min(last, declared.pages.steady_until(first)) }
  if @withheld.has(first) { last = @same_sheets_until(Range { first, last }) }

  prove every number in first..=last { @replaced_by(number) == @replaced_by(first) }
  prove every number in first..=last { @seen(number) == @seen(first) }
  last
}

// Returns the end of the range's first stretch that has the same slipsheet rows throughout.
fn Evidence.same_sheets_until(self, range: Range) -> Number {
  proved require every number in range.first..=range.last { covers(@withheld.ranges, number) }
  claim range.first <= result <= range.last
  claim every number in range.first..=result {
    @sheet_volumes(number) == @sheet_volumes(range.first)
  }

  var last = range.last
  for declared in @slip_sheets {
    invariant range.first <= last <= range.last

    last = min(last, declared.pages.steady_until(range.first))
  }

  prove every number in range.first..=last {
    @sheet_volumes(number) == @sheet_volumes(range.first)
  } by {
    filter_same(@slip_sheets, one => one.pages.has(number), one => one.pages.has(range.first))
  }

  last
}
