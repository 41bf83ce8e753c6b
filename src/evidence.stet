// All that's known about the numbers of one series: what was seen, and what was declared.
import ./numbers { Number, NumberSet, Range, covers }
import ./verdicts { Sighting, Verdict, Volume }

// The pages that one volume is declared to replace.
pub data Replacement { volume: Volume, pages: NumberSet }

pub type Evidence {
  pub readonly sightings: Map<Number, List<Sighting>>,
  sighted: NumberSet,  // The same numbers in order, to skip over a gap in one step.
  pub readonly withheld: NumberSet,
  pub readonly replacements: List<Replacement>,
}
  claim every number, _ in @sightings { covers(@sighted.ranges, number) }

pub fn Evidence.new(
  take sightings: Map<Number, List<Sighting>>,
  take withheld: NumberSet,
  take replacements: List<Replacement>,
) -> Evidence {
  claim result.sightings == old sightings
  claim result.withheld == old withheld and result.replacements == old replacements

  sighted = NumberSet.of(sightings.keys().map(number => Range.single(number)))
  Evidence { sightings, sighted, withheld, replacements }
}

pub spec fn Evidence.seen(self, number: Number) -> [Sighting] { @sightings.get(number) else [] }

pub spec fn Evidence.is_replaced(self, volume: Volume, number: Int) -> Bool {
  any declared in @replacements {
    declared.volume == volume and covers(declared.pages.ranges, number)
  }
}

// Returns the latest volume that's declared to replace the page.
pub fn Evidence.replaced_by(self, number: Number) -> Volume? {
  claim if result is some(volume) {
    any declared in @replacements {
      declared.volume == volume and covers(declared.pages.ranges, number)
    }
  }

  claim every declared in @replacements {
    if covers(declared.pages.ranges, number) {
      result is some(volume) and volume >= declared.volume
    }
  }

  var latest: Volume? = none
  for declared in @replacements {
    if declared.pages.has(number) { latest = max(declared.volume, latest else 0) }
  }

  latest
}

pub fn Evidence.verdict(self, number: Number) -> Verdict {
  // The rule is given this number's own facts, so its claims hold for the ledger too.
  spec is_withheld = covers(@withheld.ranges, number)
  claim result == verdicts.judge(@sightings.get(number) else [], is_withheld, @replaced_by(number))

  // A page displaces another volume's only if it's later, and is declared to replace it.
  claim if result is :present(volume) and @sightings.get(number) is some(all_seen) {
    every seen in all_seen {
      seen.volume == volume
        or (seen.volume < volume and any declared in @replacements {
          declared.volume == volume and covers(declared.pages.ranges, number)
        })
    }
  }

  verdicts.judge(@sightings.get(number) else [], @withheld.has(number), @replaced_by(number))
}

// Returns the end of a stretch that begins at `first`, and has the same verdict throughout.
pub fn Evidence.steady_until(self, first: Number) -> Number {
  claim result >= first
  claim every number in first..=result { @verdict(number) == @verdict(first) }

  if @sighted.has(first) { return first }

  var last = min(@sighted.steady_until(first), @withheld.steady_until(first))
  for declared in @replacements { last = min(last, declared.pages.steady_until(first)) }

  prove every number in first..=last { @sightings.get(number) is none }
  last
}
