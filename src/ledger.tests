import ./evidence { Replacement }
import ./numbers { Number, max_number }
import ./verdicts { Condition, Sighting }

type Small = Int where 0 <= it <= 15
type FewVolumes = Int where 0 <= it <= 2

fn set_of(ends: [(Small, Small)]) -> NumberSet {
  NumberSet.of(ends.map(((a, b)) => Range { first: min(a, b), last: max(a, b) }))
}

test "the runs agree with judging each number alone" (
  span: List<(Small, Small)>,
  seen: List<(Small, FewVolumes, Condition)>,
  withheld: List<(Small, Small)>,
  replaced: List<(FewVolumes, Small, Small)>,
) {
  var sightings = Map<Number, List<Sighting>>()
  for (number, volume, condition) in seen {
    sightings.get_or_insert(number, []).push(Sighting { volume, condition })
  }

  replacements = replaced.map(((volume, a, b)) => Replacement { volume, pages: set_of([(a, b)]) })
  known = Evidence.new(sightings, set_of(withheld), replacements)
  account = Ledger.new(set_of(span), known)
  for number in 0..=16 {
    found = account.runs.filter(run => run.range.has(number)).map(run => run.verdict)
    if set_of(span).has(number) {
      expect found == [known.verdict(number)]
    } else {
      expect found.is_empty()
    }
  }
}

test "the largest span takes only a few runs" {
  sightings = Map.of(
    [7, 8],
    number => (Number(number), List.filled(1, Sighting { volume: 1, condition: :sound })),
  )
  known = Evidence.new(sightings, NumberSet.of([Range { first: 10, last: max_number }]), [])
  account = Ledger.new(NumberSet.of([Range { first: 0, last: max_number }]), known)
  expect account.runs.map(run => run.range.first) == [0, 7, 9, 10]
  expect Status.all.map(status => account.total(status)) == [2, max_number - 9, 8, 0]
  expect account.pages(:missing).ranges == [Range { first: 0, last: 6 }, Range.single(9)]
}
