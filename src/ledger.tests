import ./evidence { Sighted, VolumePages }
import ./numbers { Number, max_number }
import ./verdicts { Condition, Sighting }

type Small = Int where 0 <= it <= 15
type FewVolumes = Int where 0 <= it <= 2

fn set_of(ends: [(Small, Small)]) -> NumberSet {
  NumberSet.of(ends.map(((a, b)) => Range { first: min(a, b), last: max(a, b) }))
}

test "the runs agree with judging each number alone" (
  span: List<(Small, Small)>,
  seen: List<(Small, Small, FewVolumes, Condition)>,
  withheld: List<(Small, Small)>,
  replaced: List<(FewVolumes, Small, Small)>,
  sheets: List<(FewVolumes, Small, Small)>,
) {
  sighted = seen.map(((a, b, volume, condition)) => Sighted {
    pages: Range { first: min(a, b), last: max(a, b) },
    sighting: Sighting { volume, condition },
  })

  replacements = replaced.map(((volume, a, b)) => VolumePages { volume, pages: set_of([(a, b)]) })
  slip_sheets = sheets.map(((volume, a, b)) => VolumePages { volume, pages: set_of([(a, b)]) })
  known = Evidence.new(sighted, set_of(withheld), replacements, slip_sheets)
  ledger = Ledger.new(set_of(span), known)
  for number in 0..=16 {
    expect known.seen(number)
      == sighted.filter(one => one.pages.has(number)).map(one => one.sighting)

    found = ledger.runs.filter(run => run.range.has(number)).map(run => run.verdict)
    if set_of(span).has(number) {
      expect found == [known.verdict(number)]
    } else {
      expect found.is_empty()
    }
  }
}

test "the largest span takes only a few runs" {
  sighting = Sighting { volume: 1, condition: :sound }
  sighted = [7, 8].map(number => Sighted { pages: Range.single(number), sighting })
  known = Evidence.new(sighted, NumberSet.of([Range { first: 10, last: max_number }]), [])
  ledger = Ledger.new(NumberSet.of([Range { first: 0, last: max_number }]), known)
  expect ledger.runs.map(run => run.range.first) == [0, 7, 9, 10]
  expect Status.all.map(status => ledger.total(status)) == [2, max_number - 9, 8, 0]
  expect ledger.pages(:missing).ranges == [Range { first: 0, last: 6 }, Range.single(9)]
}
