// A ledger gives every number of a declared span one verdict.
import ./evidence { Evidence }
import ./numbers { NumberSet, Range, covers }
import ./verdicts { Status, Verdict }

// Consecutive numbers that have the same verdict.
pub data Run { range: Range, verdict: Verdict }

pub type Ledger { pub readonly span: NumberSet, pub readonly runs: List<Run> }
  // Every number in the span is counted exactly once, and no other number is counted.
  claim every number: Int {
    times_counted(@runs, number) == if covers(@span.ranges, number) { 1 } else { 0 }
  }
  claim page_count(@runs) == @span.ranges.sum(range => range.size())

spec fn times_counted(runs: [Run], number: Int) -> Int {
  runs.count(run => run.range.first <= number <= run.range.last)
}

spec fn page_count(runs: [Run]) -> Int { runs.sum(run => run.range.size()) }

// This takes a step for each page that was seen and each gap, so a span may be of any size.
pub fn Ledger.new(span: NumberSet, evidence: Evidence) -> Ledger {
  claim result.span.ranges == span.ranges

  // Each number has the verdict that it would get if it were judged alone.
  claim every run in result.runs {
    every number in run.range.first..=run.range.last { evidence.verdict(number) == run.verdict }
  }

  var runs = List<Run>()
  for range in span.ranges { runs.append(runs_of(range, evidence)) }

  Ledger { span, runs }
}

fn runs_of(range: Range, evidence: Evidence) -> List<Run> {
  claim every number: Int {
    times_counted(result, number) == if range.first <= number <= range.last { 1 } else { 0 }
  }

  claim page_count(result) == range.size()
  claim every run in result {
    every number in run.range.first..=run.range.last { evidence.verdict(number) == run.verdict }
  }

  // No two neighbors could be written as one run.
  claim every i in 1..result.size { result[i - 1].verdict != result[i].verdict }

  var runs = List<Run>(), first: Int = range.first
  while first <= range.last {
    // The numbers before `first` have been counted once each, and the rest not yet.
    invariant every number: Int {
      times_counted(runs, number) == if range.first <= number < first { 1 } else { 0 }
    }

    invariant if runs.last() is some(previous) { previous.range.last + 1 == first }

    last = min(evidence.steady_until(first), range.last)
    verdict = evidence.verdict(first)
    if runs.last() is some(previous) and previous.verdict == verdict {
      runs[runs.size - 1].range = Range { first: previous.range.first, last }
    } else {
      runs.push(Run { range: Range { first, last }, verdict })
    }

    first = last + 1
  }

  runs
}

pub fn Ledger.total(self, status: Status) -> Int {
  @runs.sum(run => if run.verdict.status() == status { run.range.size() } else { 0 })
}

pub proof fn totals_add_up_to_the_span(ledger: Ledger) {
  claim ledger.total(:present)
      + ledger.total(:withheld)
      + ledger.total(:missing)
      + ledger.total(:disputed)
    == ledger.span.ranges.sum(range => range.size())
}

pub fn Ledger.pages(self, status: Status) -> NumberSet {
  NumberSet.of(@runs.filter_map(run => if run.verdict.status() == status {
    run.range
  } else {
    none
  }))
}
