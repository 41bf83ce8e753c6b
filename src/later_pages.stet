// A file whose pages can't be matched with its document's stands for the rest of that document too.
// If it's longer, it also stands for a number after the document for each extra page.
import ./documents { Filed }
import ./inventory { Entry }
import ./lengths { Measured, Shelf }
import ./matching { Trace }
import ./numbers { Number, NumberSet, Range, covers, max_number }
import ./stamps { StampRange }
import ./volumes { Volumes }

pub data Sources {
  found: [Trace],  // the traces of the rows and the images
  records: [Filed],
  rows: [Measured],
  entries: [Entry],
  volumes: read Volumes,
}

fn shelf_of(trace: Trace) -> Shelf {
  Shelf { prefix: trace.pages.series.prefix, volume: trace.sighting.volume }
}

pub spec fn Sources.stands_for(self, file: Trace, number: Int) -> Bool {
  shelf = shelf_of(file)
  document = file.fit.document(file.pages.range.first)
  not file.fit.is_exact()
    and document.first < number <= min(document.last + file.fit.extra_pages(), max_number)
    and not @has_its_own(shelf, number)
    and every extra in document.last + 1..=number {
      not @has_its_own(shelf, extra) and not is_recorded(@records, shelf, extra)
    }
}

spec fn Sources.has_its_own(self, shelf: Shelf, number: Int) -> Bool {
  has_trace(@found, shelf, number) or @has_row(shelf, number)
}

spec fn is_recorded(records: [Filed], shelf: Shelf, number: Int) -> Bool {
  any record in records {
    record.series.prefix == shelf.prefix
      and record.document.volume == shelf.volume
      and record.document.pages.first <= number <= record.document.pages.last
  }
}

spec fn has_trace(traces: [Trace], shelf: Shelf, number: Int) -> Bool {
  any trace in traces {
    trace.sighting.volume == shelf.volume and trace.pages.has_page(shelf.prefix, number)
  }
}

spec fn Sources.has_row(self, shelf: Shelf, number: Int) -> Bool {
  any row in @rows {
    not row.is_later_row
      and row.pages().has_page(shelf.prefix, number)
      and @entries.get(row.listing.index) is some(index)
      and @volumes.holds(shelf.volume, index.path)
  }
}

// The trace gives the page the file's own sighting, so that it's judged and worded alike.
pub spec fn extends(trace: Trace, file: Trace, number: Int) -> Bool {
  trace.sighting == file.sighting and trace.pages.has_page(file.pages.series.prefix, number)
}

pub fn trace_all(sources: Sources) -> List<Trace> {
  // Each page that a file stands for has a trace of it, and no other page has.
  claim every file in sources.found {
    every number: Int {
      if sources.stands_for(file, number) {
        any trace in result { extends(trace, file, number) }
      }
    }
  }

  claim every trace in result {
    any file in sources.found { sources.is_from(trace, file) }
  }

  if sources.found.all(file => file.fit.is_exact()) { return [] }

  own = sources.own_pages()
  recorded = recorded_pages(sources.records)
  sources.found.flat_map(file => traces_after(file, own, recorded))
}

pub spec fn Sources.is_from(self, trace: Trace, file: Trace) -> Bool {
  range = trace.pages.range
  not file.fit.is_exact()
    and extends(trace, file, range.first)
    and every number in range.first..=range.last { @stands_for(file, number) }
}

spec fn is_on(sets: Map<Shelf, NumberSet>, shelf: Shelf, number: Int) -> Bool {
  sets.get(shelf) is some(set) and covers(set.ranges, number)
}

fn traces_after(
  file: Trace,
  own: Map<Shelf, NumberSet>,
  recorded: Map<Shelf, NumberSet>,
) -> List<Trace> {
  claim every trace in result {
    not file.fit.is_exact() and extends(trace, file, trace.pages.range.first)
  }

  spec whole = file.fit.document(file.pages.range.first)
  claim every number: Int {
    (any trace in result { extends(trace, file, number) })
      == (not file.fit.is_exact()
        and whole.first < number <= min(whole.last + file.fit.extra_pages(), max_number)
        and not is_on(own, shelf_of(file), number)
        and every extra in whole.last + 1..=number {
          not is_on(own, shelf_of(file), extra) and not is_on(recorded, shelf_of(file), extra)
        })
  }

  if file.fit.is_exact() { return [] }

  shelf = shelf_of(file)
  document = file.fit.document(file.pages.range.first)
  taken = own.get(shelf) else panic("the file's first page is on its shelf")

  var last = min(document.last + file.fit.extra_pages(), max_number)
  if last > document.last {
    last = min(last, last_before(taken, document.last + 1))
    if recorded.get(shelf) is some(set) { last = min(last, last_before(set, document.last + 1)) }
  }

  if last == document.first { return [] }
  Range { first: document.first + 1, last }.parts_outside(taken).map(range => {
    Trace { ..file, pages: StampRange { series: file.pages.series, range } }
  })
}

// Returns the number before the set's next, from `first` on.
fn last_before(set: NumberSet, first: Number) -> Int {
  claim first - 1 <= result <= max_number
  claim every number in first..=result { not covers(set.ranges, number) }
  claim result == max_number or covers(set.ranges, result + 1)

  if set.has(first) { first - 1 } else { set.steady_until(first) }
}

// Returns the pages that have a row or an image of their own. A row may be in another volume than
// its file, and then it counts in both.
fn Sources.own_pages(self) -> Map<Shelf, NumberSet> {
  claim every shelf: Shelf {
    every number: Int { is_on(result, shelf, number) == @has_its_own(shelf, number) }
  }

  traced = @found.map(trace => (shelf_of(trace), trace.pages.range))
  listed = @rows.filter_map(row => {
    if row.is_later_row { return none }
    pages = row.pages()
    volume = row.listing.index_volume(@entries, @volumes)
    (Shelf { prefix: pages.series.prefix, volume }, pages.range)
  })

  numbers.sets_by_key(traced + listed)
}

fn recorded_pages(records: [Filed]) -> Map<Shelf, NumberSet> {
  claim every shelf: Shelf {
    every number: Int {
      is_on(result, shelf, number) == is_recorded(records, shelf, number)
    }
  }

  numbers.sets_by_key(records.map(record => {
    (Shelf { prefix: record.series.prefix, volume: record.document.volume }, record.document.pages)
  }))
}
