// A file whose pages can't be matched with its document's stands for the rest of that document too.
import ./inventory { Entry }
import ./lengths { Shelf }
import ./matching { Listing, Trace }
import ./numbers { Number, NumberSet, Range, covers }
import ./stamps { StampRange }
import ./volumes { Volumes }

pub data Sources {
  found: [Trace],  // the traces of the rows and the images
  listings: [Listing],
  entries: [Entry],
  volumes: read Volumes,
}

fn shelf_of(trace: Trace) -> Shelf {
  Shelf { prefix: trace.pages.series.prefix, volume: trace.sighting.volume }
}

pub spec fn Sources.stands_for(self, file: Trace, number: Int) -> Bool {
  not file.fit.is_exact()
    and file.pages.range.first < number <= file.fit.document(file.pages.range.first).last
    and not has_trace(@found, shelf_of(file), number)
    and not @has_row(shelf_of(file), number)
}

spec fn has_trace(traces: [Trace], shelf: Shelf, number: Int) -> Bool {
  any trace in traces {
    trace.sighting.volume == shelf.volume and trace.pages.has_page(shelf.prefix, number)
  }
}

spec fn Sources.has_row(self, shelf: Shelf, number: Int) -> Bool {
  any listing in @listings {
    not listing.is_later_row
      and listing.pages().has_page(shelf.prefix, number)
      and @entries.get(listing.index) is some(index)
      and @volumes.holds(shelf.volume, index.path)
  }
}

// The trace gives the page the file's own sighting, so that it's judged and worded alike.
pub spec fn extends(trace: Trace, file: Trace, number: Int) -> Bool {
  trace.sighting == file.sighting and trace.pages.has_page(file.pages.series.prefix, number)
}

pub fn trace_all(sources: Sources) -> List<Trace> {
  // Each page that a file stands for has a trace of it, and no other page has.
  claim every file in sources.found {
    every number: Int {
      if sources.stands_for(file, number) {
        any trace in result { extends(trace, file, number) }
      }
    }
  }

  claim every trace in result {
    any file in sources.found { sources.is_from(trace, file) }
  }

  if sources.found.all(file => file.fit.is_exact()) { return [] }

  own = sources.own_pages()
  sources.found.flat_map(file => traces_after(file, own))
}

pub spec fn Sources.is_from(self, trace: Trace, file: Trace) -> Bool {
  range = trace.pages.range
  not file.fit.is_exact()
    and extends(trace, file, range.first)
    and every number in range.first..=range.last { @stands_for(file, number) }
}

fn traces_after(file: Trace, own: Map<Shelf, NumberSet>) -> List<Trace> {
  claim every trace in result {
    not file.fit.is_exact() and extends(trace, file, trace.pages.range.first)
  }

  claim every number: Int {
    (any trace in result { extends(trace, file, number) })
      == (not file.fit.is_exact()
        and file.pages.range.first < number <= file.fit.document(file.pages.range.first).last
        and own.get(shelf_of(file)) is some(set)
        and not covers(set.ranges, number))
  }

  if file.fit.is_exact() { return [] }

  (shelf, first) = (shelf_of(file), file.pages.range.first)
  last = file.fit.document(first).last
  if last == first { return [] }

  taken = own.get(shelf) else panic("the file's first page is on its shelf")
  Range { first: first + 1, last }.parts_outside(taken).map(range => {
    Trace { ..file, pages: StampRange { series: file.pages.series, range } }
  })
}

// Returns the pages that have a row or an image of their own. A row may be in another volume than
// its file, and then it counts in both.
fn Sources.own_pages(self) -> Map<Shelf, NumberSet> {
  claim every shelf: Shelf {
    every number: Int {
      (result.get(shelf) is some(set) and covers(set.ranges, number))
        == (has_trace(@found, shelf, number) or @has_row(shelf, number))
    }
  }

  traced = @found.map(trace => (shelf_of(trace), trace.pages.range))
  listed = @listings.filter_map(listing => {
    if listing.is_later_row { return none }
    pages = listing.pages()
    volume = @volumes.holding(@entries[listing.index].path)
    (Shelf { prefix: pages.series.prefix, volume }, pages.range)
  })

  numbers.sets_by_key(traced + listed)
}
