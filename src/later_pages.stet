// A PDF, or a TIFF of several pages, stands also for the later pages of its volume's document
// record that begins at its stamp. The pages in the file aren't counted.
import ./documents { Filed }
import ./inventory { Entry }
import ./matching { Listing, Trace }
import ./numbers { Number, NumberSet, Range, covers }
import ./stamps { StampRange }
import ./verdicts { Volume }
import ./volumes { Volumes }

pub data Sources {
  found: [Trace],  // the traces of the rows and the images
  records: [Filed],
  listings: [Listing],
  entries: [Entry],
  volumes: read Volumes,
}

// One series, in one volume.
data Shelf { prefix: Text, volume: Volume }

fn shelf_of(trace: Trace) -> Shelf {
  Shelf { prefix: trace.pages.series.prefix, volume: trace.sighting.volume }
}

pub spec fn Sources.stands_for(self, file: Trace, number: Int) -> Bool {
  file.has_several_pages
    and file.pages.range.first < number
    and has_record(@records, shelf_of(file), file.pages.range.first, number)
    and not has_trace(@found, shelf_of(file), number)
    and not @has_row(shelf_of(file), number)
}

spec fn has_record(records: [Filed], shelf: Shelf, first: Number, number: Int) -> Bool {
  any record in records {
    record.series.prefix == shelf.prefix
      and record.document.volume == shelf.volume
      and record.document.pages.first == first
      and record.document.pages.last >= number
  }
}

spec fn has_trace(traces: [Trace], shelf: Shelf, number: Int) -> Bool {
  any trace in traces {
    trace.sighting.volume == shelf.volume and trace.pages.has_page(shelf.prefix, number)
  }
}

spec fn Sources.has_row(self, shelf: Shelf, number: Int) -> Bool {
  any listing in @listings {
    listing.row.stamp.is_page(shelf.prefix, number)
      and @entries.get(listing.index) is some(index)
      and @volumes.holds(shelf.volume, index.path)
  }
}

// The trace gives the page the file's own sighting, so that it's judged and worded alike.
pub spec fn extends(trace: Trace, file: Trace, number: Int) -> Bool {
  trace.sighting == file.sighting and trace.pages.has_page(file.pages.series.prefix, number)
}

pub fn trace_all(sources: Sources) -> List<Trace> {
  // Each page that a file stands for has a trace of it, and no other page has.
  claim every file in sources.found {
    every number: Int {
      if sources.stands_for(file, number) {
        any trace in result { extends(trace, file, number) }
      }
    }
  }

  claim every trace in result {
    any file in sources.found { sources.is_from(trace, file) }
  }

  if not sources.found.any(file => file.has_several_pages) { return [] }

  ends = sources.document_ends()
  own = sources.own_pages()
  sources.found.flat_map(file => traces_after(file, ends, own))
}

pub spec fn Sources.is_from(self, trace: Trace, file: Trace) -> Bool {
  range = trace.pages.range
  file.has_several_pages
    and extends(trace, file, range.first)
    and every number in range.first..=range.last { @stands_for(file, number) }
}

fn traces_after(
  file: Trace,
  ends: Map<(Shelf, Number), Number>,
  own: Map<Shelf, NumberSet>,
) -> List<Trace> {
  claim every trace in result {
    file.has_several_pages and extends(trace, file, trace.pages.range.first)
  }

  claim every number: Int {
    (any trace in result { extends(trace, file, number) })
      == (file.has_several_pages
        and ends.get((shelf_of(file), file.pages.range.first)) is some(end)
        and file.pages.range.first < number <= end
        and own.get(shelf_of(file)) is some(set)
        and not covers(set.ranges, number))
  }

  if not file.has_several_pages { return [] }

  (shelf, first) = (shelf_of(file), file.pages.range.first)
  last = ends.get((shelf, first)) else first
  if last == first { return [] }

  taken = own.get(shelf) else panic("the file's first page is on its shelf")
  Range { first: first + 1, last }.parts_outside(taken).map(range => {
    Trace { ..file, pages: StampRange { series: file.pages.series, range } }
  })
}

// Maps the first page of each record to its last. Of several that begin together, it's the longest.
fn Sources.document_ends(self) -> Map<(Shelf, Number), Number> {
  claim every shelf: Shelf {
    every first: Number {
      every number: Int {
        (result.get((shelf, first)) is some(end) and end >= number)
          == has_record(@records, shelf, first, number)
      }
    }
  }

  var ends = Map<(Shelf, Number), Number>()
  for done, record in @records {
    invariant every other: Shelf {
      every first: Number {
        every number: Int {
          (ends.get((other, first)) is some(end) and end >= number)
            == has_record(@records[..done], other, first, number)
        }
      }
    }

    pages = record.document.pages
    shelf = Shelf { prefix: record.series.prefix, volume: record.document.volume }
    edit last = ends.get_or_insert((shelf, pages.first), pages.last)
    last = max(last, pages.last)
  }

  ends
}

// Returns the pages that have a row or an image of their own. A row may be in another volume than
// its file, and then it counts in both.
fn Sources.own_pages(self) -> Map<Shelf, NumberSet> {
  claim every shelf: Shelf {
    every number: Int {
      (result.get(shelf) is some(set) and covers(set.ranges, number))
        == (has_trace(@found, shelf, number) or @has_row(shelf, number))
    }
  }

  traced = @found.map(trace => (shelf_of(trace), trace.pages.range))
  listed = @listings.map(listing => {
    stamp = listing.row.stamp
    volume = @volumes.holding(@entries[listing.index].path)
    (Shelf { prefix: stamp.series.prefix, volume }, Range.single(stamp.number))
  })

  numbers.sets_by_key(traced + listed)
}
