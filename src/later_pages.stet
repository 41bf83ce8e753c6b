// A PDF, or a TIFF of several pages, stands also for the later pages of its volume's document
// record that begins at its stamp. The pages in the file aren't counted.
import ./documents { Filed }
import ./inventory { Entry }
import ./matching { Listing, Trace }
import ./numbers { Number, NumberSet, Range }
import ./stamps { StampRange }
import ./verdicts { Volume }
import ./volumes { Volumes }

// One series, in one volume.
data Shelf { prefix: Text, volume: Volume }

fn shelf_of(trace: Trace) -> Shelf {
  Shelf { prefix: trace.pages.series.prefix, volume: trace.sighting.volume }
}

// Returns the traces of those later pages. `found` are those of the rows and the images.
pub fn trace_all(
  found: [Trace],
  records: [Filed],
  listings: [Listing],
  entries: [Entry],
  volumes: Volumes,
) -> List<Trace> {
  if not found.any(file => file.has_several_pages) { return [] }

  ends = document_ends(records)
  own = own_pages(found, listings, entries, volumes)
  found.flat_map(file => traces_after(file, ends, own))
}

fn traces_after(
  file: Trace,
  ends: Map<(Shelf, Number), Number>,
  own: Map<Shelf, NumberSet>,
) -> List<Trace> {
  if not file.has_several_pages { return [] }

  (shelf, first) = (shelf_of(file), file.pages.range.first)
  last = ends.get((shelf, first)) else return []
  taken = own.get(shelf) else panic("the file's first page is on its shelf")
  Range { first, last }.parts_outside(taken).map(range => {
    Trace { ..file, pages: StampRange { series: file.pages.series, range } }
  })
}

// Maps the first page of each record to its last. Of several that begin together, it's the longest.
fn document_ends(records: [Filed]) -> Map<(Shelf, Number), Number> {
  var ends = Map<(Shelf, Number), Number>()
  for record in records {
    pages = record.document.pages
    shelf = Shelf { prefix: record.series.prefix, volume: record.document.volume }
    edit last = ends.get_or_insert((shelf, pages.first), pages.last)
    last = max(last, pages.last)
  }

  ends
}

// Returns the pages that have a row or an image of their own. A row may be in another volume than
// its file, and then it counts in both.
fn own_pages(
  found: [Trace],
  listings: [Listing],
  entries: [Entry],
  volumes: Volumes,
) -> Map<Shelf, NumberSet> {
  var own = Map<Shelf, List<Range>>()
  for trace in found {
    own.get_or_insert(shelf_of(trace), []).push(trace.pages.range)
  }

  for listing in listings {
    stamp = listing.row.stamp
    volume = volumes.holding(entries[listing.index].path)
    shelf = Shelf { prefix: stamp.series.prefix, volume }
    own.get_or_insert(shelf, []).push(Range.single(stamp.number))
  }

  Map.of_pairs(own.map((shelf, ranges) => (shelf, NumberSet.of(ranges))))
}
