// Works out how long a file's document is, to set against the pages that the file has.
import ./documents { Filed }
import ./inventory { Entry }
import ./matching { Listing }
import ./numbers { Number, Range, max_number }
import ./stamps { Stamp, StampRange }
import ./verdicts { Misfit, Volume }
import ./volumes { Volumes }

// One series, in one volume.
pub data Shelf { prefix: Text, volume: Volume }

pub type Length = Int where 1 <= it <= max_number + 1

// The pages of a file, if they could be counted, and of its document.
pub data Fit { pages: Size?, length: Length }

// A single image is its own page and no more, whatever its record says.
pub const one_page = Fit { pages: 1, length: 1 }

pub fn Fit.is_exact(self) -> Bool { @pages == @length }

pub fn Fit.misfit(self) -> Misfit? {
  if @is_exact() { none } else { Misfit { pages: try @pages, length: @length } }
}

pub fn Fit.extra_pages(self) -> Size {
  if @pages is some(pages) and pages > @length { pages - @length } else { 0 }
}

// A row's page count may run past the last number that there is.
pub fn Fit.document(self, first: Number) -> Range {
  Range { first, last: min(first + @length - 1, max_number) }
}

// Returns the pages that have a row or an image by way of this file. If it fits, that's all of its
// document's, and otherwise just the first.
pub fn Fit.pages_from(self, first: Stamp) -> StampRange {
  range = if @is_exact() { @document(first.number) } else { Range.single(first.number) }
  StampRange { series: first.series, range }
}

// Maps the first page of each record to its last. Of several that begin together, it's the longest.
pub type Lengths { ends: Map<(Shelf, Number), Number> }

pub spec fn has_record(records: [Filed], shelf: Shelf, first: Number, number: Int) -> Bool {
  any record in records {
    record.series.prefix == shelf.prefix
      and record.document.volume == shelf.volume
      and record.document.pages.first == first
      and record.document.pages.last >= number
  }
}

pub fn Lengths.new(records: [Filed]) -> Lengths {
  claim every shelf: Shelf {
    every first: Number {
      every number: Int {
        (result.ends.get((shelf, first)) is some(end) and end >= number)
          == has_record(records, shelf, first, number)
      }
    }
  }

  var ends = Map<(Shelf, Number), Number>()
  for done, record in records {
    invariant every other: Shelf {
      every first: Number {
        every number: Int {
          (ends.get((other, first)) is some(end) and end >= number)
            == has_record(records[..done], other, first, number)
        }
      }
    }

    pages = record.document.pages
    shelf = Shelf { prefix: record.series.prefix, volume: record.document.volume }
    edit last = ends.get_or_insert((shelf, pages.first), pages.last)
    last = max(last, pages.last)
  }

  Lengths { ends }
}

// `page_count` is that of the row that lists the file for this stamp.
pub fn Lengths.fit(self, file: Entry, volume: Volume, stamp: Stamp, page_count: Size?) -> Fit {
  if file.pages() == 1 { return one_page }

  shelf = Shelf { prefix: stamp.series.prefix, volume }
  length = if @ends.get((shelf, stamp.number)) is some(last) {
    last - stamp.number + 1
  } else {
    max(page_count else 1, 1)
  }

  Fit { pages: file.pages(), length }
}

// A file's position among the entries, and the prefix and number that it's listed for.
type Pairing = (Size, Text, Number)

// Gives each row the fit of its file, and marks the later rows of each document.
pub fn Lengths.measure(
  self,
  take listings: List<Listing>,
  entries: [Entry],
  volumes: Volumes,
) -> List<Listing> {
  fits = @fits_of(listings, entries, volumes)
  first_rows = first_rows_of(fits)
  for edit listing in listings {
    (stamp, count) = (listing.row.stamp, listing.row.page_count)
    if listing.target is :blocked(at) {
      listing.fit = @fit(entries[at], volumes.holding(entries[listing.index].path), stamp, count)
    }

    if listing.target is :found(at) and entries[at].pages() != 1 {
      pairing = (at, copy stamp.series.prefix, stamp.number)
      listing.fit = fits.get(pairing) else panic("each such row has a fit")
      listing.is_later_row = not first_rows.has(pairing)
    }
  }

  listings
}

// Leaves out the single images. If a page is listed twice with one file, the longer count stands.
fn Lengths.fits_of(
  self,
  listings: [Listing],
  entries: [Entry],
  volumes: Volumes,
) -> Map<Pairing, Fit> {
  var fits = Map<Pairing, Fit>()
  for listing in listings {
    :found(at) = listing.target else continue
    if entries[at].pages() == 1 { continue }

    stamp = listing.row.stamp
    fit = @fit(entries[at], volumes.holding(entries[at].path), stamp, listing.row.page_count)
    edit longest = fits.get_or_insert((at, stamp.series.prefix, stamp.number), fit)
    if fit.length > longest.length { longest = fit }
  }

  fits
}

// Returns the rows that aren't inside a document that an earlier page's row lists the same file
// for.
fn first_rows_of(fits: Map<Pairing, Fit>) -> Set<Pairing> {
  var first_rows = Set<Pairing>(), latest: Pairing? = none
  for row in fits.keys().sorted() {
    if latest is some(first) and is_inside(row, first, fits) { continue }
    first_rows.add(row)
    latest = row
  }

  first_rows
}

fn is_inside(row: Pairing, first: Pairing, fits: Map<Pairing, Fit>) -> Bool {
  row.0 == first.0
    and row.1 == first.1
    and fits.get(first) is some(fit)
    and first.2 < row.2 < first.2 + fit.length
}
