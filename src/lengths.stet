// Works out how long a file's document is, to set against the pages that the file has.
import ./documents { Filed }
import ./inventory { Entry }
import ./listings { Listing, Pairing }
import ./numbers { Number, Range, max_number }
import ./stamps { Stamp, StampRange }
import ./verdicts { Misfit, Volume }
import ./volumes { Volumes }

// One series, in one volume.
pub data Shelf { prefix: Text, volume: Volume }

pub type Length = Int where 1 <= it <= max_number + 1

// The pages of a file, if they could be counted, and of its document.
pub data Fit { pages: Size?, length: Length }

// A single image is its own page and no more, whatever its record says.
pub const one_page = Fit { pages: 1, length: 1 }

pub fn Fit.is_exact(self) -> Bool { @pages == @length }

pub fn Fit.misfit(self) -> Misfit? {
  if @is_exact() { none } else { Misfit { pages: try @pages, length: @length } }
}

pub fn Fit.extra_pages(self) -> Size {
  claim @length + result == max(@pages else 0, @length)

  if @pages is some(pages) and pages > @length { pages - @length } else { 0 }
}

// A row's page count may run past the last number that there is.
pub fn Fit.document(self, first: Number) -> Range {
  claim every number: Number {
    (result.first <= number <= result.last) == (first <= number < first + @length)
  }

  Range { first, last: min(first + @length - 1, max_number) }
}

// Returns the pages that have a row or an image by way of this file. If it fits, that's all of its
// document's, and otherwise just the first.
pub fn Fit.pages_from(self, first: Stamp) -> StampRange {
  range = if @is_exact() { @document(first.number) } else { Range.single(first.number) }
  StampRange { series: first.series, range }
}

// A listing, with its file set against its document.
pub data Measured {
  listing: read Listing,
  fit: Fit,
  is_later_row: Bool,  // It lists its document's file again, which changes nothing.
}

pub fn Measured.stamp(self) -> read Stamp { @listing.row.stamp }

pub fn Measured.pages(self) -> StampRange { @fit.pages_from(@stamp()) }

pub spec fn Measured.has_its_count(self, entries: [Entry]) -> Bool {
  if @listing.target is :found(at) | :blocked(at)
      and entries.get(at) is some(file)
      and file.pages() != 1 {
    @fit.pages == file.pages() and (@listing.target is :found(_) or not @is_later_row)
  } else {
    @fit == one_page and not @is_later_row
  }
}

// Maps the first page of each record to its last. Of several that begin together, it's the longest.
pub type Lengths { ends: Map<(Shelf, Number), Number> }

spec fn has_record(records: [Filed], shelf: Shelf, first: Number, number: Int) -> Bool {
  any record in records {
    record.series.prefix == shelf.prefix
      and record.document.volume == shelf.volume
      and record.document.pages.first == first
      and record.document.pages.last >= number
  }
}

pub spec fn Lengths.are_from(self, records: [Filed]) -> Bool {
  every shelf: Shelf {
    every first: Number {
      every number: Int {
        (@ends.get((shelf, first)) is some(end) and end >= number)
          == has_record(records, shelf, first, number)
      }
    }
  }
}

pub fn Lengths.new(records: [Filed]) -> Lengths {
  claim result.are_from(records)

  var ends = Map<(Shelf, Number), Number>()
  for done, record in records {
    invariant every other: Shelf {
      every first: Number {
        every number: Int {
          (ends.get((other, first)) is some(end) and end >= number)
            == has_record(records[..done], other, first, number)
        }
      }
    }

    pages = record.document.pages
    shelf = Shelf { prefix: record.series.prefix, volume: record.document.volume }
    edit last = ends.get_or_insert((shelf, pages.first), pages.last)
    last = max(last, pages.last)
  }

  Lengths { ends }
}

// It's that of the volume's record, or else the row's page count, or else one.
pub spec fn Lengths.is_length(
  self,
  length: Int,
  shelf: Shelf,
  first: Number,
  count: Size?,
) -> Bool {
  if @ends.get((shelf, first)) is some(last) {
    first + length - 1 == last
  } else if count is some(pages) and pages > 0 {
    length == pages
  } else {
    length == 1
  }
}

// `page_count` is that of the row that lists the file for this stamp.
pub fn Lengths.fit(self, file: Entry, volume: Volume, stamp: Stamp, page_count: Size?) -> Fit {
  spec own = Shelf { prefix: stamp.series.prefix, volume }
  claim result.pages == file.pages()
  claim if file.pages() == 1 {
    result.length == 1
  } else {
    @is_length(result.length, own, stamp.number, page_count)
  }

  if file.pages() == 1 { return one_page }

  shelf = Shelf { prefix: stamp.series.prefix, volume }
  length = if @ends.get((shelf, stamp.number)) is some(last) {
    last - stamp.number + 1
  } else {
    max(page_count else 1, 1)
  }

  Fit { pages: file.pages(), length }
}

// Returns the rows with the fits of their files, and with each document's later rows marked.
pub fn Lengths.measure(
  self,
  listings: [Listing],
  entries: [Entry],
  volumes: Volumes,
) -> List<Measured> {
  // No row is lost, made up or changed.
  claim result.size == listings.size
  claim every at, row in result { row.listing == listings[at] }

  claim are_measured(result, entries)

  // A file is set against its document's length, by a row that lists it for that page.
  claim every row in result {
    if pairing_to_measure(row.listing, entries) is some(pairing) {
      @has_length(pairing, row.fit, listings, entries, volumes)
    }
  }

  claim every row in result {
    if row.is_later_row { has_first_row(row, result) }
  }

  fits = @fits_of(listings, entries, volumes)
  first_rows = first_rows_of(fits)
  var rows = List<Measured>()
  rows.reserve(listings.size)
  for listing in listings {
    (fit, is_later_row) = if pairing_to_measure(listing, entries) is some(pairing) {
      (fits.get(pairing) else panic("each pairing has a fit"), not first_rows.has(pairing))
    } else if listing.target is :blocked(at) {
      volume = listing.page_volume(entries, volumes)
      (@fit(entries[at], volume, listing.row.stamp, listing.row.page_count), false)
    } else {
      (one_page, false)
    }

    rows.push(Measured { listing, fit, is_later_row })
  }

  proof later_rows_have_a_first(rows, entries, fits, first_rows)
  rows
}

proof fn later_rows_have_a_first(
  rows: [Measured],
  entries: [Entry],
  fits: Map<Pairing, Fit>,
  first_rows: Set<Pairing>,
) {
  require every pairing, _ in fits {
    (any row in rows { pairing_to_measure(row.listing, entries) == pairing })
      and (first_rows.has(pairing) or any first in first_rows { is_inside(pairing, first, fits) })
  }

  require every row in rows {
    if pairing_to_measure(row.listing, entries) is some(pairing) {
      fits.get(pairing) == row.fit and row.is_later_row == not first_rows.has(pairing)
    } else {
      not row.is_later_row
    }
  }

  claim every row in rows {
    if row.is_later_row { has_first_row(row, rows) }
  }
}

// The row is inside a document whose first row lists the same file.
spec fn has_first_row(later: Measured, rows: [Measured]) -> Bool {
  any first in rows {
    not first.is_later_row
      and first.listing.target == later.listing.target
      and first.stamp().series.prefix == later.stamp().series.prefix
      and 0 < later.stamp().number - first.stamp().number < first.fit.length
  }
}

// Each row has its own file's count, and two rows for one page and one file are measured alike.
pub spec fn are_measured(rows: [Measured], entries: [Entry]) -> Bool {
  every row in rows {
    row.has_its_count(entries) and every twin in rows {
      if row.listing.target is :found(_)
          and twin.listing.target == row.listing.target
          and twin.stamp().is_same_page(row.stamp()) {
        twin.fit == row.fit and twin.is_later_row == row.is_later_row
      }
    }
  }
}

spec fn Lengths.has_length(
  self,
  pairing: Pairing,
  fit: Fit,
  listings: [Listing],
  entries: [Entry],
  volumes: Volumes,
) -> Bool {
  entries.get(pairing.file) is some(file)
    and fit.pages == file.pages()
    and any listing in listings {
      pairing_to_measure(listing, entries) == pairing and any volume: Volume {
        volumes.holds(volume, file.path)
          and @is_length(
            fit.length,
            Shelf { prefix: pairing.prefix, volume },
            pairing.number,
            listing.row.page_count,
          )
      }
    }
}

// Returns none unless the row leads to a file that may have several pages.
fn pairing_to_measure(listing: Listing, entries: [Entry]) -> Pairing? {
  :found(at) = listing.target else return none
  if (try entries.get(at)).pages() == 1 { return none }
  listing.pairing()
}

// If a page is listed twice with one file, the longer count stands.
fn Lengths.fits_of(
  self,
  listings: [Listing],
  entries: [Entry],
  volumes: Volumes,
) -> Map<Pairing, Fit> {
  claim every pairing, fit in result { @has_length(pairing, fit, listings, entries, volumes) }

  var fits = Map<Pairing, Fit>()
  for listing in listings {
    pairing = pairing_to_measure(listing, entries) else continue
    volume = listing.page_volume(entries, volumes)
    fit = @fit(entries[pairing.file], volume, listing.row.stamp, listing.row.page_count)
    edit longest = fits.get_or_insert(pairing, fit)
    if fit.length > longest.length { longest = fit }
  }

  fits
}

// Returns the rows that aren't inside a document that an earlier page's row lists the same file
// for.
fn first_rows_of(fits: Map<Pairing, Fit>) -> Set<Pairing> {
  claim every row, _ in fits {
    result.has(row) or any first in result { is_inside(row, first, fits) }
  }

  var first_rows = Set<Pairing>(), latest: Pairing? = none
  rows = fits.keys().sorted()
  for done, row in rows {
    invariant if latest is some(first) { first_rows.has(first) }
    invariant every earlier in rows[..done] {
      first_rows.has(earlier) or any first in first_rows { is_inside(earlier, first, fits) }
    }

    if latest is some(first) and is_inside(row, first, fits) { continue }
    first_rows.add(row)
    latest = row
  }

  first_rows
}

fn is_inside(row: Pairing, first: Pairing, fits: Map<Pairing, Fit>) -> Bool {
  row.file == first.file
    and row.prefix == first.prefix
    and fits.get(first) is some(fit)
    and first.number < row.number < first.number + fit.length
}
