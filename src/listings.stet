// Lists the rows of every page index, each with the file that its path leads to.
import ./file_findings
import ./findings { Findings }
import ./index_paths { Locator, Target }
import ./inventory { Entry }
import ./numbers { Number }
import ./page_index { Row }
import ./verdicts { Volume }
import ./volumes { Volumes }

// `index` is the position of the page index's entry.
pub data Listing { row: Row, index: Size, target: Target }

pub fn Listing.index_volume(self, entries: [Entry], volumes: Volumes) -> Volume {
  volumes.holding(entries[@index].path)
}

// A page belongs to the volume that has its file, so pointing back at the old file replaces
// nothing. If no file was found, it belongs to the volume that lists it.
pub fn Listing.page_volume(self, entries: [Entry], volumes: Volumes) -> Volume {
  holder = if @target is :found(file) { file } else { @index }
  volumes.holding(entries[holder].path)
}

// A file's position among the entries, and the page that it's listed for.
pub data Pairing { file: Size, prefix: Text, number: Number }

Pairing is Ordered

// Returns none if no file was found.
pub fn Listing.pairing(self) -> Pairing? {
  :found(file) = @target else return none
  Pairing { file, prefix: @row.stamp.series.prefix, number: @row.stamp.number }
}

pub fn read_listings(entries: [Entry], edit findings: Findings) -> List<Listing> {
  // Each row that can be read from a page index is listed.
  claim every index, entry in entries {
    if entry.content is :page_index(parsed) {
      every row in parsed.rows { has_listing(result, row, index) }
    }
  }

  // No row is made up.
  claim every listing in result { is_from_its_index(listing, entries) }

  locator = Locator.new(entries)
  var listings = List<Listing>()
  for index, entry in entries {
    :page_index(parsed) = entry.content else continue
    file_findings.report_bad_lines(entry.path, parsed.bad_lines, edit findings)

    for row in parsed.rows {
      target = locator.locate(entry.path, row.path)
      if target is :outside {
        place = index_paths.written_folder(row.path)
        findings.add_page(
          :indexes,
          row.stamp,
          "{entry.path} points to {place}, outside the delivery (not opened)",
        )
      }

      listings.push(Listing { row, index, target })
    }
  }

  listings
}

spec fn is_from_its_index(listing: Listing, entries: [Entry]) -> Bool {
  entries.get(listing.index) is some(entry)
    and entry.content is :page_index(parsed)
    and parsed.rows.has(listing.row)
}

spec fn has_listing(listings: [Listing], row: Row, index: Int) -> Bool {
  any listing in listings { listing.row == row and listing.index == index }
}
