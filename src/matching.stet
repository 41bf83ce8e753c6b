// Matches the rows of the page indexes with the files that are really on disk.
import ./file_findings
import ./findings { Findings }
import ./inventory { Entry, FileId }
import ./lengths { Fit, Lengths, Measured, Shelf, are_measured, one_page }
import ./listings { Pairing }
import ./stamps { Stamp, StampRange }
import ./verdicts { Condition, Sighting, Volume }
import ./volumes { Volumes }

// `fit` is that of the file that was seen.
pub data Trace { pages: StampRange, sighting: Sighting, fit: Fit }

// Returns a trace for each listing but the later rows, and for each unlisted image that's named for
// a page. `prefixes` are those of the declared spans.
pub fn trace_pages(
  entries: [Entry],
  rows: [Measured],
  lengths: Lengths,
  volumes: Volumes,
  prefixes: Set<Text>,
  edit findings: Findings,
) -> List<Trace> {
  proved require are_measured(rows, entries)

  // Every row but a later one leaves a trace of its pages, and so does every image that's named for
  // a page.
  claim every row in rows {
    row.is_later_row or any trace in result { is_trace_of_row(trace, row, entries, volumes) }
  }

  claim every entry in entries {
    if page_named_by(entry) is some(stamp) and prefixes.has(stamp.series.prefix) {
      any trace in result {
        trace.pages.begins_at(stamp) and shows(trace, entry, volumes)
      }
    }
  }

  // No trace is made up.
  claim every trace in result {
    (any row in rows { is_trace_of_row(trace, row, entries, volumes) })
      or (trace.sighting.condition == :unindexed and any entry in entries {
        page_named_by(entry) is some(named)
          and is_trace_of_stray(trace, named, entry, lengths)
          and shows(trace, entry, volumes)
      })
  }

  // A file that doesn't fit its document never makes a page present, and is never useless.
  claim every trace in result {
    if not trace.fit.is_exact() { trace.sighting.condition.holding == :doubtful_file }
  }

  // One file is only ever sound for one document.
  claim every trace in result {
    if trace.sighting.condition == :sound {
      any row in rows {
        is_trace_of_row(trace, row, entries, volumes)
          and has_file_to_itself(row, rows, entries, prefixes)
      }
    }
  }

  listed = trace_rows(entries, rows, volumes, prefixes, edit findings)
  strays = trace_strays(entries, listed.is_listed, lengths, volumes, edit findings)
  var traces = take listed.traces
  traces.append(strays)
  traces
}

// `is_listed` says of each entry whether a row has a claim to it.
data RowTraces { traces: List<Trace>, is_listed: List<Bool> }

fn trace_rows(
  entries: [Entry],
  rows: [Measured],
  volumes: Volumes,
  prefixes: Set<Text>,
  edit findings: Findings,
) -> RowTraces {
  proved require are_measured(rows, entries)
  claim every row in rows {
    row.is_later_row or any trace in result.traces { is_trace_of_row(trace, row, entries, volumes) }
  }

  claim every trace in result.traces {
    any row in rows {
      is_trace_of_row(trace, row, entries, volumes)
        and (trace.sighting.condition != :sound or has_file_to_itself(row, rows, entries, prefixes))
    }
  }

  claim every trace in result.traces {
    if not trace.fit.is_exact() { trace.sighting.condition.holding == :doubtful_file }
  }

  claim result.is_listed.size == entries.size
  claim every at, entry in entries {
    if result.is_listed[at]
        and page_named_by(entry) is some(named)
        and prefixes.has(named.series.prefix) {
      any trace in result.traces {
        trace.pages.begins_at(named) and shows(trace, entry, volumes)
      }
    }
  }

  shared = shared_files(entries, rows, prefixes)
  var traces = List<Trace>(), is_listed = List.filled(entries.size, false)
  var pairings = Set<Pairing>()
  for done, row in rows {
    invariant every earlier in rows[..done] {
      earlier.is_later_row
        or any trace in traces { is_trace_of_row(trace, earlier, entries, volumes) }
    }

    invariant every trace in traces {
      any source in rows {
        is_trace_of_row(trace, source, entries, volumes)
          and (trace.sighting.condition != :sound
            or has_file_to_itself(source, rows, entries, prefixes))
      }
    }

    invariant every pairing in pairings {
      any earlier in rows[..done] { earlier.listing.pairing() == pairing }
    }

    invariant is_listed.size == entries.size
    invariant every at, entry in entries {
      if is_listed[at]
          and page_named_by(entry) is some(named)
          and prefixes.has(named.series.prefix) {
        any trace in traces {
          trace.pages.begins_at(named) and shows(trace, entry, volumes)
        }
      }
    }

    if row.listing.pairing() is some(pairing) {
      if pairings.has(pairing) {
        findings.add_page(:overlaps, row.stamp(), "listed more than once, with the same file")
        continue
      }

      at = pairing.file
      pairings.add(pairing)
      if row.is_later_row { continue }
      if not is_misnamed(entries[at].path, row.stamp(), prefixes) { is_listed[at] = true }
    }

    volume = row.listing.page_volume(entries, volumes)
    condition = condition_of(row, entries, shared, prefixes)
    sighting = Sighting { volume, condition, misfit: row.fit.misfit() }
    traces.push(Trace { pages: row.pages(), sighting, fit: row.fit })
  }

  RowTraces { traces, is_listed }
}

// Reports each image that isn't listed, and returns a trace for each that's named for a page.
fn trace_strays(
  entries: [Entry],
  is_listed: [Bool],
  lengths: Lengths,
  volumes: Volumes,
  edit findings: Findings,
) -> List<Trace> {
  proved require is_listed.size == entries.size
  claim every at, file in entries {
    if not is_listed[at] and page_named_by(file) is some(named) {
      any trace in result { trace.pages.begins_at(named) and shows(trace, file, volumes) }
    }
  }

  claim every trace in result {
    trace.sighting.condition == :unindexed and any file in entries {
      page_named_by(file) is some(named)
        and is_trace_of_stray(trace, named, file, lengths)
        and shows(trace, file, volumes)
    }
  }

  var traces = List<Trace>()
  for at, entry in entries {
    if is_listed[at] or not is_page_image(entry) { continue }

    file_findings.report_file(entry, :strays, "an unindexed image", edit findings)
    if page_named_by(entry) is some(stamp) {
      sighting = Sighting { volume: volumes.holding(entry.path), condition: :unindexed }
      fit = lengths.fit(entry, sighting.volume, stamp, page_count: none)
      traces.push(Trace { pages: fit.pages_from(stamp), sighting, fit })
    }
  }

  traces
}

// The trace is in the file's volume, and makes an image out to be no better or worse than it is.
pub spec fn shows(trace: Trace, file: Entry, volumes: Volumes) -> Bool {
  seen = trace.sighting
  volumes.holds(seen.volume, file.path)
    and trace.fit.pages == file.pages()
    and (seen.condition != :sound or (file.is_whole_image() and trace.fit.is_exact()))
    and match file.content {
      :image(:sound | :several_pages(_), _) | :unreadable(_) | :unchecked_image | :other_file =>
        seen.may_be_the_page()
      :image(image, _) => seen.condition == image.condition() or seen.condition == :unindexed
      else => true
    }
}

pub spec fn is_trace_of_row(
  trace: Trace,
  row: Measured,
  entries: [Entry],
  volumes: Volumes,
) -> Bool {
  seen = trace.sighting
  not row.is_later_row
    and trace.fit == row.fit
    and trace.pages.is_same(row.pages())
    and if row.listing.target is :found(at) {
      entries.get(at) is some(file) and shows(trace, file, volumes)
    } else {
      seen.condition != :sound
        and entries.get(row.listing.index) is some(index)
        and volumes.holds(seen.volume, index.path)
    }
}

spec fn is_trace_of_stray(trace: Trace, named: Stamp, file: Entry, lengths: Lengths) -> Bool {
  shelf = Shelf { prefix: named.series.prefix, volume: trace.sighting.volume }
  trace.pages == trace.fit.pages_from(named)
    and if file.pages() == 1 {
      trace.fit == one_page
    } else {
      lengths.is_length(trace.fit.length, shelf, named.number, none)
    }
}

// Returns the file that the row has a claim to. A row whose file is named for another page has
// none, since it's the one at fault.
fn claimed_file(row: Measured, entries: [Entry], prefixes: Set<Text>) -> FileId? {
  :found(at) = row.listing.target else return none
  file = try entries.get(at)
  :image(_, id) = file.content else return none
  if row.is_later_row or is_misnamed(file.path, row.stamp(), prefixes) { none } else { id }
}

// The row has a claim to its file, and no row for another page has, even by way of a hard link.
pub spec fn has_file_to_itself(
  row: Measured,
  rows: [Measured],
  entries: [Entry],
  prefixes: Set<Text>,
) -> Bool {
  claimed_file(row, entries, prefixes) is some(id) and every other in rows {
    if claimed_file(other, entries, prefixes) == id { other.stamp().is_same_page(row.stamp()) }
  }
}

// The page is in a whole file in this volume, which is listed for one document, and has just as
// many pages.
pub spec fn is_delivered(
  prefix: Text,
  number: Int,
  volume: Volume,
  rows: [Measured],
  entries: [Entry],
  volumes: Volumes,
  prefixes: Set<Text>,
) -> Bool {
  any row in rows {
    first = row.stamp()
    first.series.prefix == prefix
      and first.number <= number < first.number + row.fit.length
      and row.listing.target is :found(at)
      and entries.get(at) is some(file)
      and file.is_whole_image()
      and file.pages() == row.fit.length
      and volumes.holds(volume, file.path)
      and has_file_to_itself(row, rows, entries, prefixes)
  }
}

pub spec fn sightings_of(traces: [Trace], prefix: Text, number: Int) -> [Sighting] {
  claim every trace in traces {
    if trace.pages.has_page(prefix, number) { result.has(trace.sighting) }
  }

  claim every seen in result {
    any trace in traces {
      trace.pages.has_page(prefix, number) and trace.sighting == seen
    }
  }

  traces.filter(trace => trace.pages.has_page(prefix, number)).map(trace => trace.sighting)
}

// Returns none unless the entry is a page image with a stamp for its name.
pub fn page_named_by(entry: Entry) -> Stamp? {
  if is_page_image(entry) { inventory.stamp_in_name(entry.path) } else { none }
}

fn is_page_image(entry: Entry) -> Bool {
  entry.is_image() and not inventory.is_companion(entry.path)
}

fn condition_of(
  row: Measured,
  entries: [Entry],
  shared: Set<FileId>,
  prefixes: Set<Text>,
) -> Condition {
  // A row is sound only if the survey found a whole image there, which no other page uses.
  claim if result == :sound {
    row.listing.target is :found(at)
      and entries[at].content is :image(:sound | :several_pages(_), id)
      and not shared.has(id)
  }

  entry = match row.listing.target {
    :absent => return :absent
    :outside => return :outside
    :blocked(at) => return if entries[at].content is :link { :behind_link } else { :unreadable }
    :found(at) => entries[at]
  }

  match entry.content {
    :image(:several_pages(_), _) if not row.fit.is_exact() => :wrong_length
    :image(:sound | :several_pages(_), _) if is_misnamed(entry.path, row.stamp(), prefixes) =>
      :misnamed
    :image(:sound | :several_pages(_), id) if shared.has(id) => :shares_file
    :image(image, _) => image.condition()
    :link => :behind_link
    :unreadable(_) => :unreadable
    :unchecked_image | :other_file => :unchecked
    :folder | :page_index(_) | :document_index(_) | :special => :not_an_image
  }
}

// Returns the files that rows for more than one page have a claim to, even by way of hard links.
fn shared_files(entries: [Entry], rows: [Measured], prefixes: Set<Text>) -> Set<FileId> {
  claim every row in rows {
    if claimed_file(row, entries, prefixes) is some(id) and not result.has(id) {
      has_file_to_itself(row, rows, entries, prefixes)
    }
  }

  var first_row = Map<FileId, Size>(), shared = Set<FileId>()
  for position, row in rows {
    invariant every earlier in rows[..position] {
      if claimed_file(earlier, entries, prefixes) is some(file) and not shared.has(file) {
        first_row.get(file) is some(at)
          and rows.get(at) is some(owner)
          and owner.stamp().is_same_page(earlier.stamp())
      }
    }

    id = claimed_file(row, entries, prefixes) else continue
    first = first_row.get_or_insert(id, position)
    if not rows[first].stamp().is_same_page(row.stamp()) { shared.add(id) }
  }

  shared
}

// A file may have any name, such as 0001.tif, unless that's another stamp of a declared series.
fn is_misnamed(path: Str, stamp: Stamp, prefixes: Set<Text>) -> Bool {
  inventory.stamp_in_name(path) is some(named)
    and not named.is_same_page(stamp)
    and prefixes.has(named.series.prefix)
}
