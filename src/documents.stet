// Checks the document records of one series against each other, and against the page indexes.
import ./document_index { Fault, Ties, unknown_ties }
import ./evidence { Evidence, VolumePages }
import ./findings { Findings }
import ./numbers { Number, NumberSet, Range, covers }
import ./stamps { Series }
import ./verdicts { Volume }
import ./volumes { Volumes }

// `volume` is the one whose index has the record.
pub data Document { pages: Range, volume: Volume, ties: Ties, faults: List<Fault> = [] }

// A record with its series, before it's put with the others of that series.
pub data Filed { series: Series, document: Document }

// What a row of a page index says about its document. If its file is the whole document, it stands
// also for a row with no break for each later page, as far as `last`.
pub data PageMark {
  number: Number,
  last: Number,
  volume: Volume,
  file_volume: Volume,  // the row's own, if it has no file
  starts_document: Bool,
  page_count: Size?,
}

spec fn Document.has_page(self, number: Int) -> Bool { @pages.first <= number <= @pages.last }

spec fn is_recorded(documents: [Document], number: Int) -> Bool {
  any document in documents { document.has_page(number) }
}

spec fn has_record(documents: [Document], pages: Range, volume: Volume) -> Bool {
  any document in documents { document.pages == pages and document.volume == volume }
}

// A later volume replaces one of the record's pages, or the record is only of replacement pages.
spec fn may_drop(replacement: VolumePages, pages: Range, volume: Volume) -> Bool {
  if volume == replacement.volume {
    every number in pages.first..=pages.last { covers(replacement.pages.ranges, number) }
  } else {
    volume < replacement.volume
      and any number in pages.first..=pages.last { covers(replacement.pages.ranges, number) }
  }
}

fn pages_of(documents: [Document], keep: fn(Document) -> Bool) -> NumberSet {
  claim every number: Int {
    covers(result.ranges, number)
      == any document in documents { keep(document) and document.has_page(number) }
  }

  NumberSet.of(documents.filter_map(document => if keep(document) { document.pages } else { none }))
}

fn is_within(range: Range, set: NumberSet) -> Bool {
  claim result == every number in range.first..=range.last { covers(set.ranges, number) }

  set.has(range.first) and set.steady_until(range.first) >= range.last
}

fn meets(range: Range, set: NumberSet) -> Bool {
  claim result == any number in range.first..=range.last { covers(set.ranges, number) }

  set.has(range.first) or set.steady_until(range.first) < range.last
}

// Returns the records that stand after the declared replacements, in order of their first pages.
pub fn standing(take documents: List<Document>, replacements: [VolumePages]) -> List<Document> {
  // A record is only dropped for a declared replacement, and no page is left without one.
  claim every sent in old documents {
    has_record(result, sent.pages, sent.volume)
      or any replacement in replacements { may_drop(replacement, sent.pages, sent.volume) }
  }

  claim every number: Int {
    is_recorded(result, number) == is_recorded(old documents, number)
  }

  documents.sort_by(document => (document.pages.first, document.volume))
  for replacement in replacements.sorted_by(declared => declared.volume) {
    supersede(edit documents, replacement)
    drop_records_of_loose_pages(edit documents, replacement)
  }

  documents
}

// A volume that replaces any page of a document may record the whole document anew.
fn supersede(edit documents: List<Document>, replacement: VolumePages) {
  claim every sent in old documents {
    has_record(documents, sent.pages, sent.volume) or may_drop(replacement, sent.pages, sent.volume)
  }

  claim every number: Int {
    is_recorded(documents, number) == is_recorded(old documents, number)
  }

  recorded_anew = pages_of(documents, document => document.volume == replacement.volume)
  var superseded = List<Document>()
  documents.retain(document => {
    is_superseded = document.is_superseded(replacement, recorded_anew)
    if is_superseded { superseded.push(document) }
    not is_superseded
  })

  // The replacing volume's records are all kept, and have each page of those that aren't.
  spec kept = documents
  prove every sent in old documents {
    kept.has(sent) or (sent.volume < replacement.volume and is_within(sent.pages, recorded_anew))
  }

  old_ties = latest_ties(superseded)
  for edit document in documents {
    if document.volume == replacement.volume and old_ties.get(document.pages.first) is some(ties) {
      document.ties.inherit(ties)
    }
  }
}

// `recorded_anew` has the pages of the replacing volume's records.
fn Document.is_superseded(self, replacement: VolumePages, recorded_anew: NumberSet) -> Bool {
  @volume < replacement.volume
    and is_within(@pages, recorded_anew)
    and meets(@pages, replacement.pages)
}

// Maps each first page to the latest that was said of each kind of tie. Records that begin at the
// same page have to be in order of their volumes.
fn latest_ties(documents: [Document]) -> Map<Number, Ties> {
  var latest = Map<Number, Ties>()
  for document in reverse documents {
    latest.get_or_insert(document.pages.first, unknown_ties).inherit(document.ties)
  }

  latest
}

// A record of just the replacement pages leaves them in the document that they came from. But if
// it adds to that document's family it's kept, so that the addition is checked.
fn drop_records_of_loose_pages(edit documents: List<Document>, replacement: VolumePages) {
  claim every sent in old documents {
    has_record(documents, sent.pages, sent.volume) or may_drop(replacement, sent.pages, sent.volume)
  }

  claim every number: Int {
    is_recorded(documents, number) == is_recorded(old documents, number)
  }

  recorded = pages_of(documents, document => document.volume < replacement.volume)
  loose = replacement.pages.intersection(recorded)
  with_new_kin = records_with_new_kin(documents, replacement.volume)
  documents.retain(document => {
    document.volume != replacement.volume
      or not is_within(document.pages, loose)
      or with_new_kin.has(document)
  })
}

// Returns the volume's records that add to the family of the earlier volume's record that they
// begin in. The documents have to be in order of their first pages, and then of their volumes.
fn records_with_new_kin(documents: [Document], volume: Volume) -> Set<Document> {
  var found = Set<Document>(), families = Map<Int, NumberSet>()
  var furthest = 0, reach = -1  // the earlier record that ends last, and its last page
  for at, document in documents {
    if document.volume < volume and document.pages.last > reach {
      (furthest, reach) = (at, document.pages.last)
    }

    if document.volume != volume or document.pages.first > reach { continue }
    known = families.get_or_insert_by(furthest, () => documents[furthest].family_pages())
    kin = document.family_pages().difference(NumberSet.of([document.pages]))
    if not kin.ranges.all(range => is_within(range, known)) { found.add(document) }
  }

  found
}

// Returns the pages that this record alone shows to be in its family.
fn Document.family_pages(self) -> NumberSet {
  var pages = @ties.relatives().map(page => Range.single(page)) + [@pages]
  if @ties.family is some(range) { pages.push(range) }
  NumberSet.of(pages)
}

// The volume supersedes the record, and has the faulty cell's column in a record of its pages.
spec fn corrects(
  replacement: VolumePages,
  faulty: Document,
  fault: Fault,
  sent: [Document],
) -> Bool {
  pages = faulty.pages
  faulty.volume < replacement.volume
    and (any number in pages.first..=pages.last { covers(replacement.pages.ranges, number) })
    and (every number in pages.first..=pages.last {
      any later in sent {
        later.volume == replacement.volume and later.has_page(number)
      }
    })
    and any number in pages.first..=pages.last {
      any later in sent {
        later.volume == replacement.volume
          and later.ties.known.can_correct(fault)
          and later.has_page(number)
      }
    }
}

// Returns the records in which this family cell is still at fault, whether or not they stand.
fn uncorrected(sent: [Document], replacements: [VolumePages], fault: Fault) -> List<Document> {
  // A replacement hides a faulty cell exactly when it corrects it.
  claim every record in sent {
    result.has(record)
      == (record.faults.has(fault)
        and not any replacement in replacements { corrects(replacement, record, fault, sent) })
  }

  var faulty = sent.filter(document => document.faults.has(fault))
  for replacement in replacements { drop_corrected(edit faulty, fault, replacement, sent) }

  faulty
}

fn drop_corrected(
  edit faulty: List<Document>,
  fault: Fault,
  replacement: VolumePages,
  sent: [Document],
) {
  claim every record: Document {
    faulty.has(record)
      == ((old faulty).has(record) and not corrects(replacement, record, fault, sent))
  }

  // Few cells are faulty, and this spares the rest a search of every record.
  if faulty.is_empty() { return }

  recorded_anew = pages_of(sent, document => document.volume == replacement.volume)
  with_column = pages_of(sent, document => {
    document.volume == replacement.volume and document.ties.known.can_correct(fault)
  })

  faulty.retain(document => {
    not (document.is_superseded(replacement, recorded_anew) and meets(document.pages, with_column))
  })
}

// A wrong page count goes with its record, but a faulty family cell may hide an attachment, so it's
// reported until it's corrected. `kept` are those of the sent records that stand.
pub fn check_cells(
  sent: [Document],
  kept: [Document],
  replacements: [VolumePages],
  series: Series,
  volumes: Volumes,
  edit findings: Findings,
) {
  cells = Fault.all.flat_map(fault => {
    faulty = if fault == :page_count {
      kept.filter(document => document.faults.has(fault))
    } else {
      uncorrected(sent, replacements, fault)
    }

    faulty.map(document => (document.pages, document.volume, fault))
  })

  for (pages, volume, fault) in cells.sorted_by(cell => (cell.0.first, cell.1)) {
    findings.add(:indexes, series, [pages], "{fault.message} ({volumes.name(volume)})")
  }
}

// The documents have to be in order of their first pages.
pub fn check_records(
  documents: [Document],
  series: Series,
  volumes: Volumes,
  edit findings: Findings,
) {
  var furthest = 0  // the position of the earlier document that ends last
  for at, document in documents {
    earlier = documents[furthest]
    if at > 0 and document.pages.first <= earlier.pages.last {
      shared = Range {
        first: document.pages.first,
        last: min(document.pages.last, earlier.pages.last),
      }

      rivals = [earlier.volume, document.volume].sorted().map(rival => volumes.name(rival))
      findings.add(:overlaps, series, [shared], "in two document records ({rivals.join(" and ")})")
    }

    if document.pages.last > earlier.pages.last { furthest = at }
  }
}

// A volume's two indexes should agree on where its documents begin, and how long they are.
pub fn check_breaks(
  documents: [Document],
  marks: [PageMark],
  known: Evidence,
  series: Series,
  volumes: Volumes,
  edit findings: Findings,
) {
  sizes =
    Map.of(documents, document => ((document.volume, document.pages.first), document.pages.size()))
  var ranges = Map<Volume, List<Range>>()
  for document in documents {
    ranges.get_or_insert(document.volume, []).push(document.pages)
  }

  recorded = Map.of_pairs(ranges.map((volume, pages) => (volume, NumberSet.of(pages))))

  var disagreements = List<(Volume, Number, Text)>()
  for mark in marks {
    if recorded.get(mark.volume)?.has(mark.number) != true { continue }
    if disagreement(mark, sizes.get((mark.volume, mark.number)), known) is some(subject) {
      disagreements.push((mark.volume, mark.number, subject))
    }
  }

  unbroken = numbers.sets_by_key(marks.filter_map(mark => if mark.last > mark.number {
    (mark.volume, Range { first: mark.number + 1, last: mark.last })
  } else {
    none
  }))

  for document in documents {
    if unbroken.get(document.volume)?.has(document.pages.first) == true {
      disagreements.push((document.volume, document.pages.first, a_beginning))
    }
  }

  for (volume, number, subject) in disagreements {
    text = "the two indexes of {volumes.name(volume)} disagree on {subject}"
    findings.add(:indexes, series, [Range.single(number)], text)
  }
}

const a_beginning = "whether a document begins here"

// `size` is that of the document that's recorded as beginning at this page, if there is one.
fn disagreement(mark: PageMark, size: Int?, known: Evidence) -> Text? {
  if mark.starts_document != (size is not none) { return a_beginning }

  (count, length) = (try mark.page_count, try size)
  if count == length or (count == 1 and mark.is_sheet_for(length, known)) { return none }
  "the page count"
}

// One declared slip sheet may stand for a document of this length, if all of that is withheld.
fn PageMark.is_sheet_for(self, length: Int, known: Evidence) -> Bool {
  known.sheet_volumes(@number).has(@file_volume)
    and is_within(Range { first: @number, last: @number + length - 1 }, known.withheld)
}
