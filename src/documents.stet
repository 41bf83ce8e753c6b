// Works out which document records of one series stand after the replacements, and which overlap.
import ./document_index { Fault, Ties, unknown_ties }
import ./evidence { VolumePages }
import ./findings { Findings }
import ./numbers { Number, NumberSet, Range, covers }
import ./stamps { Series }
import ./verdicts { Volume }
import ./volumes { Volumes }

// `volume` is the one whose index has the record.
pub data Document { pages: Range, volume: Volume, ties: Ties, faults: List<Fault> = [] }

// A record with its series, before it's put with the others of that series.
pub data Filed { series: Series, document: Document }

pub spec fn Document.has_page(self, number: Int) -> Bool { @pages.first <= number <= @pages.last }

spec fn is_recorded(documents: [Document], number: Int) -> Bool {
  any document in documents { document.has_page(number) }
}

spec fn has_record(documents: [Document], pages: Range, volume: Volume) -> Bool {
  any document in documents { document.pages == pages and document.volume == volume }
}

// A later volume replaces one of the record's pages, or the record is only of replacement pages.
spec fn may_drop(replacement: VolumePages, pages: Range, volume: Volume) -> Bool {
  if volume == replacement.volume {
    every number in pages.first..=pages.last { covers(replacement.pages.ranges, number) }
  } else {
    volume < replacement.volume
      and any number in pages.first..=pages.last { covers(replacement.pages.ranges, number) }
  }
}

pub fn pages_of(documents: [Document], keep: fn(Document) -> Bool) -> NumberSet {
  claim every number: Int {
    covers(result.ranges, number)
      == any document in documents { keep(document) and document.has_page(number) }
  }

  NumberSet.of(documents.filter_map(document => if keep(document) { document.pages } else { none }))
}

// Returns the records that stand after the declared replacements, in order of their first pages.
pub fn standing(take documents: List<Document>, replacements: [VolumePages]) -> List<Document> {
  // A record is only dropped for a declared replacement, and no page is left without one.
  claim every sent in old documents {
    has_record(result, sent.pages, sent.volume)
      or any replacement in replacements { may_drop(replacement, sent.pages, sent.volume) }
  }

  claim every number: Int {
    is_recorded(result, number) == is_recorded(old documents, number)
  }

  documents.sort_by(document => (document.pages.first, document.volume))
  for replacement in replacements.sorted_by(declared => declared.volume) {
    supersede(edit documents, replacement)
    drop_records_of_loose_pages(edit documents, replacement)
  }

  documents
}

// A volume that replaces any page of a document may record the whole document anew.
fn supersede(edit documents: List<Document>, replacement: VolumePages) {
  claim every sent in old documents {
    has_record(documents, sent.pages, sent.volume) or may_drop(replacement, sent.pages, sent.volume)
  }

  claim every number: Int {
    is_recorded(documents, number) == is_recorded(old documents, number)
  }

  recorded_anew = pages_of(documents, document => document.volume == replacement.volume)
  var superseded = List<Document>()
  documents.retain(document => {
    is_superseded = document.is_superseded(replacement, recorded_anew)
    if is_superseded { superseded.push(document) }
    not is_superseded
  })

  // The replacing volume's records are all kept, and have each page of those that aren't.
  spec kept = documents
  prove every sent in old documents {
    kept.has(sent) or (sent.volume < replacement.volume and sent.pages.is_within(recorded_anew))
  }

  old_ties = latest_ties(superseded)
  for edit document in documents {
    if document.volume == replacement.volume and old_ties.get(document.pages.first) is some(ties) {
      document.ties.inherit(ties)
    }
  }
}

// `recorded_anew` has the pages of the replacing volume's records.
pub fn Document.is_superseded(self, replacement: VolumePages, recorded_anew: NumberSet) -> Bool {
  @volume < replacement.volume
    and @pages.is_within(recorded_anew)
    and @pages.meets(replacement.pages)
}

// Maps each first page to the latest that was said of each kind of tie. Records that begin at the
// same page have to be in order of their volumes.
fn latest_ties(documents: [Document]) -> Map<Number, Ties> {
  var latest = Map<Number, Ties>()
  for document in reverse documents {
    latest.get_or_insert(document.pages.first, unknown_ties).inherit(document.ties)
  }

  latest
}

// A record of just the replacement pages leaves them in the document that they came from. But if
// it adds to that document's family it's kept, so that the addition is checked.
fn drop_records_of_loose_pages(edit documents: List<Document>, replacement: VolumePages) {
  claim every sent in old documents {
    has_record(documents, sent.pages, sent.volume) or may_drop(replacement, sent.pages, sent.volume)
  }

  claim every number: Int {
    is_recorded(documents, number) == is_recorded(old documents, number)
  }

  recorded = pages_of(documents, document => document.volume < replacement.volume)
  loose = replacement.pages.intersection(recorded)
  with_new_kin = records_with_new_kin(documents, replacement.volume)
  documents.retain(document => {
    document.volume != replacement.volume
      or not document.pages.is_within(loose)
      or with_new_kin.has(document)
  })
}

// Returns the volume's records that add to the family of the earlier volume's record that they
// begin in. The documents have to be in order of their first pages, and then of their volumes.
fn records_with_new_kin(documents: [Document], volume: Volume) -> Set<Document> {
  var found = Set<Document>(), families = Map<Int, NumberSet>()
  var furthest = 0, reach = -1  // the earlier record that ends last, and its last page
  for at, document in documents {
    if document.volume < volume and document.pages.last > reach {
      (furthest, reach) = (at, document.pages.last)
    }

    if document.volume != volume or document.pages.first > reach { continue }
    known = families.get_or_insert_by(furthest, () => documents[furthest].family_pages())
    kin = document.family_pages().difference(NumberSet.of([document.pages]))
    if not kin.ranges.all(range => range.is_within(known)) { found.add(document) }
  }

  found
}

// Returns the pages that this record alone shows to be in its family.
fn Document.family_pages(self) -> NumberSet {
  var pages = @ties.relatives().map(page => Range.single(page)) + [@pages]
  if @ties.family is some(range) { pages.push(range) }
  NumberSet.of(pages)
}

// The documents have to be in order of their first pages.
pub fn check_overlaps(
  documents: [Document],
  series: Series,
  volumes: Volumes,
  edit findings: Findings,
) {
  var furthest = 0  // the position of the earlier document that ends last
  for at, document in documents {
    earlier = documents[furthest]
    if at > 0 and document.pages.first <= earlier.pages.last {
      shared = Range {
        first: document.pages.first,
        last: min(document.pages.last, earlier.pages.last),
      }

      rivals = [earlier.volume, document.volume].sorted().map(rival => volumes.name(rival))
      findings.add(:overlaps, series, [shared], "in two document records ({rivals.join(" and ")})")
    }

    if document.pages.last > earlier.pages.last { furthest = at }
  }
}
