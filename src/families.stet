// A family is a document and its attachments. An index may give it as a range, as each
// attachment's parent, as the parent's list of attachments, or in several of those ways.
import ./documents { Document }
import ./findings { Findings }
import ./ledger { Ledger }
import ./numbers { Number, NumberSet, Range }
import ./stamps { Series }

data Family {
  members: List<Range> = [],     // the documents that the records put in it
  stated: List<Range> = [],      // the range that each of them gives for it, if any
  unrecorded: List<Range> = [],  // first pages of parents and attachments that have no record
}

pub fn check(documents: [Document], account: Ledger, series: Series, edit findings: Findings) {
  withheld = account.pages(:withheld)
  missing = account.pages(:missing)
  disputed = account.pages(:disputed)
  for _, family in gather(documents) {
    members = NumberSet.of(family.members)
    pages = NumberSet.of(family.members + family.stated + family.unrecorded)
    if family.is_lone_document(pages) { continue }

    unrecorded = NumberSet.of(family.unrecorded)
    outsiders = pages.difference(members).difference(unrecorded)
    var faults = [
      ("missing", pages.intersection(missing)),
      ("disputed", pages.intersection(disputed)),
      ("the declared span leaves out", pages.difference(account.span)),
      ("no document begins at", unrecorded.difference(withheld)),
      ("no member's record has", outsiders.difference(withheld)),
    ].filter_map(((fault, at)) => if at.ranges.is_empty() {
      none
    } else {
      "{fault} {series.ranges_text(at.ranges)}"
    })

    extent = Range { first: pages.ranges[0].first, last: pages.ranges[pages.ranges.size - 1].last }
    if family.stated.any(range => range != extent) {
      faults.push("its records disagree on where it begins and ends")
    }

    if not faults.is_empty() { findings.add(:families, series, [extent], faults.join("; ")) }
  }

  unchecked =
    documents.filter_map(document => if document.ties is none { document.pages } else { none })
  findings.add(:indexes, series, unchecked, "the document index has no columns for attachments")
}

fn Family.is_lone_document(self, pages: NumberSet) -> Bool {
  @members.all(member => pages.ranges == [member]) and @unrecorded.is_empty()
}

// Returns each family by its first number. A document that stands alone is a family of one.
fn gather(documents: [Document]) -> Map<Number, Family> {
  by_first_page = Map.of(documents, document => (document.pages.first, document.pages))
  heads = heads_of_ranges(documents)
  var families = Map<Number, Family>()
  for document in documents {
    ties = document.ties else continue
    start = ties.family?.first else ties.parent else document.pages.first
    edit family = families.get_or_insert(heads.get(start) else start, Family {})
    family.members.push(document.pages)
    if ties.family is some(range) { family.stated.push(range) }
    if ties.parent is some(parent) { family.add_relative(parent, by_first_page) }
    for attachment in ties.attachments { family.add_relative(attachment, by_first_page) }
  }

  families
}

fn Family.add_relative(edit self, first_page: Number, by_first_page: Map<Number, Range>) {
  if by_first_page.get(first_page) is some(pages) {
    @members.push(pages)
  } else {
    @unrecorded.push(Range.single(first_page))
  }
}

// Ranges that overlap are rival accounts of one family. This maps the start of each range to the
// start of the earliest of its rivals.
fn heads_of_ranges(documents: [Document]) -> Map<Number, Number> {
  stated = documents.filter_map(document => document.ties?.family).sorted_by(range => range.first)
  var heads = Map<Number, Number>(), head: Number = 0, reach = -1
  for range in stated {
    if range.first > reach { head = range.first }
    reach = max(reach, range.last)
    heads[range.first] = head
  }

  heads
}
