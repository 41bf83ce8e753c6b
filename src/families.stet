// A family is a document and its attachments. An index may give it as a range, as each
// attachment's parent, as the parent's list of attachments, or in several of those ways.
import graph { UnionFind }
import ./documents { Document }
import ./findings { Findings }
import ./ledger { Ledger }
import ./numbers { Number, NumberSet, Range }
import ./stamps { Series }

data Family {
  members: List<Range> = [],     // the documents that the records put in it
  stated: List<Range> = [],      // the range that each of them gives for it, if any
  unrecorded: List<Range> = [],  // first pages of parents and attachments that have no record
  names_relatives: Bool = false,
}

pub fn check(documents: [Document], ledger: Ledger, series: Series, edit findings: Findings) {
  withheld = ledger.pages(:withheld)
  missing = ledger.pages(:missing)
  disputed = ledger.pages(:disputed)
  for _, family in gather(documents) {
    if family.is_lone_document() { continue }

    members = NumberSet.of(family.members)
    pages = NumberSet.of(family.members + family.stated + family.unrecorded)
    unrecorded = NumberSet.of(family.unrecorded)
    outsiders = pages.difference(members).difference(unrecorded)
    var faults = [
      ("missing", pages.intersection(missing)),
      ("disputed", pages.intersection(disputed)),
      ("the declared span leaves out", pages.difference(ledger.span)),
      ("no document begins at", unrecorded.difference(withheld)),
      ("no member's record has", outsiders.difference(withheld)),
    ].filter_map(((fault, at)) => if at.ranges.is_empty() {
      none
    } else {
      "{fault} {series.ranges_text(at.ranges)}"
    })

    extent = Range { first: pages.ranges[0].first, last: pages.ranges[pages.ranges.size - 1].last }
    if family.stated.any(range => range != extent) {
      faults.push("its records disagree on where it begins and ends")
    }

    if not faults.is_empty() { findings.add_family(series, extent, faults.join("; ")) }
  }

  unchecked = documents.filter_map(document => if document.ties.are_unknown() {
    document.pages
  } else {
    none
  })

  findings.add(:indexes, series, unchecked, "the document index has no columns for attachments")
}

// Its records name no relative, and any range that one gives is just the pages of each.
fn Family.is_lone_document(self) -> Bool {
  if @names_relatives { return false }
  range = @stated.first() else return true
  (@members + @stated).all(other => other == range)
}

// Returns each family by the position of a member. A document that stands alone is a family of one.
fn gather(documents: [Document]) -> Map<Size, Family> {
  first_pages = Set.of(documents.map(document => document.pages.first))
  var kin = kinship(documents)
  var families = Map<Size, Family>(), family_of_relative = Map<Number, Size>()
  for at, document in documents {
    ties = document.ties
    if ties.are_unknown() { continue }

    root = kin.find(at)
    edit family = families.get_or_insert(root, Family {})
    family.members.push(document.pages)
    if ties.family is some(range) { family.stated.push(range) }
    for relative in ties.relatives() {
      family.names_relatives = true
      family_of_relative[relative] = root
      if not first_pages.has(relative) { family.unrecorded.push(Range.single(relative)) }
    }
  }

  // A record with no family columns is still a member if another record names it.
  for document in documents {
    if document.ties.are_unknown() and family_of_relative.get(document.pages.first) is some(root) {
      edit family = families.get(root) else panic("each root has a family")
      family.members.push(document.pages)
    }
  }

  families
}

// Joins the positions of the records that mention the same first page: their own, a relative's or
// their family's.
fn kinship(documents: [Document]) -> UnionFind {
  heads = heads_of_ranges(documents)
  var kin = UnionFind.new(), first_to_mention = Map<Number, Size>()
  for at, document in documents {
    ties = document.ties
    if ties.are_unknown() { continue }

    var mentioned = ties.relatives() + [document.pages.first]
    if ties.family is some(range) {
      mentioned.push(range.first)
      mentioned.push(heads.get(range.first) else panic("each range has a head"))
    }

    for page in mentioned { _ = kin.union(at, first_to_mention.get_or_insert(page, at)) }
  }

  kin
}

// Ranges that overlap are rival accounts of one family. This maps the start of each range to the
// start of the earliest of its rivals.
fn heads_of_ranges(documents: [Document]) -> Map<Number, Number> {
  stated = documents.filter_map(document => document.ties.family).sorted_by(range => range.first)
  var heads = Map<Number, Number>(), head: Number = 0, reach = -1
  for range in stated {
    if range.first > reach { head = range.first }
    reach = max(reach, range.last)
    heads[range.first] = head
  }

  heads
}
