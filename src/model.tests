// Slow, plain versions of the rules in NOTES.md, which go page by page. They use the program's data
// types but none of its functions, so that one slip can't change both.
import ./document_index { Kinds, Ties }
import ./documents { Document }
import ./numbers { Range }
import ./verdicts { Status }

pub fn pages_in(range: Range) -> List<Int> {
  List.filled_by(range.last - range.first + 1, offset => range.first + offset)
}

fn have_page(documents: [Document], page: Int) -> Bool {
  documents.any(document => pages_in(document.pages).has(page))
}

// Files each volume's records in turn, as a clerk would. `replaced` has a volume and a page.
pub fn standing(records: [Document], replaced: [(Int, Int)]) -> List<Document> {
  var filed = List<Document>()
  for volume in Set.of(records.map(document => document.volume)).keys().sorted() {
    arrived = records.filter(document => document.volume == volume)
    outdated = filed.filter(earlier => {
      pages_in(earlier.pages).any(page => replaced.has((volume, page)))
        and pages_in(earlier.pages).all(page => have_page(arrived, page))
    })

    kept = filed.filter(earlier => not outdated.has(earlier))

    filed = copy kept
    for document in arrived {
      originals = outdated.filter(earlier => earlier.pages.first == document.pages.first)
      heir = Document { ..document, ties: last_said((originals + [document]).map(one => one.ties)) }
      is_loose =
        pages_in(document.pages).all(page => replaced.has((volume, page)) and have_page(kept, page))
      if not is_loose or names_new_kin(heir, kept) { filed.push(heir) }
    }
  }

  filed.sorted_by(document => document.pages.first)
}

fn last_said(history: [Ties]) -> Ties {
  family = history.last_where(ties => ties.known.family)
  parent = history.last_where(ties => ties.known.parent)
  attachments = history.last_where(ties => ties.known.attachments)
  Ties {
    family: family?.family,
    parent: parent?.parent,
    attachments: attachments?.attachments else [],
    known: Kinds {
      family: family is not none,
      parent: parent is not none,
      attachments: attachments is not none,
    },
  }
}

fn has_family_column(document: Document) -> Bool {
  known = document.ties.known
  known.family or known.parent or known.attachments
}

// Of the earlier records that have its first page, it's compared with the one that ends last.
fn names_new_kin(document: Document, earlier: [Document]) -> Bool {
  holders = earlier.filter(other => have_page([other], document.pages.first))
  source = holders.min_by(other => (-other.pages.last, other.pages.first))
    else panic("a loose page has an earlier record")
  known =
    pages_in(document.pages) + pages_in(source.pages) + stated_pages(source) + relatives(source)
  (stated_pages(document) + relatives(document)).any(page => not known.has(page))
}

// What's wrong with one page.
pub data Fault { prefix: Text, page: Int, text: Text }

// A range begins at each page that doesn't follow another, so there can't be fewer.
fn fewest_ranges(pages: [Int]) -> List<(Int, Int)> {
  Set.of(pages).keys().sorted().filter(page => not pages.has(page - 1)).map(first => {
    var last = first
    while pages.has(last + 1) { last += 1 }
    (first, last)
  })
}

fn range_text(prefix: Str, first: Int, last: Int) -> Text {
  if first == last { "{prefix}{first}" } else { "{prefix}{first} - {prefix}{last}" }
}

pub fn ranges_text(prefix: Str, pages: [Int]) -> Text {
  fewest_ranges(pages).map(((first, last)) => range_text(prefix, first, last)).join(", ")
}

fn line(prefix: Str, first: Int, last: Int, text: Str) -> Text {
  count = if first == last { "" } else { " ({last - first + 1} pages)" }
  "{range_text(prefix, first, last)}{count}: {text}"
}

// Returns the lines that a section of the report should have, sorted as text.
pub fn lines(faults: [Fault]) -> List<Text> {
  var found = List<Text>()
  for (prefix, text), alike in faults.group_by(fault => (copy fault.prefix, copy fault.text)) {
    for (first, last) in fewest_ranges(alike.map(fault => fault.page)) {
      found.push(line(prefix, first, last, text))
    }
  }

  found.sorted()
}

fn stated_pages(document: Document) -> List<Int> {
  if document.ties.family is some(range) { pages_in(range) } else { [] }
}

// Returns the first pages of its parent and its attachments.
fn relatives(document: Document) -> List<Int> {
  ties = document.ties
  var named = ties.attachments.map(number => Int(number))
  if ties.parent is some(parent) { named.push(parent) }
  named
}

fn first_pages_named(document: Document) -> List<Int> {
  relatives(document) + [Int(document.pages.first)] + stated_pages(document).first_items(1)
}

fn are_related(a: Document, b: Document) -> Bool {
  first_pages_named(a).any(page => first_pages_named(b).has(page))
    or stated_pages(a).any(page => stated_pages(b).has(page))
}

fn stands_alone(document: Document, group: [Document]) -> Bool {
  relatives(document).is_empty()
    and group.all(other => (document.ties.family else other.pages) == other.pages)
}

fn families_of(records: [Document]) -> List<List<Document>> {
  var groups = List<List<Document>>()
  for document in records.filter(has_family_column) {
    joined = groups.filter(group => group.any(other => are_related(document, other)))
    groups.retain(group => not joined.has(group))
    groups.push(joined.flat_map(group => group) + [document])
  }

  groups.filter(group => not group.all(document => stands_alone(document, group)))
}

// Returns a line for each incomplete family. `statuses` has each page of the span.
pub fn family_faults(prefix: Str, records: [Document], statuses: Map<Int, Status>) -> List<Text> {
  families_of(records).filter_map(family => faults_of_family(prefix, family, records, statuses))
}

fn faults_of_family(
  prefix: Str,
  family: [Document],
  records: [Document],
  statuses: Map<Int, Status>,
) -> Text? {
  named = family.flat_map(relatives)
  members = family + records.filter(record => named.has(record.pages.first))
  unrecorded = named.filter(page => not records.any(record => record.pages.first == page))
  pages = (
    members.flat_map(member => pages_in(member.pages)) + family.flat_map(stated_pages) + named
  ).sorted()
  owed = pages.filter(page => statuses.get(page) != :withheld)
  extent = pages_in(Range { first: pages[0], last: pages[pages.size - 1] })

  var faults = [
    ("missing", pages.filter(page => statuses.get(page) == :missing)),
    ("disputed", pages.filter(page => statuses.get(page) == :disputed)),
    ("the declared span leaves out", pages.filter(page => not statuses.has(page))),
    ("no document begins at", owed.filter(page => unrecorded.has(page))),
    (
      "no member's record has",
      owed.filter(page => not have_page(members, page) and not named.has(page)),
    ),
  ]
    .filter(((_, at)) => not at.is_empty())
    .map(((fault, at)) => "{fault} {ranges_text(prefix, at)}")
  if family.map(stated_pages).any(stated => not stated.is_empty() and stated != extent) {
    faults.push("its records disagree on where it begins and ends")
  }

  if faults.is_empty() { return none }
  line(prefix, pages[0], pages[pages.size - 1], faults.join("; "))
}
