// What a check should say of a generated delivery, worked out page by page from NOTES.md.
import ./deliveries { Delivery, Page, Place, Row, prefixes }
import ./documents { Document }
import ./model { Fault, pages_in }
import ./numbers { Range }
import ./verdicts { Status }

// Every page that a generated delivery can mention.
fn pages_of(prefix: Str) -> List<Page> { List.filled_by(10, number => Page { prefix, number }) }

fn includes(ranges: [(Text, Range)], page: Page) -> Bool {
  ranges.any(((prefix, range)) => prefix == page.prefix and pages_in(range).has(page.number))
}

fn span_of(delivery: Delivery, prefix: Str) -> List<Page> {
  pages_of(prefix).filter(page => includes(delivery.spans, page))
}

fn slot_of(delivery: Delivery, volume: Text) -> Int {
  delivery.volumes.find(volume) else panic("there's no such volume")
}

// Returns a volume's slot and a number for each page that's declared replaced.
fn replacements(delivery: Delivery, prefix: Str) -> List<(Int, Int)> {
  delivery.replaced.filter(declared => declared.0 == prefix).flat_map(((_, range, volume)) => {
    pages_in(range).map(number => (slot_of(delivery, volume), number))
  })
}

// Returns the slot of each volume that's declared to have the page's slip sheet.
fn sheet_slots(delivery: Delivery, page: Page) -> List<Int> {
  delivery.slip_sheets
    .filter(((prefix, range, _)) => prefix == page.prefix and pages_in(range).has(page.number))
    .map(((_, _, volume)) => slot_of(delivery, volume))
}

fn is_withheld(delivery: Delivery, page: Page) -> Bool {
  includes(delivery.withheld, page) or not sheet_slots(delivery, page).is_empty()
}

// What a row or a stray file shows, and the page's status if nothing else bears on it.
table Sign    | alone: Status | is_file: Bool | text: Str {
  sound       | :present      | true          | "delivered"
  unindexed   | :disputed     | true          | "on disk, but in no page index"
  misnamed    | :disputed     | true          | "listed with a file that's named for another page"
  shares_file | :disputed     | true          | "listed with the same file as another page"
  denied      | :disputed     | true          | "listed with a file that couldn't be read"
  misfit      | :disputed     | true          | "listed with a file of"
  uncountable | :disputed     | true          | "listed with a file whose pages can't be counted"
  unchecked   | :disputed     | true          | "listed with a kind of file that can't be checked"
  empty       | :missing      | true          | "listed with an empty file"
  junk        | :missing      | true          | "listed with a file that isn't a page image"
  cut_short   | :missing      | true          | "listed with an image that's cut short"
  absent      | :missing      | false         | "listed, but its file isn't there"
  outside     | :missing      | false         | "listed with a path that leads outside the delivery"
}

// `pages` is how many the file has, if that's known, and `length` is its document's.
data Seen { slot: Int, sign: Sign, pages: Int? = 1, length: Int = 1 }

fn Seen.text(self) -> Text {
  if @sign == :misfit and @pages is some(pages) {
    "{@sign.text} {pages} pages, for a document of {@length}"
  } else {
    @sign.text
  }
}

fn pages_inside(delivery: Delivery, place: Place) -> Int? {
  if place.format is not none { return 1 }
  match delivery.files.get(place) {
    some(:pdf(pages) | :long_tiff(pages)) => pages
    some(:damaged_tiff(pages)) if pages > 1 => none
    some(:broken_pdf | :big_tiff | :denied) => none
    else => 1
  }
}

// Returns the length of the document that the file has, if it begins at this page.
fn length_from(delivery: Delivery, page: Page, place: Place) -> Int {
  if pages_inside(delivery, place) == 1 { return 1 }
  recorded = delivery.records
    .filter(((prefix, record)) => prefix == page.prefix and record.pages.first == page.number)
    .filter(((_, record)) => delivery.volumes[record.volume] == place.volume)
    .map(((_, record)) => pages_in(record.pages).size)
  rows = delivery.rows.filter(row => row.page == page and row.place == place)
  recorded.max() else max(rows.filter_map(row => row.page_count).max() else 1, 1)
}

// The later rows of a document change nothing, so the model does without them.
fn without_later_rows(delivery: Delivery) -> Delivery {
  var rest = copy delivery
  for page in prefixes.flat_map(pages_of) {
    for place in Set.of(rest.rows.filter(row => row.page == page).filter_map(row => row.place)) {
      later = pages_of(page.prefix)[page.number + 1..page.number + length_from(rest, page, place)]
      rest.rows.retain(row => row.place != place or not later.has(row.page))
    }
  }

  rest
}

fn is_misnamed(delivery: Delivery, row: Row) -> Bool {
  row.place?.named is some(named)
    and named != row.page
    and not span_of(delivery, named.prefix).is_empty()
}

fn seen_by(delivery: Delivery, row: Row) -> Seen {
  slot = slot_of(delivery, row.volume)
  place = row.place else return Seen { slot, sign: :outside }
  state = delivery.files.get(place) else return Seen { slot, sign: :absent }
  if place.format is not none {
    return Seen { slot: slot_of(delivery, place.volume), sign: :unchecked }
  }

  is_shared = delivery.rows.any(
    other => other.place == place and other.page != row.page and not is_misnamed(delivery, other)
  )
  sign: Sign = match state {
    :pdf(pages) | :long_tiff(pages) if pages != length_from(delivery, row.page, place) => :misfit
    :whole | :pdf(_) | :long_tiff(_) if is_misnamed(delivery, row) => :misnamed
    :whole | :pdf(_) | :long_tiff(_) if is_shared => :shares_file
    :whole | :pdf(_) | :long_tiff(_) => :sound
    :cut_short | :damaged_tiff(1) => :cut_short
    :empty => :empty
    :junk => :junk
    :broken_pdf | :damaged_tiff(_) => :uncountable
    :big_tiff => :unchecked
    :denied => :denied
  }

  seen_in(delivery, place, row.page, sign)
}

fn seen_in(delivery: Delivery, place: Place, first: Page, sign: Sign) -> Seen {
  Seen {
    slot: slot_of(delivery, place.volume),
    sign,
    pages: pages_inside(delivery, place),
    length: length_from(delivery, first, place),
  }
}

// What the rows for the page, and the files that are named for it, show.
fn seen_at(delivery: Delivery, page: Page) -> List<Seen> {
  rows = delivery.rows.filter(row => row.page == page)
  var seen = List<Seen>()
  for at, row in rows {
    has_file = row.place is some(place) and delivery.files.has(place)
    if has_file and rows[..at].any(earlier => earlier.place == row.place) { continue }
    seen.push(seen_by(delivery, row))
  }

  for place, _ in delivery.files {
    if place.named == page and not rows.any(row => row.place == place) {
      seen.push(seen_in(delivery, place, page, :unindexed))
    }
  }

  seen
}

// Each page in a listed file of the right length is as if it had its own row.
fn with_rows_for_each_page(delivery: Delivery) -> List<Row> {
  var rows = copy delivery.rows
  for row in without_later_rows(delivery).rows {
    place = row.place else continue
    length = length_from(delivery, row.page, place)
    if pages_inside(delivery, place) != length { continue }
    for number in row.page.number + 1..row.page.number + length {
      rows.push(Row { ..row, page: Page { ..row.page, number }, starts_document: false })
    }
  }

  rows
}

// Returns them by volume, earliest first.
fn all_seen(delivery: Delivery, page: Page) -> List<Seen> {
  pages = pages_of(page.prefix)
  files = pages.map(first => seen_at(delivery, first))

  // Each page in a file of the right length is as if it had its own image.
  var own = copy files
  for first, found in files {
    for file in found.filter(one => one.pages == one.length) {
      for number in first + 1..first + file.length { own[number].push(file) }
    }
  }

  rows = with_rows_for_each_page(delivery)
  var seen = copy own[page.number]
  for slot, volume in delivery.volumes {
    has_its_own = pages.map(other => {
      own[other.number].any(one => one.slot == slot)
        or rows.any(row => row.page == other and row.volume == volume)
    })

    for first, found in files[..page.number] {
      for file in found.filter(one => one.slot == slot) {
        after = first + file.length
        is_reached = if page.number < after {
          not has_its_own[page.number]
        } else {
          page.number < first + (file.pages else 0)
            and pages[after..=page.number].all(
              extra => not has_its_own[extra.number] and not is_recorded(delivery, slot, extra)
            )
        }

        if is_reached { seen.push(file) }
      }
    }
  }

  seen.sorted_by(one => (one.slot, Int(one.sign), one.text()))
}

fn is_recorded(delivery: Delivery, slot: Int, page: Page) -> Bool {
  delivery.records.any(((prefix, record)) => {
    prefix == page.prefix and record.volume == slot and pages_in(record.pages).has(page.number)
  })
}

data Ruling { status: Status, detail: Text, is_overlap: Bool = false }

fn disputed(detail: Str) -> Ruling { Ruling { status: :disputed, detail } }

fn ruling(delivery: Delivery, page: Page) -> Ruling {
  names = delivery.volumes
  seen = all_seen(without_later_rows(delivery), page)
  replacer = replacements(delivery, page.prefix)
    .filter(pair => pair.1 == page.number)
    .map(pair => pair.0)
    .max()

  if is_withheld(delivery, page) {
    sheets = seen.filter(one => one.sign == :sound and sheet_slots(delivery, page).has(one.slot))
    if replacer is none and sheets is [sheet] and seen == sheets {
      return Ruling { status: :withheld, detail: "slip sheet ({names[sheet.slot]})" }
    }

    var at_fault = seen.filter(one => one.sign.is_file and not sheets.has(one))
    if replacer is none { at_fault += sheets }
    if at_fault.first() is some(file) {
      return disputed("declared withheld, but {names[file.slot]} has a file for it")
    }

    slot = replacer else return Ruling { status: :withheld, detail: "declared withheld" }
    return disputed("declared both withheld and replaced by {names[slot]}")
  }

  left = seen.filter(one => not (replacer is some(slot) and one.slot < slot))
  detail = left.map(one => "{one.text()} ({names[one.slot]})").join("; also ")
  if left.size > 1 {
    return Ruling { status: :disputed, detail, is_overlap: true }
  }

  if replacer is some(slot) {
    held = seen.filter(one => one.sign.alone != :missing)
    promised = "declared replaced by {names[slot]}"
    if not held.is_empty() and held.all(one => one.slot != slot) {
      return disputed("{promised}, which has no usable image of it")
    }

    if left.is_empty() {
      return Ruling { status: :missing, detail: "{promised}, but no volume has it" }
    }
  }

  [only] = left
    else return Ruling { status: :missing, detail: "not delivered, and not declared withheld" }
  if only.sign == :sound {
    return Ruling { status: :present, detail: "in {names[only.slot]}" }
  }

  Ruling { status: only.sign.alone, detail }
}

// Returns the stamp, the status and the detail of each page in the span.
pub fn ledger(delivery: Delivery) -> List<Text> {
  prefixes.flat_map(prefix => span_of(delivery, prefix)).map(page => {
    found = ruling(delivery, page)
    "{page.prefix}{page.number} {found.status.name} {found.detail}"
  })
}

data Draft { faults: Map<Text, List<Fault>> = Map(), lines: Map<Text, List<Text>> = Map() }

fn Draft.add(edit self, heading: Str, page: Page, text: Str) {
  @faults.get_or_insert(heading, []).push(Fault { prefix: page.prefix, page: page.number, text })
}

// Returns the lines under each heading of the report, sorted as text.
pub fn letter(delivery: Delivery) -> Map<Text, List<Text>> {
  var draft = Draft {}
  draft.add_files(without_later_rows(delivery))
  draft.add_companions(delivery)
  for prefix in prefixes { draft.add_series(delivery, prefix) }
  for heading, faults in draft.faults {
    draft.lines.get_or_insert(heading, []).append(model.lines(faults))
  }

  if draft.lines.is_empty() { draft.lines[all_clear] = [] }

  for prefix in prefixes {
    span = span_of(delivery, prefix)
    if span.is_empty() { continue }
    statuses = span.map(page => ruling(delivery, page).status)
    var totals =
      Status.all.map(status => "{statuses.count(found => found == status)} {status.name}")
    totals.push("{span.size} in all")
    draft.lines["Declared span {model.ranges_text(prefix, span.map(page => page.number))}"] = totals
  }

  Map.of_pairs(draft.lines.map((heading, lines) => (copy heading, lines.sorted())))
}

pub fn exit_code(delivery: Delivery) -> Int {
  if delivery.files.any((place, state) => state == :denied and place.format is none) {
    3
  } else if letter(delivery).has(all_clear) {
    0
  } else {
    1
  }
}

const all_clear = "Every stamped page is accounted for."
const strays = "Stray pages"
const index_faults = "Faults in the indexes"

fn Draft.add_files(edit self, delivery: Delivery) {
  for place, state in delivery.files {
    if not delivery.rows.any(row => row.place == place and not is_misnamed(delivery, row)) {
      @add_file(strays, place, "an unindexed image")
    }

    if state == :denied and place.format is none {
      @add_file(
        "Not surveyed, so the rest of this report may be wrong",
        place,
        "unreadable (access is denied)",
      )
    }
  }
}

fn Draft.add_file(edit self, heading: Str, place: Place, what: Str) {
  if place.named is some(page) {
    @add(heading, page, "{what} in {place.volume}/IMAGES")
  } else {
    @lines.get_or_insert(heading, []).push("{place.path()}: {what}")
  }
}

fn Draft.add_companions(edit self, delivery: Delivery) {
  for file in delivery.companions.filter(file => is_withheld(delivery, file.page)) {
    text = "declared withheld, but a file is named for it in {file.folder}"
    @add("Faults in the delivery", file.page, text)
  }
}

fn Draft.add_series(edit self, delivery: Delivery, prefix: Str) {
  var statuses = Map<Int, Status>()
  for page in span_of(delivery, prefix) {
    found = ruling(delivery, page)
    statuses[page.number] = found.status
    if found.status == :missing { @add("Unexplained gaps", page, found.detail) }
    if found.status == :disputed {
      @add(if found.is_overlap { "Overlaps" } else { "Other disputed pages" }, page, found.detail)
    }
  }

  sent = delivery.records.filter(record => record.0 == prefix).map(record => as_read(record.1))
  records = model.standing(sent, replacements(delivery, prefix))
  for fault in model.family_faults(prefix, records, statuses) {
    @lines.get_or_insert("Incomplete families", []).push(fault)
  }

  for page in pages_of(prefix) {
    holders = records.filter(record => pages_in(record.pages).has(page.number))
    @add_strays(delivery, page, is_recorded: not holders.is_empty())
    @add_index_faults(delivery, page, holders)
  }
}

// A document that names itself as a relative has none.
fn as_read(take document: Document) -> Document {
  own = document.pages.first
  if document.ties.parent == own { document.ties.parent = none }
  document.ties.attachments.retain(attachment => attachment != own)
  document
}

fn Draft.add_strays(edit self, delivery: Delivery, page: Page, is_recorded: Bool) {
  is_listed = with_rows_for_each_page(delivery).any(row => row.page == page)
  if is_listed and not is_recorded and not is_withheld(delivery, page) {
    @add(strays, page, "in a page index, but in no document record")
  }

  if includes(delivery.spans, page) { return }
  is_replaced = replacements(delivery, page.prefix).any(pair => pair.1 == page.number)
  for (applies, heading, what) in [
    (is_listed, strays, "in a page index"),
    (is_recorded and not is_listed, strays, "in a document record"),
    (is_withheld(delivery, page), "Faults in the delivery", "declared withheld"),
    (is_replaced, "Faults in the delivery", "declared replaced"),
  ] {
    if applies { @add(heading, page, "{what}, but outside the declared span") }
  }
}

// `holders` are the standing records that have the page, in order of their first pages.
fn Draft.add_index_faults(edit self, delivery: Delivery, page: Page, holders: [Document]) {
  for at, holder in holders {
    rival = holders[..at].min_by(earlier => -earlier.pages.last) else continue
    names = [rival.volume, holder.volume].sorted().map(slot => copy delivery.volumes[slot])
    @add("Overlaps", page, "in two document records ({names[0]} and {names[1]})")
  }

  for row in delivery.rows.filter(listed => listed.page == page) {
    if row.place is some(place) and delivery.files.has(place) {
      repeats = delivery.rows.count(other => other.page == page and other.place == place)
      if repeats > 1 {
        @add("Overlaps", page, "listed more than once, with the same file")
      }
    }

    if row.place is none {
      @add(
        index_faults,
        page,
        "{row.volume}/pages.opt points to /mnt/, outside the delivery (not opened)",
      )
    }
  }

  for row in with_rows_for_each_page(delivery).filter(listed => listed.page == page) {
    own = holders.filter(holder => delivery.volumes[holder.volume] == row.volume)
    if not own.is_empty()
        and row.starts_document != own.any(holder => holder.pages.first == page.number) {
      @add(
        index_faults,
        page,
        "the two indexes of {row.volume} disagree on whether a document begins here",
      )
    }

    if row.starts_document
        and row.page_count is some(count)
        and own.last_where(holder => holder.pages.first == page.number) is some(record)
        and count != pages_in(record.pages).size
        and not (count == 1 and is_sheet_for_all(delivery, row, record)) {
      @add(index_faults, page, "the two indexes of {row.volume} disagree on the page count")
    }
  }
}

// The row is a declared slip sheet's, and each page of the record is withheld.
fn is_sheet_for_all(delivery: Delivery, row: Row, record: Document) -> Bool {
  sheet_slots(delivery, row.page).has(seen_by(delivery, row).slot)
    and pages_in(record.pages).all(number => is_withheld(delivery, Page { ..row.page, number }))
}
