// Generated deliveries, with several series, long documents, attachments and every kind of mishap.
import ./document_index { Ties }
import ./documents { Document }
import ./model { pages_in }
import ./numbers { Range }
import ./pdf_samples { pdf }
import ./samples { big_tiff, broken_pdf, long_tiff, tiff, with_first_damaged }

pub data Page { prefix: Text, number: Int }

// An image in a volume's IMAGES folder. One that's named for no page is called scan.
pub data Place { volume: Text, named: Page?, format: OtherFormat? = none }

// The formats that can't be checked. Any other image is named as a TIFF.
pub table OtherFormat | extension: Str {
  gif                 | "gif"
  bmp                 | "BMP"
  jpeg_2000           | "Jp2"
}

pub type State =
  | whole
  | cut_short
  | empty
  | junk
  | pdf(PageCount)
  | long_tiff(PageCount)
  | damaged_tiff(PageCount)  // in its first page
  | broken_pdf
  | big_tiff
  | denied

type PageCount = Int where 1 <= it <= 4

// A row of a volume's page index. It has no place if its path leads outside the delivery.
pub data Row {
  volume: Text,
  page: Page,
  place: Place?,
  starts_document: Bool,
  page_count: Int? = none,
}

// A native file or text. It's empty, since only its name counts.
pub data Companion { folder: Text, page: Page, ending: Ending }

pub table CompanionFolder | path: Str {
  native                  | "Native"
  natives                 | "NATIVES"
  text                    | "DATA/text/001"
}

pub table Ending | suffix: Str {
  bare           | ""
  mail           | ".eml"
  sound          | ".mp3"
  pdf            | ".PDF"
  gif            | ".gif"
  index          | ".dat"
  mail_text      | ".eml.txt"
  labeled        | "_Confidential 2.xlsx"
}

pub data Delivery {
  volumes: List<Text>,  // earliest first
  is_order_declared: Bool,
  spans: List<(Text, Range)>,
  withheld: List<(Text, Range)> = [],
  replaced: List<(Text, Range, Text)> = [],  // with the volume
  slip_sheets: List<(Text, Range, Text)> = [],
  files: Map<Place, State> = Map(),
  companions: List<Companion> = [],
  rows: List<Row> = [],
  records: List<(Text, Document)> = [],
}

pub const prefixes: List<Text> = ["A", "B"]
const by_name: List<Text> = ["V9", "V10", "V11"]

pub type Slot = Int where 0 <= it <= 2
type Start = Int where 1 <= it <= 5
type Extra = Int where 0 <= it <= 2

pub data Pages { is_second_series: Bool, first: Start, extra: Extra }

fn Pages.prefix(self) -> Text { prefixes[Int(@is_second_series)] }
fn Pages.range(self) -> Range { Range { first: @first, last: @first + @extra } }

pub type Packing =
  | properly
  | indexed(State)
  | unindexed(State)
  | without_files
  | pointing_outside
  | pointing_at(Slot)
  | named_for_next_page(State)
  | in_one_file
  | in_format(OtherFormat, State, is_listed: Bool)

// How the page index lists a document that comes as one file.
pub type Filing =
  | unlisted
  | first_page
  | every_page
  | from_volume(Slot)
  | named_for(Start)
  | as_scan

// What says how long it is.
pub type Measure = record | record_and_row | row | record_against_row(Extra) | nothing

pub type Tie = alone | parent(Start) | attachment(Start) | family(Start, Extra)

pub type Event =
  | send(Slot, Pages, Tie)
  | send_file(Slot, Pages, State, Filing, Measure)
  | send_whole_file(Slot, Pages, Filing, Measure)  // of the right length
  | replace(Slot, Pages, Packing, Tie)             // both sent and declared
  | pack(Slot, Pages, Packing)                     // with no record
  | record(Slot, Pages, Tie)                       // with no pages
  | promise(Slot, Pages)                           // only declared replaced
  | withhold(Pages)
  | send_sheets(Slot, Pages, Packing, Tie)  // both sent and declared
  // in a file of the right length, with the first few declared
  | send_whole_sheets(Slot, Pages, Extra)
  | declare_sheets(Slot, Pages)
  | add_companions(Slot, Pages, CompanionFolder, Ending)
  | extend_span(Pages)

// The declared order, if there is one, is the opposite of the names'.
pub fn Delivery.new(events: [Event], is_order_declared: Bool) -> Delivery {
  var delivery = Delivery {
    volumes: if is_order_declared { by_name.reversed() } else { by_name },
    is_order_declared,
    spans: [("A", Range { first: 1, last: 5 })],
  }

  for event in events { delivery.apply(event) }
  delivery
}

fn Delivery.apply(edit self, event: Event) {
  match event {
    :send(slot, pages, tie) => {
      @pack(slot, pages, :properly)
      @record(slot, pages, tie)
    }
    :send_file(slot, pages, state, filing, measure) => {
      @send_file(slot, pages, state, filing, measure)
      if measure is not :row | :nothing { @record(slot, pages, :alone) }
    }
    :send_whole_file(slot, pages, filing, measure) =>
      @apply(:send_file(slot, pages, :pdf(pages.extra + 1), filing, measure))
    :replace(slot, pages, packing, tie) => {
      @pack(slot, pages, packing)
      @record(slot, pages, tie)
      @apply(:promise(slot, pages))
    }
    :pack(slot, pages, packing) => @pack(slot, pages, packing)
    :record(slot, pages, tie) => @record(slot, pages, tie)
    :promise(slot, pages) => @replaced.push((pages.prefix(), pages.range(), @volumes[slot]))
    :withhold(pages) => @withheld.push((pages.prefix(), pages.range()))
    :send_sheets(slot, pages, packing, tie) => {
      @pack(slot, pages, packing)
      @record(slot, pages, tie)
      @apply(:declare_sheets(slot, pages))
    }
    :send_whole_sheets(slot, pages, extra) => {
      @apply(:send_whole_file(slot, pages, :first_page, :record))
      @apply(:declare_sheets(slot, Pages { ..pages, extra }))
    }
    :declare_sheets(slot, pages) =>
      @slip_sheets.push((pages.prefix(), pages.range(), @volumes[slot]))
    :add_companions(slot, pages, folder, ending) => for number in pages_in(pages.range()) {
      page = Page { prefix: pages.prefix(), number }
      @companions.push(Companion { folder: "{@volumes[slot]}/{folder.path}", page, ending })
    }
    :extend_span(pages) => @spans.push((pages.prefix(), pages.range()))
  }
}

fn Delivery.pack(edit self, slot: Slot, pages: Pages, packing: Packing) {
  volume = @volumes[slot]
  for number in pages_in(pages.range()) {
    page = Page { prefix: pages.prefix(), number }
    own = Place { volume, named: page }
    place: Place? = match packing {
      :properly | :indexed(_) | :unindexed(_) | :without_files => own
      :pointing_outside => none
      :pointing_at(other) => Place { ..own, volume: @volumes[other] }
      :named_for_next_page(_) => Place { volume, named: Page { ..page, number: number + 1 } }
      :in_one_file => Place { volume, named: none }
      :in_format(format, _, _) => Place { ..own, format }
    }

    state: State? = match packing {
      :properly | :in_one_file => :whole
      :indexed(given) | :unindexed(given) | :named_for_next_page(given) => given
      :in_format(_, given, _) => given
      :without_files | :pointing_outside | :pointing_at(_) => none
    }

    if (place, state) is (some(file), some(written)) { @files[file] = written }
    if packing is not :unindexed(_) | :in_format(_, _, false) {
      @rows.push(Row { volume, page, place, starts_document: number == pages.first })
    }
  }
}

fn Delivery.send_file(
  edit self,
  slot: Slot,
  pages: Pages,
  state: State,
  filing: Filing,
  measure: Measure,
) {
  page = Page { prefix: pages.prefix(), number: pages.first }
  named: Page? = match filing {
    :named_for(number) => Page { ..page, number }
    :as_scan => none
    else => page
  }

  page_count: Int? = match measure {
    :record | :nothing => none
    :record_and_row | :row => pages.extra + 1
    :record_against_row(count) => count
  }

  place = Place { volume: @volumes[slot], named }
  @files[place] = state
  if filing == :unlisted { return }

  volume = @volumes[if filing is :from_volume(other) { other } else { slot }]
  @rows.push(Row { volume, page, place, starts_document: true, page_count })
  if filing != :every_page { return }
  for number in pages_in(pages.range())[1..] {
    @rows.push(Row { volume, page: Page { ..page, number }, place, starts_document: false })
  }
}

fn Delivery.record(edit self, slot: Slot, pages: Pages, tie: Tie) {
  ties = match tie {
    :alone => Ties {}
    :parent(first) => Ties { parent: first }
    :attachment(first) => Ties { attachments: [first] }
    :family(first, extra) => Ties { family: Range { first, last: first + extra + 1 } }
  }

  @records.push((pages.prefix(), Document { pages: pages.range(), volume: slot, ties }))
}

fn Page.text(self) -> Text { "{@prefix}{@number}" }

pub fn Place.path(self) -> Text {
  "{@volume}/IMAGES/{@named?.text() else "scan"}.{@format?.extension else "tif"}"
}

fn range_cells(prefix: Str, range: Range) -> Text { "{prefix}{range.first},{prefix}{range.last}" }

// Returns the rows of the declarations, without their header.
pub fn Delivery.declarations(self) -> Text {
  var rows = @spans.map(((prefix, range)) => "span,{range_cells(prefix, range)},")
    + @withheld.map(((prefix, range)) => "withheld,{range_cells(prefix, range)},")
    + @replaced.map(((prefix, range, volume)) => "replaced,{range_cells(prefix, range)},{volume}")
    + @slip_sheets.map(
      ((prefix, range, volume)) => "slipsheet,{range_cells(prefix, range)},{volume}"
    )
  if @is_order_declared { rows += @volumes.map(volume => "volume,,,{volume}") }
  rows.join("\n")
}

// Returns each file's path and bytes.
pub fn Delivery.contents(self) -> List<(Text, List<u8>)> {
  var contents = @files.map((place, state) => (place.path(), image_bytes(state)))
  for file in @companions {
    contents.push(("{file.folder}/{file.page.text()}{file.ending.suffix}", []))
  }

  for slot, volume in @volumes {
    rows = @rows.filter(row => row.volume == volume).map(page_line)
    records = @records
      .filter(((_, document)) => document.volume == slot)
      .map(((prefix, document)) => document_line(prefix, document))
    contents.push(("{volume}/pages.opt", concat([rows.join("")])))
    contents.push(("{volume}/documents.dat", concat([document_header, records.join("")])))
  }

  contents
}

fn image_bytes(state: State) -> List<u8> {
  match state {
    :whole | :denied => tiff()
    :cut_short => copy tiff()[..20]
    :empty => []
    :junk => concat(["404 Not Found"])
    :pdf(pages) => pdf(pages)
    :long_tiff(pages) => long_tiff(pages)
    :damaged_tiff(pages) => with_first_damaged(long_tiff(pages))
    :broken_pdf => broken_pdf()
    :big_tiff => big_tiff()
  }
}

fn page_line(row: Row) -> Text {
  path = row.place?.path() else "/mnt/scan.tif"
  starts = if row.starts_document { "Y" } else { "" }
  count = row.page_count.map(pages => "{pages}") else ""
  "{row.page.text()},{row.volume},{path},{starts},,,{count}\n"
}

const document_header = "BEGBATES,ENDBATES,BEGATTACH,ENDATTACH,PARENTID,ATTACHIDS\n"

fn document_line(prefix: Str, document: Document) -> Text {
  ties = document.ties
  family = ties.family.map(range => range_cells(prefix, range)) else ","
  parent = ties.parent.map(number => "{prefix}{number}") else ""
  attachments = ties.attachments.map(number => "{prefix}{number}").join(";")
  "{range_cells(prefix, document.pages)},{family},{parent},{attachments}\n"
}
