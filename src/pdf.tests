import ./pdf_samples { Layout, Writer, flat_tree, node, page, with_catalog }

fn pages_in(file: [u8]) -> Size? {
  count_pages(file.size, (at, count) => copy try file.slice(at, at + count))
}

fn pages_of(texts: [Text], layout: Layout) -> Size? {
  pages_in(Writer.new(with_catalog(texts), layout: layout).bytes)
}

fn changed(number: Int, text: Text?) -> pdf_samples.Object { pdf_samples.Object { number, text } }

type Tree = leaf | branch(List<Tree>)

// Adds the tree's objects, with its top first, and returns the number of its pages.
fn add_tree(tree: Tree, edit texts: List<Text>) -> Int {
  at = texts.size
  texts.push(page)
  :branch(branches) = tree else return 1

  var pages = 0, kids = List<Int>()
  for branch in branches {
    kids.push(texts.size + 2)
    pages += add_tree(branch, edit texts)
  }

  texts[at] = node(pages, kids)
  pages
}

test "the latest revision's pages are counted, whatever the shape of its tree" (
  revisions: List<(List<Tree>, Layout)>,
) {
  var file = Writer { bytes: concat(["%PDF-1.5\n"]) }
  for (branches, layout) in revisions {
    var texts = List<Text>()
    pages = add_tree(:branch(branches), edit texts)
    file.revise(with_catalog(texts), layout: layout)
    expect pages_in(file.bytes) == pages
    file.bytes.push('\n')
  }
}

test "a revision may drop a page, add one, or bring a new catalog" {
  layout = each(Layout.all)
  var file = Writer.new(flat_tree(3), layout: each(Layout.all))
  file.revise([changed(2, node(2, [3, 4]))], layout: layout)
  expect pages_in(file.bytes) == 2
  file.revise([changed(2, node(4, [3, 4, 5, 6])), changed(6, page)], layout: layout)
  expect pages_in(file.bytes) == 4
  file.revise([changed(7, "<</Pages 8 0 R>>"), changed(8, node(1, [3]))], "/Root 7 0 R", layout)
  expect pages_in(file.bytes) == 1
}

test "a page that a revision frees is gone, though its bytes are still there" {
  var file = Writer.new(flat_tree(3), layout: each(Layout.all))
  file.revise([changed(4, none)], layout: each(Layout.all))
  expect pages_in(file.bytes) is none
}

test "a count or a list of kids may be an object of its own" {
  top = "<</Type/Pages/Count 3 0 R/Kids 4 0 R>>"
  expect pages_of([top, "2", "[5 0 R 6 0 R]", page, page], each(Layout.all)) == 2
}

test "a linearized PDF has its latest table first" {
  var file = Writer { bytes: concat(["%PDF-1.4\n9 0 obj<</Linearized 1/N 3>>endobj\n"]) }
  file.revise(flat_tree(3)[..3], "/Prev 0000000000")
  (first, end_of_first) = (file.latest else 0, file.bytes.size)
  file.latest = none
  file.revise(flat_tree(3)[3..])
  main_table = file.latest else 0

  bytes = file.bytes
    .replace("/Prev 0000000000", "/Prev {main_table.zero_pad(10)}")
    .replace("startxref\n{first}\n", "startxref\n{0.zero_pad("{first}".size)}\n")
    .replace("startxref\n{main_table}\n", "startxref\n{first}\n")
  expect pages_in(bytes) == 3
  expect pages_in(bytes[..end_of_first]) is none
}

test "a tree that's at odds with its count, or has a page twice or a loop, isn't counted" {
  texts: List<Text> = each(
    [node(3, [3, 4]), page, page],
    [node(1, [3, 4]), page, page],
    [node(2, [3, 4]), node(2, [5]), node(0, [6]), page, page],
    [node(2, [3, 3]), page],
    [node(2, [3, 4]), node(1, [5]), node(1, [5]), page],
    [node(1, [3]), node(1, [2])],
    [node(2, [3, 9]), page],
    [node(2, [3, 4]), page, "<</Type/Font>>"],
    ["<</Type/Pages/Count 1/Kids[3 1 R]>>", page],
    ["<</Type/Pages/Count 3 0 R/Kids[4 0 R]>>", "3 0 R", page],
    ["<</Type/Pages/Kids[3 0 R]>>", page],
    [page],
  )
  expect pages_of(texts, each(Layout.all)) is none
}

test "a PDF that's encrypted, or whose revisions loop, isn't counted" {
  layout = each(Layout.all)
  own_start = Writer.new(flat_tree(2), layout: layout).latest else 0
  trailer = each("/Encrypt 9 0 R", "/Encrypt<</V 1>>", "/Prev {own_start}", "/Prev 99999")
  expect pages_in(Writer.new(flat_tree(2), trailer, layout).bytes) is none
}

test "a PDF that's cut is only counted if a whole revision ends there" {
  layout = each(Layout.all)
  var file = Writer.new(flat_tree(2), layout: layout)
  end_of_first = file.bytes.size
  file.revise(each([changed(2, node(1, [3]))], [changed(9, none)]), layout: layout)
  for size in 0..file.bytes.size {
    expect pages_in(file.bytes[..size]) == if size == end_of_first { 2 } else { none }
  }
}

test "a PDF that has lost a stretch from its middle isn't counted" {
  file = pdf_samples.pdf(3, each(Layout.all))
  for at in 9..file.size - 20 {
    expect pages_in(concat([file[..at], file[at + 20..]])) is none
  }
}

test "padding may follow a PDF's end" {
  padding = each("\r\n", "\u{0}".repeat(5000), "\n% signed\n", "\n<html>Thank you</html>")
  expect pages_in(concat([pdf_samples.pdf(2), padding])) == 2
}

test "a tree may be very wide or very deep" {
  layout: Layout = each(:table, :compressed)
  expect pages_in(pdf_samples.pdf(20_000, layout)) == 20_000
  expect pages_of(List.filled_by(20_000, at => node(1, [at + 3])) + [copy page], layout) == 1
}

test "no damage makes the count panic, or find more pages" (
  layout: Layout,
  damage: List<(u16, u8)>,
) {
  var file = pdf_samples.pdf(3, layout)
  for (position, byte) in damage { file[Int(position) % file.size] = byte }
  expect (pages_in(file) else 0) <= 3
}

// A PDF of one page, in an object stream. `holder` and `section` are added to the streams' keys.
fn handmade(holder: Str = "", section: Str = "") -> List<u8> {
  members = "1 0 2 16 3 42 <</Pages 2 0 R>><</Count 1/Kids[3 0 R]>>  <</Type/Page>>"
  body = "%PDF-1.5\n5 0 obj {members.size} endobj\n"
    + "4 0 obj<</N 3/First 14/Length 5 0 R{holder}>>stream\n{members}\nendstream endobj\n"
  concat([
    body,
    "6 0 obj<</Type/XRef/Size 6/W[1 1 1]/Root 1 0 R/Length 18{section}>>stream\n",
    [0, 0, 0, 2, 4, 0, 2, 4, 1, 2, 4, 2, 1, 27, 0, 1, 9, 0],
    "\nendstream endobj\nstartxref\n{body.size}\n%%EOF",
  ])
}

test "a stream's length may be an object of its own, but not one inside it" {
  expect pages_in(handmade()) == 1
  expect pages_in(handmade(holder: "/Length 3 0 R")) is none
}

test "a stream's own numbers aren't trusted" {
  huge = each("99999999", "72057594037927936", "9223372036854775807")
  key = each("/N {huge}", "/First {huge}", "/Length {huge}")
  expect pages_in(handmade(holder: key)) is none

  for keys in ["/Size {huge}", "/Size {huge}/W[0 0 0]", "/W[{huge} 1 1]", "/Index[{huge} 6]"] {
    expect pages_in(handmade(section: keys)) is none
  }
}
