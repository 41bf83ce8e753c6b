import ./pdf_samples { Writer, flat_tree, node, page, with_catalog }

fn pages_in(file: [u8]) -> Size? {
  count_pages(file.size, (at, count) => copy try file.slice(at, at + count))
}

fn pages_of(texts: [Text]) -> Size? { pages_in(Writer.new(with_catalog(texts)).bytes) }

fn changed(number: Int, text: Text?) -> pdf_samples.Object { pdf_samples.Object { number, text } }

type Tree = leaf | branch(List<Tree>)

// Adds the tree's objects, with its top first, and returns the number of its pages.
fn add_tree(tree: Tree, edit texts: List<Text>) -> Int {
  at = texts.size
  texts.push(page)
  :branch(branches) = tree else return 1

  var pages = 0, kids = List<Int>()
  for branch in branches {
    kids.push(texts.size + 2)
    pages += add_tree(branch, edit texts)
  }

  texts[at] = node(pages, kids)
  pages
}

test "the latest revision's pages are counted, whatever the shape of its tree" (
  first: List<Tree>,
  later: List<List<Tree>>,
) {
  var file = Writer { bytes: concat(["%PDF-1.5\n"]) }
  for branches in [first] + later {
    var texts = List<Text>()
    pages = add_tree(:branch(branches), edit texts)
    file.revise(with_catalog(texts))
    expect pages_in(file.bytes) == pages
    file.bytes.push('\n')
  }
}

test "a revision may drop a page, add one, or bring a new catalog" {
  var file = Writer.new(flat_tree(3))
  file.revise([changed(2, node(2, [3, 4]))])
  expect pages_in(file.bytes) == 2
  file.revise([changed(2, node(4, [3, 4, 5, 6])), changed(6, page)])
  expect pages_in(file.bytes) == 4
  file.revise([changed(7, "<</Pages 8 0 R>>"), changed(8, node(1, [3]))], "/Root 7 0 R")
  expect pages_in(file.bytes) == 1
}

test "a page that a revision frees is gone, though its bytes are still there" {
  var file = Writer.new(flat_tree(3))
  file.revise([changed(4, none)])
  expect pages_in(file.bytes) is none
}

test "a count or a list of kids may be an object of its own" {
  expect pages_of(["<</Type/Pages/Count 3 0 R/Kids 4 0 R>>", "2", "[5 0 R 6 0 R]", page, page]) == 2
}

test "a linearized PDF has its latest table first" {
  var file = Writer { bytes: concat(["%PDF-1.4\n9 0 obj<</Linearized 1/N 3>>endobj\n"]) }
  file.revise(flat_tree(3)[..3], "/Prev 0000000000")
  (first, end_of_first) = (file.latest else 0, file.bytes.size)
  file.latest = none
  file.revise(flat_tree(3)[3..])
  main_table = file.latest else 0

  bytes = file.bytes
    .replace("/Prev 0000000000", "/Prev {main_table.zero_pad(10)}")
    .replace("startxref\n{first}\n", "startxref\n{0.zero_pad("{first}".size)}\n")
    .replace("startxref\n{main_table}\n", "startxref\n{first}\n")
  expect pages_in(bytes) == 3
  expect pages_in(bytes[..end_of_first]) is none
}

test "a tree that's at odds with its count, or has a page twice or a loop, isn't counted" {
  texts: List<Text> = each(
    [node(3, [3, 4]), page, page],
    [node(1, [3, 4]), page, page],
    [node(2, [3, 4]), node(2, [5]), node(0, [6]), page, page],
    [node(2, [3, 3]), page],
    [node(2, [3, 4]), node(1, [5]), node(1, [5]), page],
    [node(1, [3]), node(1, [2])],
    [node(2, [3, 9]), page],
    [node(2, [3, 4]), page, "<</Type/Font>>"],
    ["<</Type/Pages/Count 1/Kids[3 1 R]>>", page],
    ["<</Type/Pages/Count 3 0 R/Kids[4 0 R]>>", "3 0 R", page],
    ["<</Type/Pages/Kids[3 0 R]>>", page],
    [page],
  )
  expect pages_of(texts) is none
}

test "nor is a file that's encrypted, or whose revisions loop" {
  own_start = Writer.new(flat_tree(2)).latest else 0
  trailer = each("/Encrypt 9 0 R", "/Encrypt<</V 1>>", "/Prev {own_start}", "/Prev 99999")
  expect pages_in(Writer.new(flat_tree(2), trailer).bytes) is none
}

test "a PDF that's cut is only counted if a whole revision ends there" {
  var file = Writer.new(flat_tree(2))
  end_of_first = file.bytes.size
  file.revise(each([changed(2, node(1, [3]))], [changed(9, none)]))
  for size in 0..file.bytes.size {
    expect pages_in(file.bytes[..size]) == if size == end_of_first { 2 } else { none }
  }
}

test "a PDF that has lost a stretch from its middle isn't counted" {
  file = pdf_samples.pdf(3)
  for at in 9..file.size - 20 {
    expect pages_in(concat([file[..at], file[at + 20..]])) is none
  }
}

test "padding may follow a PDF's end" {
  padding = each("\r\n", "\u{0}".repeat(5000), "\n% signed\n", "\n<html>Thank you</html>")
  expect pages_in(concat([pdf_samples.pdf(2), padding])) == 2
}

test "a tree may be very wide or very deep" {
  expect pages_in(pdf_samples.pdf(20_000)) == 20_000
  expect pages_of(List.filled_by(20_000, at => node(1, [at + 3])) + [copy page]) == 1
}

test "no damage makes the count panic, or find more pages" (damage: List<(u16, u8)>) {
  var file = pdf_samples.pdf(3)
  for (position, byte) in damage { file[Int(position) % file.size] = byte }
  expect (pages_in(file) else 0) <= 3
}
