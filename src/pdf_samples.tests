// Writes PDFs for the tests, a revision at a time.

// An object with no text is freed.
pub data Object { number: Int, text: Text? }

pub const page = "<</Type/Page/MediaBox[0 0 612 792]/Resources<<>>>>"

pub fn node(count: Int, kids: [Int]) -> Text {
  "<</Type/Pages/Count {count}/Kids[{kids.map(kid => "{kid} 0 R").join(" ")}]>>"
}

// The catalog is object 1, and these follow it. The first is the top of the tree.
pub fn with_catalog(texts: [Text]) -> List<Object> {
  all: List<Text> = ["<</Type/Catalog/Pages 2 0 R>>"] + texts
  List.filled_by(all.size, at => Object { number: at + 1, text: all[at] })
}

pub fn flat_tree(pages: Size) -> List<Object> {
  with_catalog([node(pages, List.filled_by(pages, at => at + 3))] + List.filled(pages, copy page))
}

pub fn pdf(pages: Size) -> List<u8> { Writer.new(flat_tree(pages)).bytes }

pub data Writer { bytes: List<u8>, latest: Int? = none }

pub fn Writer.new(objects: [Object], trailer: Str = "") -> Writer {
  var file = Writer { bytes: concat(["%PDF-1.5\n"]) }
  file.revise(objects, trailer)
  file
}

// `trailer` has any more keys for the trailer.
pub fn Writer.revise(edit self, objects: [Object], trailer: Str = "") {
  previous = @latest.map(start => "/Prev {start}") else ""
  start = @add_table(objects, "/Root 1 0 R{previous}{trailer}")
  @latest = start
  @bytes.extend("startxref\n{start}\n%%EOF")
}

// Returns its offset.
fn Writer.add_object(edit self, number: Int, body: [u8]) -> Int {
  start = @bytes.size
  @bytes.extend(concat(["{number} 0 obj\n", body, "\nendobj\n"]))
  start
}

// Writes the objects and then their table, and returns its offset.
fn Writer.add_table(edit self, objects: [Object], trailer: Str) -> Int {
  var rows = ""
  for at, object in objects {
    if at == 0 or objects[at - 1].number + 1 != object.number {
      var count = 1
      while objects.get(at + count)?.number == object.number + count { count += 1 }
      rows.add("{object.number} {count}\n")
    }

    if object.text is some(text) {
      rows.add("{@add_object(object.number, text).zero_pad(10)} 00000 n \n")
    } else {
      rows.add("0000000000 00001 f \n")
    }
  }

  start = @bytes.size
  @bytes.extend("xref\n{rows}trailer\n<<{trailer}>>\n")
  start
}
