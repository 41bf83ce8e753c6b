// Writes PDFs for the tests, a revision at a time.
import gzip

// An object with no text is freed.
pub data Object { number: Int, text: Text? }

pub const page = "<</Type/Page/MediaBox[0 0 612 792]/Resources<<>>>>"

pub fn node(count: Int, kids: [Int]) -> Text {
  "<</Type/Pages/Count {count}/Kids[{kids.map(kid => "{kid} 0 R").join(" ")}]>>"
}

// The catalog is object 1, and these follow it. The first is the top of the tree.
pub fn with_catalog(texts: [Text]) -> List<Object> {
  all: List<Text> = ["<</Type/Catalog/Pages 2 0 R>>"] + texts
  List.filled_by(all.size, at => Object { number: at + 1, text: all[at] })
}

pub fn flat_tree(pages: Size) -> List<Object> {
  with_catalog([node(pages, List.filled_by(pages, at => at + 3))] + List.filled(pages, copy page))
}

pub type Layout =
  | table
  | streams     // one for the objects, and one for the cross-references
  | compressed  // the same, deflated
  | hybrid      // a table that calls the objects free, and streams that have them

pub fn pdf(pages: Size, layout: Layout = :table) -> List<u8> {
  Writer.new(flat_tree(pages), layout: layout).bytes
}

// Streams are numbered far above the other objects.
pub data Writer { bytes: List<u8>, latest: Int? = none, last_stream: Int = 1_000_000 }

pub fn Writer.new(objects: [Object], trailer: Str = "", layout: Layout = :table) -> Writer {
  var file = Writer { bytes: concat(["%PDF-1.5\n"]) }
  file.revise(objects, trailer, layout)
  file
}

// `trailer` has any more keys for the trailer.
pub fn Writer.revise(edit self, objects: [Object], trailer: Str = "", layout: Layout = :table) {
  keys = "/Root 1 0 R{@latest.map(start => "/Prev {start}") else ""}{trailer}"
  start = match layout {
    :table => @add_table(objects, keys)
    :streams | :compressed => @add_streams(objects, keys, layout == :compressed)
    :hybrid => {
      hidden = @add_streams(objects, "", is_compressed: true)
      @add_table(objects.map(object => Object { ..object, text: none }), "{keys}/XRefStm {hidden}")
    }
  }

  @latest = start
  @bytes.extend("startxref\n{start}\n%%EOF")
}

// Returns its offset.
fn Writer.add_object(edit self, number: Int, body: [u8]) -> Int {
  start = @bytes.size
  @bytes.extend(concat(["{number} 0 obj\n", body, "\nendobj\n"]))
  start
}

// Writes the objects and then their table, and returns its offset.
fn Writer.add_table(edit self, objects: [Object], trailer: Str) -> Int {
  var rows = ""
  for at, object in objects {
    if at == 0 or objects[at - 1].number + 1 != object.number {
      var count = 1
      while objects.get(at + count)?.number == object.number + count { count += 1 }
      rows.add("{object.number} {count}\n")
    }

    if object.text is some(text) {
      rows.add("{@add_object(object.number, text).zero_pad(10)} 00000 n \n")
    } else {
      rows.add("0000000000 00001 f \n")
    }
  }

  start = @bytes.size
  @bytes.extend("xref\n{rows}trailer\n<<{trailer}>>\n")
  start
}

// Writes the objects in a stream and then their cross-references in another, and returns its
// offset.
fn Writer.add_streams(edit self, objects: [Object], trailer: Str, is_compressed: Bool) -> Int {
  holder = @last_stream + 1
  var header = "", texts = "", count = 0, rows = List<(Int, u8, Int, Int)>()
  for object in objects {
    rows.push((object.number, if object.text is none { 0 } else { 2 }, holder, count))
    text = object.text else continue
    header.add("{object.number} {texts.size} ")
    texts.add("{text}\n")
    count += 1
  }

  keys = "/Type/ObjStm/N {count}/First {header.size}"
  rows.push((holder, 1, @add_stream(keys, header + texts, is_compressed), 0))

  // Compressed rows are each subtracted from the one above, as most writers do.
  var data = List<u8>(), above = List.filled(9, u8(0))
  for (_, kind, place, index) in rows {
    row = concat([[kind], u32(place).be_bytes(), u32(index).be_bytes()])
    if is_compressed { data.push(2) }
    for at, byte in row {
      data.push(if is_compressed { byte -% above[at] } else { byte })
    }

    above = row
  }

  runs = rows.map(row => "{row.0} 1").join(" ")
  options = if is_compressed { "/DecodeParms<</Predictor 12/Columns 9>>" } else { "" }
  @add_stream("/Type/XRef/W[1 4 4]/Index[{runs}]{options}{trailer}", data, is_compressed)
}

fn Writer.add_stream(edit self, keys: Str, data: [u8], is_compressed: Bool) -> Int {
  (filter, packed) = if is_compressed {
    ("/Filter/FlateDecode", gzip.compress(data, :zlib))
  } else {
    ("", copy data)
  }

  @last_stream += 1
  head = "<</Length {packed.size}{filter}{keys}>>\nstream\r\n"
  @add_object(@last_stream, concat([head, packed, "\nendstream"]))
}
