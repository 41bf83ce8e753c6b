// Review tools and spreadsheets write their files in several encodings.

// It's UTF-16 if there's a byte-order mark for that, or else UTF-8. With no mark, a byte that isn't
// UTF-8 is Latin-1.
table Encoding | mark_size: Size {
  utf16_little | 2
  utf16_big    | 2
  utf8         | 3
  mixed        | 0
}

fn encoding_of(start: [u8]) -> Encoding {
  match start {
    [0xff, 0xfe, ..] => :utf16_little
    [0xfe, 0xff, ..] => :utf16_big
    [0xef, 0xbb, 0xbf, ..] => :utf8
    else => :mixed
  }
}

pub fn decode(bytes: [u8]) -> Text {
  encoding = encoding_of(bytes)
  encoding.decode(bytes[encoding.mark_size..])
}

// Each piece has to have room for a whole character.
type PieceSize = Size where it >= 4

// Decodes a file a megabyte at a time, and passes on each piece with whether it's the last.
// `read(at, count)` returns exactly those bytes of the file.
pub fn each_piece<E>(
  size: Size,
  read: fn(Int, Int) -> List<u8> fails E,
  handle: fn(Str, Bool) fails E,
  piece_size: PieceSize = 1 << 20,
) {
  var at = 0, encoding = Encoding.mixed
  while at < size {
    bytes = read(at, min(piece_size, size - at))
    if at == 0 { encoding = encoding_of(bytes) }

    is_last = at + bytes.size == size
    whole = if is_last { bytes[..] } else { encoding.trim_partial_char(bytes) }
    text = encoding.decode(if at == 0 { whole[encoding.mark_size..] } else { whole })
    handle(text, is_last)
    at += whole.size
  }
}

fn Encoding.trim_partial_char(self, bytes: [u8]) -> [u8] {
  end = bytes.size - bytes.size % 2
  last_unit = match self {
    :utf16_little => bytes.le16(end - 2)
    :utf16_big => bytes.be16(end - 2)
    :utf8 | :mixed => return bytes.trim_partial_char()
  }

  is_first_of_pair = last_unit is some(0xd800..=0xdbff)
  bytes[..if is_first_of_pair { end - 2 } else { end }]
}

fn Encoding.decode(self, bytes: [u8]) -> Text {
  match self {
    :utf16_little => decode_utf16(bytes, pair => pair.le16(0))
    :utf16_big => decode_utf16(bytes, pair => pair.be16(0))
    :utf8 => bytes.utf8_lossy()
    :mixed => if bytes.utf8() is some(text) { text } else { decode_mixed(bytes) }
  }
}

fn decode_mixed(bytes: [u8]) -> Text {
  var text = "", at = 0
  while at < bytes.size {
    (character, size) = bytes.decode_char(at) else (Char(bytes[at]), 1)
    text.push_char(character)
    at += size
  }

  text
}

const replacement_character: u16 = 0xfffd

fn decode_utf16(bytes: [u8], read_unit: fn([u8]) -> u16?) -> Text {
  var units = List<u16>()
  for pair in bytes.chunks(2) { units.push(read_unit(pair) else replacement_character) }
  Text.from_utf16(units)
}

expect decode("þA") == "þA"
expect decode("\u{feff}þA") == "þA"
expect decode([0xfe, 'A']) == "þA"
expect decode([0xff, 0xfe, 0xfe, 0, 'A', 0]) == "þA"
expect decode([0xfe, 0xff, 0, 0xfe, 0]) == "þ\u{fffd}"

test "a byte that isn't UTF-8 changes nothing around it" (before: Text, byte: u8, after: Text) {
  expect decode(concat(["þ", before, [byte], after])) == "þ{before}{Char(byte)}{after}"
}

test "a file has the same text, wherever its pieces end" (parts: List<(Char, List<u8>)>) {
  // The pairs of surrogates are whole in either order of bytes.
  body = parts.flat_map(((letter, stray)) => concat(["{letter}", [0xd8, 0xd8, 0xdc, 0xdc], stray]))
  marks: List<List<u8>> = [[], [0xff, 0xfe], [0xfe, 0xff], [0xef, 0xbb, 0xbf]]
  for file in marks.map(mark => mark + body) {
    for size in 4..=9 {
      var text = ""
      each_piece(
        file.size,
        (at, count) => copy file[at..at + count],
        (piece, _) => text.add(piece),
        size,
      )
      expect text == decode(file)
    }
  }
}
