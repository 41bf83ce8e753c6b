// Review tools and spreadsheets write their files in several encodings.

// Reads UTF-16 if there's a byte-order mark for it, or else UTF-8. A byte that isn't is Latin-1.
pub fn decode(bytes: [u8]) -> Text {
  match bytes {
    [0xff, 0xfe, ..] => decode_utf16(bytes[2..], pair => pair.le16(0))
    [0xfe, 0xff, ..] => decode_utf16(bytes[2..], pair => pair.be16(0))
    [0xef, 0xbb, 0xbf, ..] => bytes[3..].utf8_lossy()
    else => if bytes.utf8() is some(text) { text } else { decode_mixed(bytes) }
  }
}

fn decode_mixed(bytes: [u8]) -> Text {
  var text = "", at = 0
  while at < bytes.size {
    (character, size) = bytes.decode_char(at) else (Char(bytes[at]), 1)
    text.push_char(character)
    at += size
  }

  text
}

const replacement_character: u16 = 0xfffd

fn decode_utf16(bytes: [u8], read_unit: fn([u8]) -> u16?) -> Text {
  var units = List<u16>()
  for pair in bytes.chunks(2) { units.push(read_unit(pair) else replacement_character) }
  Text.from_utf16(units)
}

expect decode("þA") == "þA"
expect decode("\u{feff}þA") == "þA"
expect decode([0xfe, 'A']) == "þA"
expect decode([0xff, 0xfe, 0xfe, 0, 'A', 0]) == "þA"
expect decode([0xfe, 0xff, 0, 0xfe, 0]) == "þ\u{fffd}"

test "a byte that isn't UTF-8 changes nothing around it" (before: Text, byte: u8, after: Text) {
  expect decode(concat(["þ", before, [byte], after])) == "þ{before}{Char(byte)}{after}"
}
