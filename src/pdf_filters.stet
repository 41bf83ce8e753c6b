// Unpacks a PDF's stream, by the filters that are used for objects and cross-references.
import codec
import gzip
import ./allowance { Allowance, largest_piece }
import ./pdf_syntax { Value }

// Returns none if the stream is damaged or too large, or has another filter.
pub fn unpack(take bytes: List<u8>, dictionary: Value, edit allowance: Allowance) -> List<u8>? {
  options = try one_or_more(dictionary.get("DecodeParms"))
  for at, filter in try one_or_more(dictionary.get("Filter")) {
    if filter.is_name("ASCIIHexDecode") {
      bytes = try from_hex(bytes)
    } else if filter.is_name("FlateDecode") {
      limit = min(allowance.left, largest_piece)
      bytes = gzip.decompress(bytes, limit, :zlib, allow_trailing_data: true) catch _ {
        return none
      }

      if not allowance.spend(bytes.size) { return none }
      if options.get(at) is some(option) { bytes = try undo_predictor(bytes, option) }
    } else {
      return none
    }
  }

  bytes
}

const most_filters = 2

fn one_or_more(value: Value?) -> List<Value>? {
  given = value else return []
  if given.is_array() { given.items(most_filters) } else { [given] }
}

fn from_hex(text: [u8]) -> List<u8>? {
  var digits = text.cut('>').0.filter(byte => not byte.is_space())
  if digits.size % 2 == 1 { digits.push('0') }
  codec.from_hex(digits)
}

// With PNG's predictors, each row begins with a byte that says which of its neighbors each of the
// others was subtracted from.
fn undo_predictor(take bytes: List<u8>, option: Value) -> List<u8>? {
  predictor = try number_or(1, option.get("Predictor"))
  if predictor == 1 { return bytes }

  columns = try number_or(1, option.get("Columns"))
  if predictor is not 10..=15
      or columns == 0
      or bytes.size % (columns + 1) != 0
      or number_or(1, option.get("Colors")) != 1
      or number_or(8, option.get("BitsPerComponent")) != 8 {
    return none
  }

  var plain = List<u8>()
  for row in bytes.chunks(columns + 1) {
    for column, byte in row[1..] {
      at = plain.size
      left = if column > 0 { plain[at - 1] } else { 0 }
      above = if at >= columns { plain[at - columns] } else { 0 }
      corner = if column > 0 and at >= columns { plain[at - columns - 1] } else { 0 }
      plain.push(byte +% try predict(row[0], left, above, corner))
    }
  }

  plain
}

fn number_or(usual: Size, value: Value?) -> Size? {
  if value is some(given) { given.number() } else { usual }
}

fn predict(method: u8, left: u8, above: u8, corner: u8) -> u8? {
  match method {
    0 => 0
    1 => left
    2 => above
    3 => u8((Int(left) + above) / 2)
    4 => [left, above, corner].min_by(near => (Int(left) + above - corner - near).abs())
    else => none
  }
}
