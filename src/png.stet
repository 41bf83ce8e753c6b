// Tells a whole PNG from a damaged one.
import ./blocks { block_at }
import ./images { Image }

const signature_size = 8

// A chunk has a size and a type before its data, and a checksum after.
const chunk_overhead = 12
const end_checksum: List<u8> = [0xae, 0x42, 0x60, 0x82]

// A PNG is whole if its chunks lead through some pixels to its end. Returns none if they break off.
pub fn inspect<E>(size: Size, read: fn(Int, Int) -> List<u8>? fails E) -> Image? {
  var start = signature_size, has_pixels = false
  loop {
    block = try block_at(start, chunk_overhead, size, read)
    var at = 0
    while block.slice(at, at + chunk_overhead) is some(chunk) {
      (data_size, kind) = (Int(try chunk.be32(0)), chunk[4..8])
      if not kind.all(byte => byte.is_letter()) { return none }
      if kind == "IEND".bytes {
        if not chunk.ends_with(end_checksum) { return none }
        return if has_pixels { :sound } else { :not_an_image }
      }

      if kind == "IDAT".bytes and data_size > 0 { has_pixels = true }
      at += chunk_overhead + data_size
    }

    start += at
  }
}
