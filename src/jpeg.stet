// Tells a whole JPEG from a damaged one.
import ./blocks { block_at, block_size }
import ./images { Image }

const start_of_scan: u8 = 0xda
const end_of_image: u8 = 0xd9

// A JPEG is whole if it has a scan, then some pixels, and then its end marker. The segments before
// the scan are skipped, since a thumbnail there has all of those. Returns none if it breaks off.
pub fn inspect<E>(size: Size, read: fn(Int, Int) -> List<u8>? fails E) -> Image? {
  var start = 2
  loop {
    block = try block_at(start, 2, size, read)

    // A marker has two bytes. All but the last have two more, for the size of their segment.
    end = block.size - (if start + block.size == size { 1 } else { 3 })
    var at = 0
    while at < end {
      // Like a viewer, this passes over fill bytes and stray ones.
      marker = block[at + 1]
      if block[at] != 0xff or marker is not 0xc0..=0xcf | 0xd9..=0xfe {
        at += if block[at] == 0xff { 1 } else { block[at..].find_or_end(0xff) }
        continue
      }

      if marker == end_of_image { return :not_an_image }
      at += 2 + Int(try block.be16(at + 2))
      if marker == start_of_scan {
        return if has_end_marker(start + at + 1, size, read) { :sound } else { none }
      }
    }

    start += at
  }
}

// Scanners and cameras may add anything after the end marker, so this searches back from the end.
fn has_end_marker<E>(from: Int, size: Int, read: fn(Int, Int) -> List<u8>? fails E) -> Bool {
  var end = size
  while end - from >= 2 {
    start = max(from, end - block_size)
    block = read(start, end - start) else return false
    if block.contains([0xff, end_of_image]) { return true }
    end = start + 1  // The blocks overlap by a byte, since a marker has two.
  }

  false
}
