// Tells a whole page image from a damaged one by its structure, without decoding any pixels.
import ./verdicts { Condition }

// A file is searched this much at a time.
const block_size = 4096

// `read(at, count)` returns exactly those bytes of the file, or none if it ends first.
pub fn inspect<E>(size: Int, read: fn(Int, Int) -> List<u8>? fails E) -> Condition {
  if size == 0 { return :empty }
  header = read(0, 8) else return :not_an_image
  match header[..] {
    ['I', 'I', 42, 0, ..] => inspect_tiff(:little, header, size, read) else :cut_short
    ['M', 'M', 0, 42, ..] => inspect_tiff(:big, header, size, read) else :cut_short
    [0xff, 0xd8, 0xff, ..] => {
      scan_start = find_jpeg_scan(read) else return :cut_short
      inspect_tail([0xff, 0xd9], scan_start, size, read)
    }
    [0x89, 'P', 'N', 'G', ..] =>
      inspect_tail(['I', 'E', 'N', 'D', 0xae, 0x42, 0x60, 0x82], 8, size, read)
    ['%', 'P', 'D', 'F', ..] => :several_pages
    ['I', 'I', 43, 0, ..] | ['M', 'M', 0, 43, ..] => :unchecked  // BigTIFF
    ['G', 'I', 'F', '8', ..] | ['B', 'M', ..] | [0, 0, 0, 12, 'j', 'P', ..] => :unchecked
    else => :not_an_image
  }
}

// Scanners and cameras may add anything after the end marker, so this searches back from the end.
fn inspect_tail<E>(
  end_marker: [u8],
  after: Int,
  size: Int,
  read: fn(Int, Int) -> List<u8>? fails E,
) -> Condition {
  var end = size
  while end - after >= end_marker.size {
    start = max(after, end - block_size)
    block = read(start, end - start) else return :cut_short
    if block.contains(end_marker) { return :sound }
    end = start + end_marker.size - 1
  }

  :cut_short
}

// Skips the segments before the picture, since a thumbnail there has an end marker of its own.
fn find_jpeg_scan<E>(read: fn(Int, Int) -> List<u8>? fails E) -> Int? {
  var at = 2
  loop {
    segment = try read(at, 4)
    if segment[0] != 0xff or segment[1] is 0xda | 0xff { return at }
    at += 2 + ByteOrder.big.number(segment[2..])
  }
}

type ByteOrder = little | big

fn ByteOrder.number(self, bytes: [u8]) -> Int {
  require bytes.size <= 4

  var number = 0
  for i in 0..bytes.size {
    number = number * 256 + bytes[if self == :big { i } else { bytes.size - 1 - i }]
  }

  number
}

// An array of numbers in a TIFF file.
data TiffArray { start: Int, item_size: Int, count: Int }

const tiff_entry_size = 12

// The tags of the entries that say where the pixels are.
const strip_offsets = 273
const strip_sizes = 279
const tile_offsets = 324
const tile_sizes = 325

// The file says how many strips it has, so they're read in batches to keep memory bounded.
const strips_per_batch = 4096

// A TIFF is whole if each strip or tile of pixels that it lists is inside the file. Returns none
// if the file ends before that list does.
fn inspect_tiff<E>(
  order: ByteOrder,
  header: [u8],
  size: Int,
  read: fn(Int, Int) -> List<u8>? fails E,
) -> Condition? {
  directory = order.number(header[4..])
  entries_size = order.number(try read(directory, 2)) * tiff_entry_size
  entries = try read(directory + 2, entries_size + 4)

  var found_offsets: TiffArray? = none, found_sizes: TiffArray? = none
  for at in 0..entries_size by tiff_entry_size {
    entry = entries[at..at + tiff_entry_size]
    tag = order.number(entry[..2])
    if tag == strip_offsets or tag == tile_offsets {
      found_offsets = array_of(order, entry, directory + 2 + at)
    }

    if tag == strip_sizes or tag == tile_sizes {
      found_sizes = array_of(order, entry, directory + 2 + at)
    }
  }

  if entries_size == 0 or found_offsets?.count == 0 { return :not_an_image }

  // Viewers can often do without a proper list of the strips.
  (some(offsets), some(sizes)) = (found_offsets, found_sizes) else return :unchecked
  if offsets.count != sizes.count { return :unchecked }
  for first in 0..offsets.count by strips_per_batch {
    lengths = try sizes.read_batch(order, first, read)
    for i, start in try offsets.read_batch(order, first, read) {
      if start + lengths[i] > size { return :cut_short }
    }
  }

  next_directory = order.number(entries[entries_size..])
  if next_directory == 0 { :sound } else { :several_pages }
}

// An entry has a tag, a type, a count, and then the values if they fit, or else their offset.
fn array_of(order: ByteOrder, entry: [u8], entry_start: Int) -> TiffArray? {
  item_size = match order.number(entry[2..4]) {
    3 => 2
    4 => 4
    else => return none
  }

  count = order.number(entry[4..8])
  start = if count * item_size <= 4 { entry_start + 8 } else { order.number(entry[8..]) }
  TiffArray { start, item_size, count }
}

fn TiffArray.read_batch<E>(
  self,
  order: ByteOrder,
  first: Int,
  read: fn(Int, Int) -> List<u8>? fails E,
) -> List<Int>? {
  bytes = try read(@start + first * @item_size, min(strips_per_batch, @count - first) * @item_size)
  bytes.chunks(@item_size).map(item => order.number(item))
}
