// Tells a whole page image from a damaged one by its structure, and counts its pages, without
// decoding any pixels.
import ./allowance { Allowance }
import ./pdf
import ./verdicts { Condition }

pub type Several = Size where it >= 2

// What a file is by itself, whatever an index says of it.
pub type Image =
  | sound                   // whole, and of one page
  | several_pages(Several)  // whole
  | uncountable
  | unchecked_pages  // It can't be checked, and may have several.
  | unchecked
  | empty
  | not_an_image
  | cut_short

// The condition of its pages, if it's the right file for them.
pub table Image.condition(self) -> Condition {
  :sound or :several_pages(_)    => :sound
  :uncountable                   => :uncountable
  :unchecked_pages or :unchecked => :unchecked
  :empty                         => :empty
  :not_an_image                  => :not_an_image
  :cut_short                     => :cut_short
}

fn with_pages(count: Size) -> Image {
  if count == 0 { :uncountable } else if count == 1 { :sound } else { :several_pages(count) }
}

// A JPEG or a PNG is read this much at a time, since its parts may be as small as a few bytes.
const block_size = 4096

// All of a TIFF's or a PNG's header, and enough to tell any format but PDF.
const header_size = 8

// `read(at, count)` returns exactly those bytes of the file, or none if it ends first.
pub fn inspect<E>(size: Size, read: fn(Int, Int) -> List<u8>? fails E) -> Image {
  if size == 0 { return :empty }
  header = read(0, header_size) else return :not_an_image
  match header[..] {
    ['I', 'I', 42, 0, ..] => inspect_tiff(:little, header, size, read)
    ['M', 'M', 0, 42, ..] => inspect_tiff(:big, header, size, read)
    [0xff, 0xd8, 0xff, ..] => inspect_jpeg(size, read) else :cut_short
    [0x89, 'P', 'N', 'G', ..] => inspect_png(size, read) else :cut_short
    ['I', 'I', 43, 0, ..] | ['M', 'M', 0, 43, ..] => :unchecked_pages  // BigTIFF
    ['G', 'I', 'F', '8', ..] | ['B', 'M', ..] | [0, 0, 0, 12, 'j', 'P', ..] => :unchecked
    else => inspect_pdf(size, read) else :not_an_image
  }
}

// Mail and download scripts may put a few bytes before a PDF's header.
const pdf_header_within = 1024

// A PDF is judged as if the file began at its header. Returns none if it has none.
fn inspect_pdf<E>(size: Size, read: fn(Int, Int) -> List<u8>? fails E) -> Image? {
  opening = try read(0, min(pdf_header_within, size))
  start = opening.find_bytes("%PDF-") else 0
  if not opening[start..].starts_with("%PDF") or size - start < header_size { return none }

  pages = pdf.count_pages(size - start, (at, count) => read(start + at, count))
  pages.map(with_pages) else :uncountable
}

// Returns none unless the file has at least `needed` bytes from `start` on.
fn block_at<E>(
  start: Int,
  needed: Size,
  size: Size,
  read: fn(Int, Int) -> List<u8>? fails E,
) -> List<u8>? {
  if size - start < needed { none } else { read(start, min(block_size, size - start)) }
}

// A chunk has a size and a type before its data, and a checksum after.
const png_chunk_overhead = 12
const png_end_checksum: List<u8> = [0xae, 0x42, 0x60, 0x82]

// A PNG is whole if its chunks lead through some pixels to its end. Returns none if they break off.
fn inspect_png<E>(size: Size, read: fn(Int, Int) -> List<u8>? fails E) -> Image? {
  var start = header_size, has_pixels = false
  loop {
    block = try block_at(start, png_chunk_overhead, size, read)
    var at = 0
    while block.slice(at, at + png_chunk_overhead) is some(chunk) {
      (data_size, kind) = (ByteOrder.big.number(chunk[..4]), chunk[4..8])
      if not kind.all(byte => byte.is_letter()) { return none }
      if kind == "IEND".bytes {
        if not chunk.ends_with(png_end_checksum) { return none }
        return if has_pixels { :sound } else { :not_an_image }
      }

      if kind == "IDAT".bytes and data_size > 0 { has_pixels = true }
      at += png_chunk_overhead + data_size
    }

    start += at
  }
}

const start_of_scan: u8 = 0xda
const end_of_image: u8 = 0xd9

// A JPEG is whole if it has a scan, then some pixels, and then its end marker. The segments before
// the scan are skipped, since a thumbnail there has all of those. Returns none if it breaks off.
fn inspect_jpeg<E>(size: Size, read: fn(Int, Int) -> List<u8>? fails E) -> Image? {
  var start = 2
  loop {
    block = try block_at(start, 2, size, read)

    // A marker has two bytes. All but the last have two more, for the size of their segment.
    end = block.size - (if start + block.size == size { 1 } else { 3 })
    var at = 0
    while at < end {
      // Like a viewer, this passes over fill bytes and stray ones.
      marker = block[at + 1]
      if block[at] != 0xff or marker is not 0xc0..=0xcf | 0xd9..=0xfe {
        at += if block[at] == 0xff { 1 } else { block[at..].find_or_end(0xff) }
        continue
      }

      if marker == end_of_image { return :not_an_image }
      at += 2 + Int(try block.be16(at + 2))
      if marker == start_of_scan {
        return if has_end_marker(start + at + 1, size, read) { :sound } else { none }
      }
    }

    start += at
  }
}

// Scanners and cameras may add anything after the end marker, so this searches back from the end.
fn has_end_marker<E>(from: Int, size: Int, read: fn(Int, Int) -> List<u8>? fails E) -> Bool {
  var end = size
  while end - from >= 2 {
    start = max(from, end - block_size)
    block = read(start, end - start) else return false
    if block.contains([0xff, end_of_image]) { return true }
    end = start + 1  // The blocks overlap by a byte, since a marker has two.
  }

  false
}

type ByteOrder = little | big

fn ByteOrder.number(self, bytes: [u8]) -> Int {
  require bytes.size <= 4

  var number = 0
  for i in 0..bytes.size {
    number = number * 256 + bytes[if self == :big { i } else { bytes.size - 1 - i }]
  }

  number
}

// An array of numbers in a TIFF file.
data TiffArray { start: Int, item_size: Int, count: Int }

const tiff_entry_size = 12

// The tags of the entries that say where the pixels are.
const strip_offsets = 273
const strip_sizes = 279
const tile_offsets = 324
const tile_sizes = 325

// The file says how many strips it has, so they're read in batches to keep memory bounded.
const strips_per_batch = 4096

// The tags that say what an image is for, and the values that mark one that isn't a page.
const subfile_type = 254
const old_subfile_type = 255
const thumbnail_or_mask = 0b101
const old_thumbnail = 2

// What's taken from the allowance to find a directory, and to read a strip's offset and size.
const directory_cost = 128
const strip_cost = 8

// Describes one of a TIFF's images. `next` is the offset of the next directory, or 0.
data Directory {
  entries: Int,
  next: Int,
  is_page: Bool = true,
  has_lost_values: Bool = false,  // Those of one of its tags run past the end of the file.
  offsets: TiffArray? = none,
  sizes: TiffArray? = none,
}

// A TIFF is a chain of directories, with one for each image.
fn inspect_tiff<E>(
  order: ByteOrder,
  header: [u8],
  size: Size,
  read: fn(Int, Int) -> List<u8>? fails E,
) -> Image {
  first = order.number(header[4..])
  var at = first, pages = 0
  var visited = Set<Int>(), allowance = Allowance.new(size)
  loop {
    is_first = visited.is_empty()
    directory = read_directory(order, at, size, read)
      else return if is_first { :cut_short } else { :uncountable }
    if directory.has_lost_values {
      return if has_one_page(order, first, size, read) { :cut_short } else { :uncountable }
    }

    pixels = directory.check_pixels(order, size, read) else :cut_short

    // A first page that's at fault is judged as a single image is, unless there may be more.
    if is_first and directory.is_page and pixels != :sound {
      if pixels == :unchecked {
        return if directory.next == 0 { pixels } else { :unchecked_pages }
      }

      return if has_one_page(order, first, size, read) { pixels } else { :uncountable }
    }

    // A thumbnail is often a JPEG, which has no strips.
    if pixels != :sound and (directory.is_page or pixels != :unchecked) { return :uncountable }
    if directory.is_page { pages += 1 }
    if directory.next == 0 { return with_pages(pages) }

    visited.add(at)
    at = directory.next
    if visited.has(at) or not allowance.spend(directory.cost()) { return :uncountable }
  }
}

// Returns true only if the whole chain can be followed, and has just one page.
fn has_one_page<E>(
  order: ByteOrder,
  first: Int,
  size: Size,
  read: fn(Int, Int) -> List<u8>? fails E,
) -> Bool {
  var at = first, pages = 0, visited = Set<Int>(), allowance = Allowance.new(size)
  loop {
    directory = read_directory(order, at, size, read) else return false
    if directory.is_page { pages += 1 }
    if pages > 1 { return false }

    visited.add(at)
    at = directory.next
    if at == 0 or visited.has(at) { return pages == 1 }
    if not allowance.spend(directory.cost()) { return false }
  }
}

fn Directory.cost(self) -> Size {
  directory_cost + @entries * tiff_entry_size + (@offsets?.count else 0) * strip_cost
}

// Returns none if the file ends first.
fn read_directory<E>(
  order: ByteOrder,
  start: Int,
  size: Size,
  read: fn(Int, Int) -> List<u8>? fails E,
) -> Directory? {
  count = order.number(try read(start, 2))
  entries_size = count * tiff_entry_size
  entries = try read(start + 2, entries_size + 4)

  var directory = Directory { entries: count, next: order.number(entries[entries_size..]) }
  for at in 0..entries_size by tiff_entry_size {
    entry = entries[at..at + tiff_entry_size]
    if runs_past(order, entry, size) { directory.has_lost_values = true }

    tag = order.number(entry[..2])
    array = array_of(order, entry, start + 2 + at)
    if tag == strip_offsets or tag == tile_offsets { directory.offsets = array }
    if tag == strip_sizes or tag == tile_sizes { directory.sizes = array }
    if (tag == subfile_type or tag == old_subfile_type) and array is some(values) {
      kind = order.number(entry[8..8 + values.item_size])
      is_extra = if tag == subfile_type {
        (kind & thumbnail_or_mask) != 0
      } else {
        kind == old_thumbnail
      }

      if is_extra { directory.is_page = false }
    }
  }

  directory
}

// An image is whole if each strip or tile of pixels that it lists is inside the file. Returns none
// if the file ends before that list does.
fn Directory.check_pixels<E>(
  self,
  order: ByteOrder,
  size: Size,
  read: fn(Int, Int) -> List<u8>? fails E,
) -> Image? {
  if @entries == 0 or @offsets?.count == 0 { return :not_an_image }

  // Viewers can often do without a proper list of the strips.
  (some(offsets), some(sizes)) = (@offsets, @sizes) else return :unchecked
  if offsets.count != sizes.count { return :unchecked }
  for first in 0..offsets.count by strips_per_batch {
    lengths = try sizes.read_batch(order, first, read)
    for i, start in try offsets.read_batch(order, first, read) {
      // A strip that was never written has the offset 0.
      if start < header_size or start + max(lengths[i], 1) > size { return :cut_short }
      if lengths[i] == 0 { return :unchecked }
    }
  }

  :sound
}

// The size of one value, by the code of its type. Like a viewer, we pass over a type that's
// unknown.
table value_size(code: Int) -> Size {
  1 or 2 or 6 or 7         => 1  // bytes and text
  3 or 8                   => 2  // shorts
  4 or 9 or 11 or 13       => 4  // longs, floats and offsets
  5 or 10 or 12 or 16..=18 => 8  // fractions, doubles and BigTIFF's numbers
  else                     => 0
}

// An entry has a tag, a type, a count, and then the values if they fit, or else their offset.
fn runs_past(order: ByteOrder, entry: [u8], end: Size) -> Bool {
  length = order.number(entry[4..8]) * value_size(order.number(entry[2..4]))
  length > 4 and order.number(entry[8..]) + length > end
}

// Returns none unless the entry's values are unsigned shorts or longs.
fn array_of(order: ByteOrder, entry: [u8], entry_start: Int) -> TiffArray? {
  item_size = match order.number(entry[2..4]) {
    3 => 2
    4 => 4
    else => return none
  }

  count = order.number(entry[4..8])
  start = if count * item_size <= 4 { entry_start + 8 } else { order.number(entry[8..]) }
  TiffArray { start, item_size, count }
}

fn TiffArray.read_batch<E>(
  self,
  order: ByteOrder,
  first: Int,
  read: fn(Int, Int) -> List<u8>? fails E,
) -> List<Int>? {
  bytes = try read(@start + first * @item_size, min(strips_per_batch, @count - first) * @item_size)
  bytes.chunks(@item_size).map(item => order.number(item))
}
