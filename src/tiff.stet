// Tells a whole TIFF from a damaged one, and counts its pages.
import ./allowance { Allowance }
import ./images { Image, with_pages }

const header_size = 8

pub type ByteOrder = little | big

fn ByteOrder.number(self, bytes: [u8]) -> Int {
  require bytes.size <= 4

  var number = 0
  for i in 0..bytes.size {
    number = number * 256 + bytes[if self == :big { i } else { bytes.size - 1 - i }]
  }

  number
}

// An array of numbers in a TIFF file.
data TiffArray { start: Int, item_size: Int, count: Int }

const entry_size = 12

// The tags of the entries that say where the pixels are.
const strip_offsets = 273
const strip_sizes = 279
const tile_offsets = 324
const tile_sizes = 325

// The file says how many strips it has, so they're read in batches to keep memory bounded.
const strips_per_batch = 4096

// The tags that say what an image is for, and the values that mark one that isn't a page.
const subfile_type = 254
const old_subfile_type = 255
const thumbnail_or_mask = 0b101
const old_thumbnail = 2

// What's taken from the allowance to find a directory, and to read a strip's offset and size.
const directory_cost = 128
const strip_cost = 8

// Describes one of a TIFF's images. `next` is the offset of the next directory, or 0.
data Directory {
  entries: Int,
  next: Int,
  is_page: Bool = true,
  has_lost_values: Bool = false,  // Those of one of its tags run past the end of the file.
  offsets: TiffArray? = none,
  sizes: TiffArray? = none,
}

// What a fault in one image makes of its file.
type Fault =
  | decisive(Image)  // whatever else the file has
  | damage(Image)    // if the file has just one page, since otherwise it can't be counted

// A TIFF is a chain of directories, with one for each image. Past a damaged one, the chain is only
// followed to learn whether the file has just one page.
pub fn inspect<E>(
  order: ByteOrder,
  header: [u8],
  size: Size,
  read: fn(Int, Int) -> List<u8>? fails E,
) -> Image {
  var at = order.number(header[4..]), pages = 0, damage: Image? = none
  var visited = Set<Int>(), allowance = Allowance.new(size)
  loop {
    is_first = visited.is_empty()
    directory = read_directory(order, at, size, read)
      else return if is_first { :cut_short } else { :uncountable }
    if damage is none and directory.find_fault(is_first, order, size, read) is some(fault) {
      match fault {
        :decisive(image) => return image
        :damage(image) => damage = image
      }
    }

    if directory.is_page { pages += 1 }
    if directory.next == 0 and damage is none { return with_pages(pages) }
    if directory.next == 0 or (damage is not none and pages > 1) { break }

    visited.add(at)
    at = directory.next
    if visited.has(at) { break }
    if not allowance.spend(directory.cost()) { return :uncountable }
  }

  // The file is damaged, or its chain loops.
  if damage is some(image) and pages == 1 { image } else { :uncountable }
}

fn Directory.find_fault<E>(
  self,
  is_first: Bool,
  order: ByteOrder,
  size: Size,
  read: fn(Int, Int) -> List<u8>? fails E,
) -> Fault? {
  if @has_lost_values { return :damage(:cut_short) }
  pixels = @check_pixels(order, size, read) else :cut_short

  // A thumbnail is often a JPEG, which has no strips.
  if pixels == :sound or (pixels == :unchecked and not @is_page) { return none }

  // Only a page that comes first is judged as a single image is.
  if not (is_first and @is_page) { return :decisive(:uncountable) }
  if pixels != :unchecked { return :damage(pixels) }
  :decisive(if @next == 0 { :unchecked } else { :unchecked_pages })
}

fn Directory.cost(self) -> Size {
  directory_cost + @entries * entry_size + (@offsets?.count else 0) * strip_cost
}

// Returns none if the file ends first.
fn read_directory<E>(
  order: ByteOrder,
  start: Int,
  size: Size,
  read: fn(Int, Int) -> List<u8>? fails E,
) -> Directory? {
  count = order.number(try read(start, 2))
  entries_size = count * entry_size
  entries = try read(start + 2, entries_size + 4)

  var directory = Directory { entries: count, next: order.number(entries[entries_size..]) }
  for at in 0..entries_size by entry_size {
    entry = entries[at..at + entry_size]
    if runs_past(order, entry, size) { directory.has_lost_values = true }

    tag = order.number(entry[..2])
    array = array_of(order, entry, start + 2 + at)
    if tag == strip_offsets or tag == tile_offsets { directory.offsets = array }
    if tag == strip_sizes or tag == tile_sizes { directory.sizes = array }
    if (tag == subfile_type or tag == old_subfile_type) and array is some(values) {
      kind = order.number(entry[8..8 + values.item_size])
      is_extra = if tag == subfile_type {
        (kind & thumbnail_or_mask) != 0
      } else {
        kind == old_thumbnail
      }

      if is_extra { directory.is_page = false }
    }
  }

  directory
}

// An image is whole if each strip or tile of pixels that it lists is inside the file. Returns none
// if the file ends before that list does.
fn Directory.check_pixels<E>(
  self,
  order: ByteOrder,
  size: Size,
  read: fn(Int, Int) -> List<u8>? fails E,
) -> Image? {
  if @entries == 0 or @offsets?.count == 0 { return :not_an_image }

  // Viewers can often do without a proper list of the strips.
  (some(offsets), some(sizes)) = (@offsets, @sizes) else return :unchecked
  if offsets.count != sizes.count { return :unchecked }
  for first in 0..offsets.count by strips_per_batch {
    lengths = try sizes.read_batch(order, first, read)
    for i, start in try offsets.read_batch(order, first, read) {
      // A strip that was never written has the offset 0.
      if start < header_size or start + max(lengths[i], 1) > size { return :cut_short }
      if lengths[i] == 0 { return :unchecked }
    }
  }

  :sound
}

// The size of one value, by the code of its type. Like a viewer, we pass over a type that's
// unknown.
table value_size(code: Int) -> Size {
  1 or 2 or 6 or 7         => 1  // bytes and text
  3 or 8                   => 2  // shorts
  4 or 9 or 11 or 13       => 4  // longs, floats and offsets
  5 or 10 or 12 or 16..=18 => 8  // fractions, doubles and BigTIFF's numbers
  else                     => 0
}

// An entry has a tag, a type, a count, and then the values if they fit, or else their offset.
fn runs_past(order: ByteOrder, entry: [u8], end: Size) -> Bool {
  length = order.number(entry[4..8]) * value_size(order.number(entry[2..4]))
  length > 4 and order.number(entry[8..]) + length > end
}

// Returns none unless the entry's values are unsigned shorts or longs.
fn array_of(order: ByteOrder, entry: [u8], entry_start: Int) -> TiffArray? {
  item_size = match order.number(entry[2..4]) {
    3 => 2
    4 => 4
    else => return none
  }

  count = order.number(entry[4..8])
  start = if count * item_size <= 4 { entry_start + 8 } else { order.number(entry[8..]) }
  TiffArray { start, item_size, count }
}

fn TiffArray.read_batch<E>(
  self,
  order: ByteOrder,
  first: Int,
  read: fn(Int, Int) -> List<u8>? fails E,
) -> List<Int>? {
  bytes = try read(@start + first * @item_size, min(strips_per_batch, @count - first) * @item_size)
  bytes.chunks(@item_size).map(item => order.number(item))
}
