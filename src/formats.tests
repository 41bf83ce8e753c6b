import ./pdf_samples
import ./samples { Frame, frame_size, long_tiff, tiff_of, with_first_damaged }
import ./verdicts { Condition }

fn image_of(file: [u8]) -> Image {
  inspect(file.size, (at, count) => copy try file.slice(at, at + count))
}

fn condition_of(file: [u8]) -> Condition { image_of(file).condition() }

fn whole_images() -> List<List<u8>> {
  [samples.tiff(), samples.tiff(is_big_endian: true), samples.jpeg, samples.png]
}

test "a whole image is sound, even with padding" {
  for image in whole_images() {
    expect condition_of(image) == :sound
    expect condition_of(image + List.filled(512, u8(0))) == :sound
  }
}

test "an image that's cut anywhere is cut short" {
  for image in whole_images() {
    for size in 8..image.size { expect condition_of(image[..size]) == :cut_short }
  }
}

test "other files aren't page images" {
  expect condition_of([]) == :empty
  expect condition_of(each("II", "<html>404 Not Found</html>")) == :not_an_image
  expect condition_of(List.filled(100, u8(0))) == :not_an_image
}

test "a file whose pages can't be counted is left for a person to look at" {
  expect image_of(samples.tiff(next_directory: 8)) == :uncountable
  expect image_of("%PDF-1.7\n%%EOF") == :uncountable
}

test "no damage makes the inspection panic" (damage: List<(u8, u8)>) {
  for image in whole_images() + [tiff_of([:thumbnail, :page, :page])] {
    var damaged = copy image
    for (position, byte) in damage { damaged[Int(position) % damaged.size] = byte }
    _ = condition_of(damaged)
  }
}

test "a picture in a format that can't be checked is left for a person to look at" {
  start = each(
    concat(["II+", [0, 8, 0, 0, 0]]),  // BigTIFF
    concat(["MM", [0], "+", [0, 8, 0, 0]]),
    concat(["GIF89a"]),
    concat(["BM", [70, 0, 0, 0, 0, 0]]),
    concat([[0, 0, 0, 12], "jP  "]),  // JPEG 2000
  )
  expect condition_of(concat([start, "pixels"])).holding == :doubtful_file
}

test "an old scanner's TIFF without the sizes of its strips is left for a person to look at" {
  var file = samples.tiff()
  file[22] += 1  // the tag of the second entry
  expect condition_of(file).holding == :doubtful_file
}

test "a long padding doesn't make an image look cut short" {
  expect condition_of(each(whole_images()) + List.filled(5000, u8(0))) == :sound
}

type Blocks = Int where 0 <= it <= 3
type Shortfall = Int where 0 <= it <= 20

// Sizes are drawn just below multiples of 4 KB, so that a marker often falls across two reads.
data Length { blocks: Blocks, shortfall: Shortfall }

fn Length.of(self, byte: u8) -> List<u8> { List.filled(max(@blocks * 4096 - @shortfall, 0), byte) }

test "a whole image is sound, however long it is and whatever follows it" (
  pixels: Length,
  padding: Length,
  filler: u8,
  trailer: List<u8>,
) {
  long_jpeg =
    concat([samples.jpeg[..samples.jpeg.size - 2], pixels.of(7), samples.jpeg.last_items(2)])
  for image in whole_images() + [long_jpeg] {
    expect condition_of(image + padding.of(filler) + trailer) == :sound
  }
}

test "a file that has lost its pixels is useless, even if it has an end marker" {
  var unwritten_tiff = samples.tiff()
  for at in 38..46 { unwritten_tiff[at] = 0 }  // the offsets of its strips

  file = each(
    unwritten_tiff,
    concat([samples.png[..8], [0, 0, 0, 0], samples.png.last_items(8)]),
    concat([samples.jpeg[..12], samples.jpeg.last_items(2)]),
    concat([samples.jpeg[..8], [0, 0, 0, 0, 0, 0], samples.jpeg.last_items(2)]),
    // A fill byte comes before its thumbnail.
    concat([samples.jpeg[..2], [0xff], samples.jpeg[2..13]]),
  )
  expect condition_of(file).holding == :useless_file
}

type JpegPart = thumbnail | fill_bytes(Length) | stray_bytes(Length)

test "a JPEG is sound exactly if it has a scan with pixels, and isn't cut" (
  parts: List<JpegPart>,
  scan: Length?,
  lost: Shortfall?,
) {
  var file: List<u8> = [0xff, 0xd8, 0xff, 0xe0, 0, 2]
  for part in parts {
    match part {
      :thumbnail => file.extend(concat([[0xff, 0xe1, 0, u8(samples.jpeg.size + 2)], samples.jpeg]))
      :fill_bytes(length) => file.extend(length.of(0xff))
      :stray_bytes(length) => file.extend(length.of(0))
    }
  }

  pixels = scan.map(length => length.of(7))
  if pixels is some(bytes) { file.extend(concat([[0xff, 0xda, 0, 3, 1], bytes])) }
  file.extend([0xff, 0xd9])

  kept = max(file.size - (lost else 0), 0)
  is_whole = pixels?.is_empty() == false and kept == file.size
  expect condition_of(file[..kept]).holding == if is_whole { :image } else { :useless_file }
}

test "a PNG or a TIFF that has lost a stretch of its pixels is useless" {
  (image, first, end) = each((samples.png, 41, 51), (samples.tiff(), 46, 52))
  for from in first..end {
    for to in from + 1..=end {
      expect condition_of(concat([image[..from], image[to..]])).holding == :useless_file
    }
  }
}

test "a PNG is sound exactly if one of its chunks has pixels" (chunks: List<(Bool, Length)>) {
  var file = copy samples.png[..33]
  for (is_pixels, length) in chunks {
    file.put_be32(u32(length.of(7).size))
    file.extend(concat([if is_pixels { "IDAT" } else { "tEXt" }, length.of(7), "sum."]))
  }

  file.extend(samples.png.last_items(12))
  has_pixels = chunks.any(((is_pixels, length)) => is_pixels and not length.of(7).is_empty())
  expect condition_of(file).holding == if has_pixels { :image } else { :useless_file }
}

test "a TIFF isn't sound if any strip has no place or no size" {
  var file = samples.tiff()
  file[each(30, 32, 38, 42)] = 0
  expect condition_of(file) != :sound
}

test "a PNG or a JPEG whose end was left as zeros is cut short" {
  image = each(samples.png, samples.jpeg)
  for size in 8..image.size {
    expect condition_of(concat([image[..size], List.filled(image.size, u8(0))])) == :cut_short
  }
}

test "a TIFF's pages are its images, without thumbnails and masks" (
  first: Frame,
  rest: List<Frame>,
) {
  frames = [first] + rest
  found = image_of(tiff_of(frames))
  match frames.count(frame => frame is :page | :old_page) {
    0 => expect found == :uncountable
    1 => expect found == :sound
    pages => expect found == :several_pages(pages)
  }
}

test "a TIFF that's cut after it has pointed to a second page can't be counted" {
  file = tiff_of([:page, :page, each(:page, :thumbnail)])
  first_pixels = 8 + frame_size - 2
  for size in 8..file.size {
    expect image_of(file[..size]) == if size < first_pixels { :cut_short } else { :uncountable }
  }
}

test "a TIFF that leads back to any of its images can't be counted" {
  expect image_of(tiff_of([:page, :thumbnail, :page], u32(8 + each(0..3) * frame_size)))
    == :uncountable
}

test "a TIFF with a damaged first page can't be counted if it has another, and else is useless" (
  rest: List<Frame>,
  has_loop: Bool,
) {
  file = with_first_damaged(tiff_of([Frame.page] + rest, if has_loop { 8 } else { 0 }))
  has_another = rest.any(frame => frame is :page | :old_page)
  expect image_of(file) == if has_another { :uncountable } else { :cut_short }
}

test "a TIFF's first page is damaged if it has no pixels" {
  (second, expected): (Frame, Image) = each((:page, :uncountable), (:thumbnail, :not_an_image))
  var file = tiff_of([:page, second])
  file[26] = 0  // the count of its strips
  expect image_of(file) == expected
}

test "only a thumbnail can do without a list of its strips" {
  (at, expected): (Int, Image) =
    each((0, :unchecked_pages), (1, :several_pages(2)), (2, :uncountable))
  var file = tiff_of([:page, :thumbnail, :page])
  file[8 + at * frame_size + 14] += 1  // the tag of its strips' offsets
  expect image_of(file) == expected
}

test "a TIFF of very many pages is counted" {
  expect image_of(long_tiff(100_000)) == :several_pages(100_000)
}

test "a PDF of one page is like any single image, and one of none can't be counted" {
  expect [0, 1, 2].map(pages => image_of(pdf_samples.pdf(pages)))
    == [:uncountable, :sound, :several_pages(2)]
}

// The types of a tag's values, from the TIFF specification and its supplements.
table ValueType   | code: u16 | size: Size {
  byte            | 1         | 1
  ascii           | 2         | 1
  short           | 3         | 2
  long            | 4         | 4
  rational        | 5         | 8
  signed_byte     | 6         | 1
  undefined       | 7         | 1
  signed_short    | 8         | 2
  signed_long     | 9         | 4
  signed_rational | 10        | 8
  float           | 11        | 4
  double          | 12        | 8
  directory       | 13        | 4
  long_8          | 16        | 8
  signed_long_8   | 17        | 8
  directory_8     | 18        | 8
}

type ValueCount = u32 where it <= 6

// Gives one image of a file from `tiff_of` another tag. As libtiff would, this writes its directory
// anew at the end of the file, and then any values that don't fit there.
fn with_tag(take file: List<u8>, image: Int, kind: ValueType, count: ValueCount) -> List<u8> {
  (start, moved) = (8 + image * frame_size, u32(file.size))
  link = if image == 0 { 4 } else { start - 6 }
  for at, byte in moved.le_bytes() { file[link + at] = byte }

  entry =
    concat([u16(347).le_bytes(), kind.code.le_bytes(), count.le_bytes(), (moved + 54).le_bytes()])
  directory = concat([[4, 0], file[start + 2..start + 38], entry, file[start + 38..start + 42]])
  size = kind.size * Int(count)
  concat([file, directory, "v".repeat(if size > 4 { size } else { 0 })])
}

test "a TIFF that has lost any byte of any image's values makes no page present" (
  before: List<Frame>,
  frame: Frame,
  after: List<Frame>,
  count: ValueCount,
) {
  frames = before + [frame] + after
  plain = tiff_of(frames)
  pages = frames.count(one => one is :page | :old_page)
  for kind in ValueType.all {
    file = with_tag(plain, before.size, kind, count)
    expect image_of(file) == image_of(plain)
    for size in with_tag(plain, before.size, kind, 0).size..file.size {
      expect image_of(file[..size]) == if pages == 1 { :cut_short } else { :uncountable }
    }
  }
}

type PreambleSize = Int where 1 <= it <= 1019

test "a PDF is judged as if it began at its header, whole or cut" (
  preamble: PreambleSize,
  filler: u8,
  pages: Blocks,
  layout: pdf_samples.Layout,
  lost: Shortfall,
) {
  whole = pdf_samples.pdf(pages, layout)
  for size in [whole.size, whole.size - lost, 5 + lost] {
    expect image_of(concat([List.filled(preamble, filler), whole[..size]]))
      == image_of(whole[..size])
  }
}

test "a PDF's header only counts in the first 1,024 bytes of a file that's no other image" {
  pdf_file = pdf_samples.pdf(2)
  expect image_of(concat([" ".repeat(1019), pdf_file])) == :several_pages(2)
  expect image_of(concat([" ".repeat(1020), pdf_file])) == :not_an_image
  for image in whole_images() + [samples.big_tiff(), concat(["GIF89a pixels"])] {
    expect image_of(image + pdf_file) == image_of(image)
  }
}

// Inspects the file, and expects that to take about as many reads and bytes as reading it through.
fn image_in_one_pass(file: [u8]) -> Image {
  var reads = 0, bytes = 0
  image = inspect(file.size, (at, count) => {
    reads += 1
    bytes += count
    copy try file.slice(at, at + count)
  })

  expect reads <= 8 + file.size / 2000
  expect bytes <= 3 * file.size
  image
}

fn repeated(piece: [u8], times: Size) -> List<u8> {
  List.filled(times, copy piece).flat_map(one => one)
}

test "a JPEG of empty comments is read in one pass" {
  comments = repeated([0xff, 0xfe, 0, 2], 10_000)
  expect image_in_one_pass(concat([samples.jpeg[..2], comments])) == :cut_short
  expect image_in_one_pass(concat([samples.jpeg[..2], comments, samples.jpeg[2..]])) == :sound
}

test "a JPEG or a PNG is read in one pass, however small its parts are" (
  parts: List<(Shortfall, Shortfall)>,
) {
  var segments = List<u8>(), chunks = List<u8>()
  for (size, fill) in parts {
    data = "x".repeat(size)
    segments.extend(concat([List.filled(fill, u8(0xff)), [0xff, 0xe1, 0, u8(size + 2)], data]))
    chunks.extend(concat([u32(size).be_bytes(), "IDAT", data, "sum."]))
  }

  times = 1000 / max(parts.size, 1)
  expect image_in_one_pass(concat([
    samples.jpeg[..2],
    repeated(segments, times),
    samples.jpeg[2..],
  ])) == :sound
  expect image_in_one_pass(concat([samples.png[..33], repeated(chunks, times), samples.png[33..]]))
    == :sound
}
