// Here are the rules that several formats share. Each one has its own tests too.
import ./pdf_samples
import ./samples { tiff_of }
import ./verdicts { Condition }

pub fn image_of(file: [u8]) -> Image {
  inspect(file.size, (at, count) => copy try file.slice(at, at + count))
}

pub fn condition_of(file: [u8]) -> Condition { image_of(file).condition() }

fn whole_images() -> List<List<u8>> {
  [samples.tiff(), samples.tiff(is_big_endian: true), samples.jpeg, samples.png]
}

test "a whole image is sound, even with padding" {
  for image in whole_images() {
    expect condition_of(image) == :sound
    expect condition_of(image + List.filled(512, u8(0))) == :sound
  }
}

test "an image that's cut anywhere is cut short" {
  for image in whole_images() {
    for size in 8..image.size { expect condition_of(image[..size]) == :cut_short }
  }
}

test "other files aren't page images" {
  expect condition_of([]) == :empty
  expect condition_of(each("II", "<html>404 Not Found</html>")) == :not_an_image
  expect condition_of(List.filled(100, u8(0))) == :not_an_image
}

test "a file whose pages can't be counted is left for a person to look at" {
  expect image_of(samples.tiff(next_directory: 8)) == :uncountable
  expect image_of("%PDF-1.7\n%%EOF") == :uncountable
}

test "no damage makes the inspection panic" (damage: List<(u8, u8)>) {
  for image in whole_images() + [tiff_of([:thumbnail, :page, :page])] {
    var damaged = copy image
    for (position, byte) in damage { damaged[Int(position) % damaged.size] = byte }
    _ = condition_of(damaged)
  }
}

test "a picture in a format that can't be checked is left for a person to look at" {
  start = each(
    concat(["II+", [0, 8, 0, 0, 0]]),  // BigTIFF
    concat(["MM", [0], "+", [0, 8, 0, 0]]),
    concat(["GIF89a"]),
    concat(["BM", [70, 0, 0, 0, 0, 0]]),
    concat([[0, 0, 0, 12], "jP  "]),  // JPEG 2000
  )
  expect condition_of(concat([start, "pixels"])).holding == :doubtful_file
}

test "a long padding doesn't make an image look cut short" {
  expect condition_of(each(whole_images()) + List.filled(5000, u8(0))) == :sound
}

pub type Blocks = Int where 0 <= it <= 3
pub type Shortfall = Int where 0 <= it <= 20

// Sizes are drawn just below multiples of 4 KB, so that a marker often falls across two reads.
pub data Length { blocks: Blocks, shortfall: Shortfall }

pub fn Length.of(self, byte: u8) -> List<u8> {
  List.filled(max(@blocks * 4096 - @shortfall, 0), byte)
}

test "a whole image is sound, however long it is and whatever follows it" (
  pixels: Length,
  padding: Length,
  filler: u8,
  trailer: List<u8>,
) {
  long_jpeg =
    concat([samples.jpeg[..samples.jpeg.size - 2], pixels.of(7), samples.jpeg.last_items(2)])
  for image in whole_images() + [long_jpeg] {
    expect condition_of(image + padding.of(filler) + trailer) == :sound
  }
}

test "a file that has lost its pixels is useless, even if it has an end marker" {
  var unwritten_tiff = samples.tiff()
  for at in 38..46 { unwritten_tiff[at] = 0 }  // the offsets of its strips

  file = each(
    unwritten_tiff,
    concat([samples.png[..8], [0, 0, 0, 0], samples.png.last_items(8)]),
    concat([samples.jpeg[..12], samples.jpeg.last_items(2)]),
    concat([samples.jpeg[..8], [0, 0, 0, 0, 0, 0], samples.jpeg.last_items(2)]),
    // A fill byte comes before its thumbnail.
    concat([samples.jpeg[..2], [0xff], samples.jpeg[2..13]]),
  )
  expect condition_of(file).holding == :useless_file
}

test "a PNG or a TIFF that has lost a stretch of its pixels is useless" {
  (image, first, end) = each((samples.png, 41, 51), (samples.tiff(), 46, 52))
  for from in first..end {
    for to in from + 1..=end {
      expect condition_of(concat([image[..from], image[to..]])).holding == :useless_file
    }
  }
}

test "a PNG or a JPEG whose end was left as zeros is cut short" {
  image = each(samples.png, samples.jpeg)
  for size in 8..image.size {
    expect condition_of(concat([image[..size], List.filled(image.size, u8(0))])) == :cut_short
  }
}

test "a PDF of one page is like any single image, and one of none can't be counted" {
  expect [0, 1, 2].map(pages => image_of(pdf_samples.pdf(pages)))
    == [:uncountable, :sound, :several_pages(2)]
}

type PreambleSize = Int where 1 <= it <= 1019

test "a PDF is judged as if it began at its header, whole or cut" (
  preamble: PreambleSize,
  filler: u8,
  pages: Blocks,
  layout: pdf_samples.Layout,
  lost: Shortfall,
) {
  whole = pdf_samples.pdf(pages, layout)
  for size in [whole.size, whole.size - lost, 5 + lost] {
    expect image_of(concat([List.filled(preamble, filler), whole[..size]]))
      == image_of(whole[..size])
  }
}

test "a PDF's header only counts in the first 1,024 bytes of a file that's no other image" {
  pdf_file = pdf_samples.pdf(2)
  expect image_of(concat([" ".repeat(1019), pdf_file])) == :several_pages(2)
  expect image_of(concat([" ".repeat(1020), pdf_file])) == :not_an_image
  for image in whole_images() + [samples.big_tiff(), concat(["GIF89a pixels"])] {
    expect image_of(image + pdf_file) == image_of(image)
  }
}

// Inspects the file, and expects that to take about as many reads and bytes as reading it through.
pub fn image_in_one_pass(file: [u8]) -> Image {
  var reads = 0, bytes = 0
  image = inspect(file.size, (at, count) => {
    reads += 1
    bytes += count
    copy try file.slice(at, at + count)
  })

  expect reads <= 8 + file.size / 2000
  expect bytes <= 3 * file.size
  image
}

pub fn repeated(piece: [u8], times: Size) -> List<u8> {
  List.filled(times, copy piece).flat_map(one => one)
}

test "a JPEG or a PNG is read in one pass, however small its parts are" (
  parts: List<(Shortfall, Shortfall)>,
) {
  var segments = List<u8>(), chunks = List<u8>()
  for (size, fill) in parts {
    data = "x".repeat(size)
    segments.extend(concat([List.filled(fill, u8(0xff)), [0xff, 0xe1, 0, u8(size + 2)], data]))
    chunks.extend(concat([u32(size).be_bytes(), "IDAT", data, "sum."]))
  }

  times = 1000 / max(parts.size, 1)
  expect image_in_one_pass(concat([
    samples.jpeg[..2],
    repeated(segments, times),
    samples.jpeg[2..],
  ])) == :sound
  expect image_in_one_pass(concat([samples.png[..33], repeated(chunks, times), samples.png[33..]]))
    == :sound
}
