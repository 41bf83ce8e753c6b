// Tells a file's format by how it begins. That format's module then tells a whole file from a
// damaged one by its structure, and counts its pages, without decoding any pixels.
import ./images { Image, with_pages }
import ./jpeg
import ./pdf
import ./png
import ./tiff

// All of a TIFF's header, and enough to tell any format but PDF. Nothing shorter is an image.
const header_size = 8

// `read(at, count)` returns exactly those bytes of the file, or none if it ends first.
pub fn inspect<E>(size: Size, read: fn(Int, Int) -> List<u8>? fails E) -> Image {
  if size == 0 { return :empty }
  header = read(0, header_size) else return :not_an_image
  match header[..] {
    ['I', 'I', 42, 0, ..] => tiff.inspect(:little, header, size, read)
    ['M', 'M', 0, 42, ..] => tiff.inspect(:big, header, size, read)
    [0xff, 0xd8, 0xff, ..] => jpeg.inspect(size, read) else :cut_short
    [0x89, 'P', 'N', 'G', ..] => png.inspect(size, read) else :cut_short
    ['I', 'I', 43, 0, ..] | ['M', 'M', 0, 43, ..] => :unchecked_pages  // BigTIFF
    ['G', 'I', 'F', '8', ..] | ['B', 'M', ..] | [0, 0, 0, 12, 'j', 'P', ..] => :unchecked
    else => inspect_pdf(size, read) else :not_an_image
  }
}

// Mail and download scripts may put a few bytes before a PDF's header.
const pdf_header_within = 1024

// A PDF is judged as if the file began at its header. Returns none if it has none.
fn inspect_pdf<E>(size: Size, read: fn(Int, Int) -> List<u8>? fails E) -> Image? {
  start = try find_pdf_header(try read(0, min(pdf_header_within, size)))
  if size - start < header_size { return none }

  pages = pdf.count_pages(size - start, (at, count) => read(start + at, count))
  pages.map(with_pages) else :uncountable
}

// Any text may mention %PDF, so a header has to have its hyphen to be found further in. If there's
// no such header, %PDF alone will do at the very start, as in "%PDF 1.4".
fn find_pdf_header(opening: [u8]) -> Size? {
  if opening.find_bytes("%PDF-") is some(at) { return at }
  if opening.starts_with("%PDF") { 0 } else { none }
}
