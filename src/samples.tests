// Files for the tests to deliver.
import codec
import ./document_index { DocumentIndex }
import ./page_index { PageIndex }

pub fn broken_pdf() -> List<u8> { concat(["%PDF-1.7\n%%EOF"]) }

pub fn big_tiff() -> List<u8> { concat(["II+", [0, 8, 0, 0, 0, 16, 0, 0, 0, 0, 0, 0, 0]]) }

// Its first segment holds the end marker of a thumbnail.
pub const jpeg: List<u8> = [
  0xff, 0xd8, 0xff, 0xe1, 0, 4, 0xff, 0xd9, 0xff, 0xda, 0, 2, 7, 7, 0xff, 0xd9,
]

// One white pixel.
pub const png: List<u8> = codec.from_base64(
  "iVBORw0KGgoAAAANSUhEUgAAAAEAAAABCAAAAAA6fptVAAAACklEQVR4nGP4DwABAQEAsTj2FAAAAABJRU5ErkJggg=="
) else panic("it's base64")

// A TIFF with two strips, whose pixels come last.
pub fn tiff(is_big_endian: Bool = false, next_directory: u32 = 0) -> List<u8> {
  header = [(2, 42), (4, 8), (2, 2)]
  strip_offsets = [(2, 273), (2, 4), (4, 2), (4, 38)]
  strip_sizes = [(2, 279), (2, 3), (4, 2), (2, 3), (2, 3)]
  rest = [(4, Int(next_directory)), (4, 46), (4, 49)]

  var file = concat([if is_big_endian { "MM" } else { "II" }])
  for (size, value) in header[..] + strip_offsets + strip_sizes + rest {
    little_endian = u32(value).le_bytes()
    file.extend(
      if is_big_endian { little_endian[..size].reversed() } else { copy little_endian[..size] }
    )
  }

  concat([file, "pixels"])
}

// What one of a TIFF's directories describes.
pub table Frame | tag: u16 | kind: u32 {
  page          | 254      | 2
  old_page      | 255      | 3
  thumbnail     | 254      | 1
  old_thumbnail | 255      | 2
  mask          | 254      | 4
}

pub const frame_size = 44

// Each image has a directory of three entries, and then two bytes of pixels.
pub fn tiff_of(frames: [Frame], last_points_to: u32 = 0) -> List<u8> {
  var file = concat(["II*", [0, 8, 0, 0, 0]])
  for at, frame in frames {
    end = u32(file.size + frame_size)
    file.put_le16(3)
    for (tag, value) in [(frame.tag, frame.kind), (273, end - 2), (279, 2)] {
      file.put_le16(u16(tag))
      file.extend([4, 0, 1, 0, 0, 0])
      file.put_le32(value)
    }

    file.put_le32(if at + 1 < frames.size { end } else { last_points_to })
    file.extend("zz")
  }

  file
}

// The first image's pixels were never written.
pub fn with_first_damaged(take file: List<u8>) -> List<u8> {
  file[30] = 0  // their offset, in a file from `tiff_of`
  file
}

pub fn long_tiff(pages: Size) -> List<u8> { tiff_of(List.filled(pages, Frame.page)) }

// One red pixel. The file ends with its bit depths.
pub fn color_tiff() -> List<u8> {
  codec.from_base64(
    "SUkqAAwAAAD/AAAACAAAAQMAAQAAAAEAAAABAQMAAQAAAAEAAAACAQMAAwAAAHIAAAADAQMAAQAAAAEA"
      + "AAAGAQMAAQAAAAIAAAARAQQAAQAAAAgAAAAVAQMAAQAAAAMAAAAXAQQAAQAAAAMAAAAAAAAACAAIAAgA"
  ) else panic("it's base64")
}

pub fn page_index_of(file: [u8]) -> PageIndex {
  page_index.read_from(file.size, (at, count) => copy file[at..at + count])
}

pub fn document_index_of(file: [u8]) -> DocumentIndex {
  document_index.read_from(file.size, (at, count) => copy file[at..at + count])
}
