// Files for the tests to deliver.

pub fn pdf() -> List<u8> { concat(["%PDF-1.7\n%%EOF"]) }

// A TIFF with two strips, whose pixels come last.
pub fn tiff(is_big_endian: Bool = false, next_directory: u32 = 0) -> List<u8> {
  header = [(2, 42), (4, 8), (2, 2)]
  strip_offsets = [(2, 273), (2, 4), (4, 2), (4, 38)]
  strip_sizes = [(2, 279), (2, 3), (4, 2), (2, 3), (2, 3)]
  rest = [(4, Int(next_directory)), (4, 46), (4, 49)]

  var file = concat([if is_big_endian { "MM" } else { "II" }])
  for (size, value) in header[..] + strip_offsets + strip_sizes + rest {
    little_endian = u32(value).le_bytes()
    file.extend(
      if is_big_endian { little_endian[..size].reversed() } else { copy little_endian[..size] }
    )
  }

  concat([file, "pixels"])
}
