// A JPEG or a PNG is read a block at a time, since its parts may be as small as a few bytes.

pub const block_size = 4096

// Returns none unless the file has at least `needed` bytes from `start` on.
pub fn block_at<E>(
  start: Int,
  needed: Size,
  size: Size,
  read: fn(Int, Int) -> List<u8>? fails E,
) -> List<u8>? {
  if size - start < needed { none } else { read(start, min(block_size, size - start)) }
}
