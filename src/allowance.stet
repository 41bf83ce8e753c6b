// Bounds the time and the memory that counting one file's pages may take. A file can point at the
// same bytes again and again, or unpack to far more than its size.

// These are all in bytes that are read, unpacked or kept.
const for_any_file = 1 << 20
const for_each_byte = 256
const at_most = 256 << 20

// No more than this is read or unpacked at once.
pub const largest_piece = 64 << 20

pub type Allowance { pub readonly left: Size }

pub fn Allowance.new(file_size: Size) -> Allowance {
  Allowance { left: min(for_any_file + for_each_byte * min(file_size, at_most), at_most) }
}

// Returns false if there isn't that much left, and then there's none.
pub fn Allowance.spend(edit self, bytes: Size) -> Bool {
  is_enough = bytes <= @left
  @left = if is_enough { @left - bytes } else { 0 }
  is_enough
}
