// The lines of an index that are at fault, and the limits that keep a bad index out of memory.

pub data BadLine { line: Int, reason: Text }

// Either index's reader fails with this to stop before the end of its file.
pub data Broken { line: Int, reason: Text, extent: Extent = :rest_of_file }

// How much of the file is given up.
pub type Extent =
  | rest_of_file  // The earlier lines were read as usual.
  | whole_file    // It's likely no index at all, so its other bad lines aren't worth listing.
  | only_line     // As far as it was read, the file is one line, so we know of no rest to mention.

// `bad_lines` are those that were found before the reader stopped.
pub fn Broken.add_to(self, edit bad_lines: List<BadLine>) {
  if @extent == :whole_file { bad_lines.clear() }
  ending = if @extent == :only_line { "" } else { ", so the rest wasn't read" }
  bad_lines.push(BadLine { line: @line, reason: "{@reason}{ending}" })
}

// A row is skipped if there's more than this to keep of it.
pub const max_row_size = 16 << 20
pub const too_long = "the row is longer than 16 MB"

// An index is read no further once the reasons for its bad lines add up to more than this.
const max_reasons_size = 16 << 20

// Fails if an index has too many bad lines to go on to its next piece.
pub fn check_room(bad_lines: [BadLine], line: Int) {
  if bad_lines.sum(bad => bad.reason.size) > max_reasons_size {
    fail Broken { line, reason: "too many lines are at fault" }
  }
}
