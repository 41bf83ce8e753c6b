// The lines of an index that are at fault, and the limits that keep a bad index out of memory.

pub data BadLine { line: Int, reason: Text }

// Nothing from this line on can be read.
pub data Broken { line: Int, reason: Text }

pub fn Broken.as_bad_line(self) -> BadLine {
  BadLine { line: @line, reason: "{@reason}, so the rest wasn't read" }
}

// This bounds what's kept of one row, and all that's said of one index's bad lines.
pub const most_text = 16 << 20
pub const too_long = "the row is longer than 16 MB"

// Fails if an index has too many bad lines to go on to its next piece.
pub fn check_room(bad_lines: [BadLine], line: Int) {
  if bad_lines.sum(bad => bad.reason.size) > most_text {
    fail Broken { line, reason: "too many lines are at fault" }
  }
}
