// The lines of an index that are at fault, and the limits that keep a bad index out of memory.

pub data BadLine { line: Int, reason: Text }

// Nothing from this line on can be read.
pub data Broken { line: Int, reason: Text }

// This bounds what's kept of one row, and all that's said of one index's bad lines.
pub const most_text = 16 << 20
pub const too_long = "the row is longer than 16 MB"

pub type BadLines { pub readonly all: List<BadLine> = [], text_size: Int = 0 }

pub fn BadLines.new(take all: List<BadLine> = []) -> BadLines { BadLines { all } }

// The rest of the index is still used, unless this line is one too many.
pub fn BadLines.add(edit self, line: Int, reason: Str) {
  @text_size += reason.size
  if @text_size > most_text { fail Broken { line, reason: "too many lines are at fault" } }
  @all.push(BadLine { line, reason })
}

pub fn BadLines.end_with(edit self, broken: Broken) {
  @all.push(BadLine { line: broken.line, reason: "{broken.reason}, so the rest wasn't read" })
}
