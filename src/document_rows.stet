// Splits a document index into rows of cells. Concordance's format separates cells with the
// control character DC4, and quotes them with þ. Some senders use plain CSV instead.
//
// A cell may hold a document's whole text, or all the zeros of a failed copy. So unlike csv's
// readers, this never keeps a whole row: it takes the text in pieces, and keeps the wanted cells.
import csv
import ./bad_lines { Broken, max_row_size }

const dc4: u8 = 0x14
const thorn = "þ"

// `stops` are the characters that an unquoted cell can't have.
data Format { is_csv: Bool, stops: AsciiSet }

fn Format.new(start: Str, is_whole: Bool) -> Format {
  if start.starts_with(thorn) or start.cut('\n').0.has(dc4) {
    return Format { is_csv: false, stops: ascii_set("\u{14}\r\n") }
  }

  // A piece that ends inside a quote would mislead the guess.
  separator = csv.guess_separator(if is_whole { start } else { start.trim_start().cut('\n').0 })
  Format { is_csv: true, stops: ascii_set([separator, '"', '\r', '\n']) }
}

fn quote_of(is_csv: Bool) -> Str {
  if is_csv { "\"" } else { thorn }
}

// `line` is where it starts. The kept cells are joined in `text`, and `ends` says where each ends.
pub type Row {
  pub readonly line: Int = 1,
  pub readonly width: Size = 0,
  is_blank: Bool = true,
  text: Text = "",
  ends: List<Size> = [],
}

// A cell that isn't wanted is empty.
pub fn Row.cell(self, at: Size) -> Str {
  @text[(if at == 0 { 0 } else { @ends[at - 1] })..@ends[at]]
}

// Its wanted cells couldn't all be kept.
pub fn Row.is_too_long(self) -> Bool { @text.size > max_row_size }

type Place = text_start | row_start | cell_start | unquoted | quoted | after_quote | after_cr

pub type Reader {
  pub readonly row: Row = Row {},
  format: Format,
  wanted: List<Bool>? = none,  // none for every column
  place: Place = :text_start,
  line: Int = 1,
  quote_line: Int = 1,  // where the latest quoted cell began
}

// `start` is the first piece of the text, which may be all of it.
pub fn Reader.new(start: Str, is_whole: Bool) -> Reader {
  Reader { format: Format.new(start, is_whole) }
}

// The later rows have cells for just this many columns.
pub fn Reader.keep_only(edit self, take wanted: List<Bool>) { @wanted = wanted }

// Reads on from `at` to the end of the next row that isn't blank. Returns false if the piece ends
// first, and then the next piece carries on from there.
pub fn Reader.next(edit self, piece: Str, edit at: Int, is_last: Bool) -> Bool {
  while at < piece.size {
    at += @step(piece[at..])
    if @place == :row_start and not @row.is_blank { return true }
  }

  if not is_last or @place == :row_start { return false }
  if @place == :after_cr { fail @broken(:bare_cr) }
  if @place == :quoted {
    line = if @format.is_csv { @quote_line } else { @row.line }
    fail Broken { line, reason: "a quote isn't closed" }
  }

  @end_cell(:row_start)
  not @row.is_blank
}

// Returns the line where the first row that `next` hasn't given starts.
pub fn Reader.next_row_line(self) -> Int {
  if @place == :row_start { @line } else { @row.line }
}

// Returns how many bytes it has used.
fn Reader.step(edit self, rest: Str) -> Size {
  quote = quote_of(@format.is_csv)
  match @place {
    :text_start => {
      // A file that's been converted may have had two byte-order marks.
      @place = :row_start
      if @format.is_csv { rest.size - rest.trim_prefix("\u{feff}").size } else { 0 }
    }
    :row_start => {
      skipped = @skip_empty_lines(rest)
      (@row.line, @row.width, @row.is_blank) = (@line, 0, true)
      @row.text.clear()
      @row.ends.clear()
      @place = :cell_start
      skipped
    }
    :cell_start if rest.starts_with(quote) => {
      (@place, @quote_line) = (:quoted, @line)
      quote.size
    }
    :quoted => {
      (inside, after) = rest.cut_text(quote)
      @keep(inside)
      @line += inside.count("\n")
      if after is not none { @place = :after_quote }
      rest.size - (after?.size else 0)
    }
    :after_quote if @format.is_csv and rest.starts_with(quote) => {
      @keep(quote)
      @place = :quoted
      quote.size
    }
    :after_quote if not @format.stops.has(rest[0]) => {
      if @format.is_csv { fail @broken(:text_after_quote) }

      // þ is a letter too, so only one at the end of a cell closes it.
      @keep(quote)
      @place = :quoted
      0
    }
    :after_cr if rest[0] != '\n' => fail @broken(:bare_cr)
    :cell_start | :unquoted | :after_quote | :after_cr => @step_unquoted(rest)
  }
}

// This is much quicker than reading each as a blank row.
fn Reader.skip_empty_lines(edit self, rest: Str) -> Size {
  var skipped = 0
  loop {
    match rest.bytes[skipped..] {
      ['\n', ..] => skipped += 1
      ['\r', '\n', ..] => skipped += 2
      else => return skipped
    }

    @line += 1
  }
}

fn Reader.step_unquoted(edit self, rest: Str) -> Size {
  end = rest.bytes.find_in_or_end(@format.stops)
  @keep(rest[..end])
  @place = :unquoted
  stop = rest.get(end) else return end
  match stop {
    '"' => fail @broken(:bare_quote)
    '\r' if @format.is_csv => @place = :after_cr
    '\r' | '\n' => @end_cell(:row_start)
    else => @end_cell(:cell_start)
  }

  if stop == '\n' { @line += 1 }
  end + 1
}

fn Reader.keep(edit self, text: Str) {
  if text.is_empty() { return }
  @row.is_blank = @row.is_blank and text.is_blank()
  if @wanted is some(wanted) and wanted.get(@row.width) != true { return }
  if not @row.is_too_long() { @row.text.add(text) }
}

fn Reader.end_cell(edit self, next: Place) {
  if not (@wanted is some(wanted) and @row.width >= wanted.size) { @row.ends.push(@row.text.size) }
  @row.width += 1
  @place = next
}

fn Reader.broken(self, kind: csv.ErrorKind) -> Broken {
  Broken { line: @line, reason: "{kind.message()}" }
}
