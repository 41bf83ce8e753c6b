// The serial number that's stamped on a page, known as a Bates number, such as ACME000123.
import ./numbers { Number, Range }

// Stamps with the same prefix are one series. `width` only says how many digits to print, so
// ACME007 and ACME0007 are the same page.
pub data Series { prefix: Text, width: Size }

pub data Stamp { series: Series, number: Number }
pub data StampRange { series: Series, range: Range }

pub type StampError = not_a_stamp(Text) | two_series | backward

pub fn StampError.message(self) -> Text {
  match self {
    :not_a_stamp(text) => "\"{text}\" isn't a stamped number"
    :two_series => "the ends of the range have different prefixes"
    :backward => "the range ends before it begins"
  }
}

// The digits at the end are the number, and all that's before them is the prefix.
pub fn parse(text: Str) -> Stamp? {
  stamp = text.trim()
  var digits_start = stamp.size
  while digits_start > 0 and stamp[digits_start - 1].is_digit() { digits_start -= 1 }

  digits = stamp[digits_start..]
  number = try Number.of(try digits.parse_digits(10))
  Stamp {
    series: Series { prefix: stamp[..digits_start].upper_ascii(), width: digits.size },
    number,
  }
}

pub fn parse_or_fail(text: Str) -> Stamp {
  parse(text) else fail StampError.not_a_stamp(text.trim())
}

pub fn parse_range(first_text: Str, last_text: Str) -> StampRange {
  (first, last) = (parse_or_fail(first_text), parse_or_fail(last_text))
  if first.series.prefix != last.series.prefix { fail StampError.two_series }
  if first.number > last.number { fail StampError.backward }
  StampRange { series: first.series, range: Range { first: first.number, last: last.number } }
}

pub fn Stamp.is_same_page(self, other: Stamp) -> Bool {
  @series.prefix == other.series.prefix and @number == other.number
}

pub spec fn Stamp.is_page(self, prefix: Text, number: Int) -> Bool {
  @series.prefix == prefix and @number == number
}

pub spec fn StampRange.has_page(self, prefix: Text, number: Int) -> Bool {
  @series.prefix == prefix and @range.first <= number <= @range.last
}

pub spec fn StampRange.begins_at(self, stamp: Stamp) -> Bool {
  stamp.is_page(@series.prefix, @range.first)
}

pub spec fn StampRange.is_same(self, other: StampRange) -> Bool {
  @series.prefix == other.series.prefix and @range == other.range
}

pub spec fn have_page(ranges: [StampRange], prefix: Text, number: Int) -> Bool {
  any pages in ranges { pages.has_page(prefix, number) }
}

pub fn Series.stamp_text(self, number: Number) -> Text { "{@prefix}{number.zero_pad(@width)}" }

// Both ends are written in full, so that a range can't be misread.
pub fn Series.range_text(self, range: Range) -> Text {
  if range.first == range.last { return @stamp_text(range.first) }
  "{@stamp_text(range.first)} - {@stamp_text(range.last)}"
}

pub fn Series.ranges_text(self, ranges: [Range]) -> Text {
  ranges.map(range => @range_text(range)).join(", ")
}
