// Reads the tokens and values of a PDF. A value is kept as its text, and only the parts that are
// asked for are parsed, so no nesting is too deep.

const spaces = ascii_set_where(byte => byte is 0 | '\t' | '\n' | 12 | '\r' | ' ')
const delimiters = ascii_set("()<>[]/%")
const line_ends = ascii_set("\r\n")

// Each method returns none if what it reads is malformed, or if the bytes end first.
pub data Scanner { rest: [u8] }

fn Scanner.skip_space_and_comments(edit self) {
  loop {
    @rest = @rest[@rest.skip(0, spaces)..]
    if not @rest.starts_with("%") { return }
    @rest = @rest[@rest.find_in_or_end(line_ends)..]
  }
}

// Returns a word, a name, a string or a bracket.
pub fn Scanner.token(edit self) -> [u8]? {
  @skip_space_and_comments()
  size = match @rest {
    [] | [')', ..] => return none
    ['[' | ']', ..] => 1
    ['<', '<', ..] | ['>', '>', ..] => 2
    ['>', ..] => return none
    ['<', ..] => 1 + try @rest.find('>')
    ['(', ..] => try string_size(@rest)
    else => 1 + (@rest[1..].find_where(ends_word) else @rest.size - 1)
  }

  token = @rest[..size]
  @rest = @rest[size..]
  token
}

fn ends_word(byte: u8) -> Bool { spaces.has(byte) or delimiters.has(byte) }

// A string may have escapes, and balanced parentheses.
fn string_size(text: [u8]) -> Size? {
  var depth = 0, at = 0
  while at < text.size {
    if text[at] == '(' { depth += 1 }
    if text[at] == ')' { depth -= 1 }
    if depth == 0 { return at + 1 }
    at += if text[at] == '\\' { 2 } else { 1 }
  }

  none
}

fn as_number(token: [u8]) -> Size? { Size.of(try token.parse_digits(10)) }

pub fn Scanner.number(edit self) -> Size? { as_number(try @token()) }

// Moves on only if the word comes next.
pub fn Scanner.eat(edit self, word: Str) -> Bool {
  var ahead = copy self
  if ahead.token() != word.bytes { return false }
  @rest = ahead.rest
  true
}

pub data ObjectId { number: Size, generation: Size }

// Reads a reference such as `3 0 R`, or the start of an object, `3 0 obj`.
pub fn Scanner.object_id(edit self, keyword: Str) -> ObjectId? {
  id = ObjectId { number: try @number(), generation: try @number() }
  if @eat(keyword) { id } else { none }
}

pub type Value { text: List<u8> }

pub fn Scanner.value(edit self) -> Value? { Value { text: try @value_text() } }

fn Scanner.value_text(edit self) -> [u8]? {
  @skip_space_and_comments()
  start = @rest
  var ahead = copy self
  if start.first()?.is_digit() == true and ahead.object_id("R") is not none {
    @rest = ahead.rest
  } else {
    var depth = 0
    loop {
      match try @token() {
        ['['] | ['<', '<'] => depth += 1
        [']'] | ['>', '>'] => depth -= 1
        else => {}
      }

      if depth < 0 { return none }
      if depth == 0 { break }
    }
  }

  start[..start.size - @rest.size]
}

pub fn Value.number(self) -> Size? { as_number(@text) }

pub fn Value.reference(self) -> ObjectId? {
  var scanner = Scanner { rest: @text }
  scanner.object_id("R")
}

pub fn Value.is_array(self) -> Bool { @text.starts_with("[") }

pub fn Value.is_name(self, name: Str) -> Bool { spells(@text, name) }

// Any byte of a name may be written as # and two hex digits.
fn spells(token: [u8], name: Str) -> Bool {
  var rest = token.strip_prefix("/") else return false
  for byte in name.bytes {
    is_escaped = rest.starts_with("#") and rest.slice(1, 3)?.parse_digits(16) == Int(byte)
    if not is_escaped and rest.first() != byte { return false }
    rest = rest[if is_escaped { 3 } else { 1 }..]
  }

  rest.is_empty()
}

// Returns none if the key is absent or null, or if this isn't a proper dictionary.
pub fn Value.get(self, key: Str) -> Value? {
  var scanner = Scanner { rest: @text }, found: Value? = none
  if not scanner.eat("<<") { return none }
  while not scanner.eat(">>") {
    name = try scanner.token()
    text = try scanner.value_text()
    if not name.starts_with("/") { return none }
    if spells(name, key) {
      found = if text == "null".bytes { none } else { Value { text } }
    }
  }

  found
}

// Returns none unless this is an array, with no more than that many items.
pub fn Value.items(self, at_most: Size) -> List<Value>? {
  var scanner = Scanner { rest: @text }, items = List<Value>()
  if not scanner.eat("[") { return none }
  while not scanner.eat("]") {
    if items.size == at_most { return none }
    items.push(try scanner.value())
  }

  items
}
