fn value_of(text: Str) -> Value? {
  var scanner = Scanner { rest: text.bytes }
  scanner.value()
}

fn count_in(text: Str) -> Size? { value_of(text)?.get("Count")?.number() }

test "a dictionary's key is found, however it's written" {
  text = each(
    "<</Count 3>>",
    "% a comment\r<< /Type /Pages\r\n/Count % another >>\n 003 >> endobj",
    "<</Parent 1 0 R/C#6fun#74 3/Counts 4/Coun 5>>",
    "<</Count 2/Count 3>>",
  )
  expect count_in(text) == 3
}

test "nothing inside another value is taken for a key" {
  decoy = each(
    "(/Count 9 >>)",
    `(\) (nested) /Count 9 \\)`,
    "(100%)",
    "<2f>",
    "<</Count 9/A<</B<3e>>>>>",
    "[/Count 9 [(])]]",
    "/Count",
  )
  expect count_in(each("<</Count 3/Other{decoy}>>", "<</Other{decoy}/Count 3>>")) == 3
  expect count_in("<</Other{decoy}>>") is none
}

test "a null is no value, and a count is a whole number" {
  expect value_of("<</Count null>>")?.get("Count") is none
  expect count_in("<</Count {each("-3", "3.5", "(3)", "3 0 R", "9".repeat(30))}>>") is none
}

test "a malformed dictionary has no keys" {
  expect count_in(each("<</Count 3/Odd>>", "<</Count 3 4 5>>", "<</Count 3)>>", "[/Count 3]"))
    is none
}

test "a value that's cut anywhere isn't read" {
  text = "<</Kids[3 0 R(a)<61>]/A<</B 1>>>>"
  expect value_of(text) is not none
  expect value_of(text[..each(0..text.size)]) is none
}

test "an array's references are told from its numbers" {
  array = value_of("[1 2 3 R 4]") else panic("it's an array")
  items = array.items(3) else panic("it has three")
  expect items.map(item => item.number()) == [1, none, 4]
  expect items[1].reference() == ObjectId { number: 2, generation: 3 }
  expect array.items(2) is none
}

test "no nesting is too deep" {
  expect count_in("<</A{"[".repeat(100_000)}{"]".repeat(100_000)}/Count 3>>") == 3
}

test "any bytes can be scanned" (bytes: List<u8>) {
  text = concat([each("", "<<", "["), bytes, each("", ">>", "]")])
  var scanner = Scanner { rest: text }
  value = scanner.value() else return
  _ = (value.get("A"), value.items(9), value.reference(), value.is_name("A"))
}
