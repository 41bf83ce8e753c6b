import ./pdf_syntax { Scanner }

fn unpacked(bytes: [u8], keys: Str) -> List<u8>? {
  text = "<<{keys}>>"
  var scanner = Scanner { rest: text.bytes }, allowance = Allowance.new(bytes.size)
  unpack(bytes, scanner.value() else panic("it's a dictionary"), edit allowance)
}

fn deflated(bytes: [u8]) -> List<u8> { gzip.compress(bytes, :zlib) }

test "a stream is unpacked by each of its filters" (bytes: List<u8>) {
  expect unpacked(bytes, "") == bytes
  expect unpacked(deflated(bytes), "/Filter/FlateDecode") == bytes
  expect unpacked(concat([deflated(bytes), "\n"]), "/Filter[/FlateDecode]/DecodeParms[null]")
    == bytes
  expect unpacked("{codec.hex(deflated(bytes))}\n>", "/Filter[/ASCIIHexDecode/FlateDecode]")
    == bytes
}

test "each of PNG's predictors is undone" {
  rows: List<u8> = [
    0, 10, 20, 30,
    1, 5, 255, 2,
    2, 1, 1, 255,
    3, 1, 2, 3,
    4, 250, 10, 1,
  ]
  expect unpacked(deflated(rows), "/Filter/FlateDecode/DecodeParms<</Predictor 12/Columns 3>>")
    == [10, 20, 30, 5, 4, 6, 6, 5, 5, 4, 6, 8, 254, 8, 9]
}

test "a stream that's damaged, or packed in an unknown way, isn't unpacked" {
  packed = deflated([0, 1, 2, 9, 1, 2])
  for size in 0..packed.size {
    expect unpacked(packed[..size], "/Filter/FlateDecode") is none
  }

  expect unpacked(packed, "/Filter/LZWDecode") is none
  option = each("2", "12/Columns 0", "12/Columns 2", "12/Columns 4", "12/Columns 5/Colors 3")
  expect unpacked(packed, "/Filter/FlateDecode/DecodeParms<</Predictor {option}>>") is none
}

test "a stream that unpacks to more than its file allows isn't unpacked" {
  bomb = deflated(deflated(List.filled(4 << 20, u8(0))))
  expect unpacked(bomb, "/Filter[/FlateDecode/FlateDecode]") is none
}
