import ./formats { Length, Shortfall, condition_of, image_in_one_pass, repeated }
import ./samples { jpeg }

type JpegPart = thumbnail | fill_bytes(Length) | stray_bytes(Length)

test "a JPEG is sound exactly if it has a scan with pixels, and isn't cut" (
  parts: List<JpegPart>,
  scan: Length?,
  lost: Shortfall?,
) {
  var file: List<u8> = [0xff, 0xd8, 0xff, 0xe0, 0, 2]
  for part in parts {
    match part {
      :thumbnail => file.extend(concat([[0xff, 0xe1, 0, u8(jpeg.size + 2)], jpeg]))
      :fill_bytes(length) => file.extend(length.of(0xff))
      :stray_bytes(length) => file.extend(length.of(0))
    }
  }

  pixels = scan.map(length => length.of(7))
  if pixels is some(bytes) { file.extend(concat([[0xff, 0xda, 0, 3, 1], bytes])) }
  file.extend([0xff, 0xd9])

  kept = max(file.size - (lost else 0), 0)
  is_whole = pixels?.is_empty() == false and kept == file.size
  expect condition_of(file[..kept]).holding == if is_whole { :image } else { :useless_file }
}

test "a JPEG of empty comments is read in one pass" {
  comments = repeated([0xff, 0xfe, 0, 2], 10_000)
  expect image_in_one_pass(concat([jpeg[..2], comments])) == :cut_short
  expect image_in_one_pass(concat([jpeg[..2], comments, jpeg[2..]])) == :sound
}
