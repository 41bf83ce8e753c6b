import ./formats { Length, condition_of }
import ./samples { png }

test "a PNG is sound exactly if one of its chunks has pixels" (chunks: List<(Bool, Length)>) {
  var file = copy png[..33]
  for (is_pixels, length) in chunks {
    file.put_be32(u32(length.of(7).size))
    file.extend(concat([if is_pixels { "IDAT" } else { "tEXt" }, length.of(7), "sum."]))
  }

  file.extend(png.last_items(12))
  has_pixels = chunks.any(((is_pixels, length)) => is_pixels and not length.of(7).is_empty())
  expect condition_of(file).holding == if has_pixels { :image } else { :useless_file }
}
