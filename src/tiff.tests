import ./formats { condition_of, image_of }
import ./samples { Frame, frame_size, long_tiff, tiff, tiff_of, with_first_damaged }

test "a TIFF's pages are its images, without thumbnails and masks" (
  first: Frame,
  rest: List<Frame>,
) {
  frames = [first] + rest
  found = image_of(tiff_of(frames))
  match frames.count(frame => frame is :page | :old_page) {
    0 => expect found == :uncountable
    1 => expect found == :sound
    pages => expect found == :several_pages(pages)
  }
}

test "a TIFF of very many pages is counted" {
  expect image_of(long_tiff(100_000)) == :several_pages(100_000)
}

test "a TIFF isn't sound if any strip has no place or no size" {
  var file = tiff()
  file[each(30, 32, 38, 42)] = 0
  expect condition_of(file) != :sound
}

test "an old scanner's TIFF without the sizes of its strips is left for a person to look at" {
  var file = tiff()
  file[22] += 1  // the tag of the second entry
  expect condition_of(file).holding == :doubtful_file
}

test "only a thumbnail can do without a list of its strips" {
  (at, expected): (Int, Image) =
    each((0, :unchecked_pages), (1, :several_pages(2)), (2, :uncountable))
  var file = tiff_of([:page, :thumbnail, :page])
  file[8 + at * frame_size + 14] += 1  // the tag of its strips' offsets
  expect image_of(file) == expected
}

test "a TIFF that's cut after it has pointed to a second page can't be counted" {
  file = tiff_of([:page, :page, each(:page, :thumbnail)])
  first_pixels = 8 + frame_size - 2
  for size in 8..file.size {
    expect image_of(file[..size]) == if size < first_pixels { :cut_short } else { :uncountable }
  }
}

test "a TIFF that leads back to any of its images can't be counted" {
  expect image_of(tiff_of([:page, :thumbnail, :page], u32(8 + each(0..3) * frame_size)))
    == :uncountable
}

test "a TIFF with a damaged first page can't be counted if it has another, and else is useless" (
  rest: List<Frame>,
  has_loop: Bool,
) {
  file = with_first_damaged(tiff_of([Frame.page] + rest, if has_loop { 8 } else { 0 }))
  has_another = rest.any(frame => frame is :page | :old_page)
  expect image_of(file) == if has_another { :uncountable } else { :cut_short }
}

test "a TIFF's first page is damaged if it has no pixels" {
  (second, expected): (Frame, Image) = each((:page, :uncountable), (:thumbnail, :not_an_image))
  var file = tiff_of([:page, second])
  file[26] = 0  // the count of its strips
  expect image_of(file) == expected
}

// The types of a tag's values, from the TIFF specification and its supplements.
table ValueType   | code: u16 | size: Size {
  byte            | 1         | 1
  ascii           | 2         | 1
  short           | 3         | 2
  long            | 4         | 4
  rational        | 5         | 8
  signed_byte     | 6         | 1
  undefined       | 7         | 1
  signed_short    | 8         | 2
  signed_long     | 9         | 4
  signed_rational | 10        | 8
  float           | 11        | 4
  double          | 12        | 8
  directory       | 13        | 4
  long_8          | 16        | 8
  signed_long_8   | 17        | 8
  directory_8     | 18        | 8
}

type ValueCount = u32 where it <= 6

// Gives one image of a file from `tiff_of` another tag. As libtiff would, this writes its directory
// anew at the end of the file, and then any values that don't fit there.
fn with_tag(take file: List<u8>, image: Int, kind: ValueType, count: ValueCount) -> List<u8> {
  (start, moved) = (8 + image * frame_size, u32(file.size))
  link = if image == 0 { 4 } else { start - 6 }
  for at, byte in moved.le_bytes() { file[link + at] = byte }

  entry =
    concat([u16(347).le_bytes(), kind.code.le_bytes(), count.le_bytes(), (moved + 54).le_bytes()])
  directory = concat([[4, 0], file[start + 2..start + 38], entry, file[start + 38..start + 42]])
  size = kind.size * Int(count)
  concat([file, directory, "v".repeat(if size > 4 { size } else { 0 })])
}

test "a TIFF that has lost any byte of any image's values makes no page present" (
  before: List<Frame>,
  frame: Frame,
  after: List<Frame>,
  count: ValueCount,
) {
  frames = before + [frame] + after
  plain = tiff_of(frames)
  pages = frames.count(one => one is :page | :old_page)
  for kind in ValueType.all {
    file = with_tag(plain, before.size, kind, count)
    expect image_of(file) == image_of(plain)
    for size in with_tag(plain, before.size, kind, 0).size..file.size {
      expect image_of(file[..size]) == if pages == 1 { :cut_short } else { :uncountable }
    }
  }
}
