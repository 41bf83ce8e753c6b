// Reads the streams that hold a PDF's cross-references and its compressed objects.
part of pdf

// Room for the word that ends a stream, and the space before it.
const stream_end_size = 32

fn Pdf.stream_data<E>(
  edit self,
  stream: Object,
  read: fn(Int, Int) -> List<u8>? fails E,
) -> List<u8>? {
  start = try stream.data_start
  length = try @stream_number(stream, "Length", read)
  if length > largest_piece or not @allowance.spend(length) { return none }

  var data = try read(start, min(length + stream_end_size, @size - start))
  var after = Scanner { rest: try data.slice(length, data.size) }
  if not after.eat("endstream") { return none }
  data.truncate(length)
  pdf_filters.unpack(data, stream.value, edit @allowance)
}

// What it takes to read a stream is never inside one, so no stream can lead back to itself.
fn Pdf.stream_number<E>(
  edit self,
  stream: Object,
  key: Str,
  read: fn(Int, Int) -> List<u8>? fails E,
) -> Size? {
  value = try stream.value.get(key)
  if value.reference() is some(id) {
    @loose_object(id, read)?.value.number()
  } else {
    value.number()
  }
}

// Learns the locations in a cross-reference stream, and returns its trailer.
fn Pdf.read_stream_section<E>(
  edit self,
  stream: Object,
  read: fn(Int, Int) -> List<u8>? fails E,
) -> Value? {
  trailer = stream.value
  if trailer.get("Type")?.is_name("XRef") != true { return none }

  [kind_width, place_width, index_width] = try numbers_in(try trailer.get("W"), 3) else return none
  row_width = kind_width + place_width + index_width
  runs = if trailer.get("Index") is some(index) {
    try numbers_in(index, @allowance.left / location_cost)
  } else {
    [0, try trailer.get("Size")?.number()]
  }

  data = try @stream_data(stream, read)
  var at = 0
  for run in runs.chunks(2) {
    [first, count] = run else return none
    for number in first..first + count {
      row = try data.slice(at, at + row_width)
      at += row_width
      kind = if kind_width == 0 { 1 } else { try big_endian(row[..kind_width]) }
      place = try big_endian(row[kind_width..kind_width + place_width])
      location: Location = match kind {
        1 => :at(place)
        2 => :packed(place, try big_endian(row[kind_width + place_width..]))
        else => :free
      }

      if not @allowance.spend(location_cost + row_width) { return none }
      @locate(try Size.of(number), location)
    }
  }

  trailer
}

fn numbers_in(array: Value, at_most: Size) -> List<Size>? {
  var numbers = List<Size>()
  for item in try array.items(at_most) { numbers.push(try item.number()) }
  numbers
}

fn big_endian(bytes: [u8]) -> Size? {
  var number: Size = 0
  for byte in bytes {
    number = try Size.of(try number.checked_mul(256)?.checked_add(byte))
  }

  number
}

// Each member has an object's number, and where its text begins in `data`.
data ObjectStream { data: List<u8>, members: List<(Size, Int)> }

// What's taken from the allowance to keep a member.
const member_cost = 16

fn Pdf.read_object_stream<E>(
  edit self,
  number: Size,
  read: fn(Int, Int) -> List<u8>? fails E,
) -> ObjectStream? {
  stream = try @loose_object(ObjectId { number, generation: 0 }, read)
  (count, first) =
    (try @stream_number(stream, "N", read), try @stream_number(stream, "First", read))
  data = try @stream_data(stream, read)

  var header = Scanner { rest: try data.slice(0, first) }, members = List<(Size, Int)>()
  for _ in 0..count {
    if not @allowance.spend(member_cost) { return none }
    members.push((try header.number(), first + try header.number()))
  }

  ObjectStream { data, members }
}

fn Pdf.packed_object<E>(
  edit self,
  id: ObjectId,
  stream: Size,
  index: Size,
  read: fn(Int, Int) -> List<u8>? fails E,
) -> Value? {
  if not @object_streams.has(stream) {
    @object_streams[stream] = try @read_object_stream(stream, read)
  }

  unpacked = @object_streams.get(stream) else panic("it was just added")
  (number, start) = try unpacked.members.get(index)
  if id != ObjectId { number, generation: 0 } { return none }

  text = try unpacked.data.slice(start, unpacked.members.get(index + 1)?.1 else unpacked.data.size)
  if not @allowance.spend(text.size) { return none }
  var scanner = Scanner { rest: text }
  scanner.value()
}
