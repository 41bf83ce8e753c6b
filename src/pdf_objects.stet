// Finds a PDF's objects by its cross-references, reading only the parts that it needs.
part of pdf

type Location = free | at(Size) | packed(stream: Size, index: Size)

type Pdf {
  size: Size,
  allowance: Allowance,
  locations: Map<Size, Location> = Map(),
  object_streams: Map<Size, ObjectStream> = Map(),  // those that have been unpacked
}

// Most objects fit in the first window.
const first_window = 512

// What's taken from the allowance to keep an object's location.
const location_cost = 64

// A piece's size isn't known until it's parsed, so this tries larger windows until `attempt` works.
fn Pdf.in_windows<T, E>(edit self, available: Int, attempt: fn(Size) -> T? fails E) -> T? {
  var size = first_window
  loop {
    count = try Size.of(min(size, min(available, largest_piece)))
    if not @allowance.spend(count) { return none }
    if attempt(count) is some(found) { return found }
    if count < size { return none }
    size *= 4
  }
}

// The file's bytes from an offset on, which may stop anywhere.
data Window { start: Size, bytes: [u8] }

fn Pdf.parse_at<T: Owned, E>(
  edit self,
  start: Size,
  read: fn(Int, Int) -> List<u8>? fails E,
  parse: fn(Window) -> T?,
) -> T? {
  @in_windows(@size - start, count => parse(Window { start, bytes: try read(start, count) }))
}

// Returns the offset of the latest cross-references, which is given at the end of the file.
fn Pdf.read_ending<E>(edit self, read: fn(Int, Int) -> List<u8>? fails E) -> Size? {
  size = @size
  ending = try @in_windows(size, count => {
    window = try read(size - count, count)
    copy try window.cut_last_bytes("startxref").1
  })

  (offset, some(after)) = ending.cut_bytes("%%EOF") else return none
  if begins_revision(after) { return none }
  var scanner = Scanner { rest: offset }
  scanner.number()
}

// Padding may follow the end marker. But if a revision does, it was cut before its own marker.
fn begins_revision(bytes: [u8]) -> Bool {
  var scanner = Scanner { rest: bytes }
  bytes.contains("endobj")
    or (scanner.token() is some(word)
      and (word.all(byte => byte.is_digit()) or "xref".bytes.starts_with(word)))
}

// Learns where each object is, going back from the latest revision. Returns the catalog's
// reference.
fn Pdf.read_revisions<E>(edit self, read: fn(Int, Int) -> List<u8>? fails E) -> Value? {
  var start = try @read_ending(read), visited = Set<Size>(), root: Value? = none
  while not visited.has(start) {
    visited.add(start)
    trailer = try @read_section(start, read)
    if trailer.get("Encrypt") is not none { return none }
    if root is none { root = trailer.get("Root") }
    previous = trailer.get("Prev") else return root
    start = try previous.number()
  }

  none
}

// Reads one revision's cross-references, and returns its trailer.
fn Pdf.read_section<E>(edit self, start: Size, read: fn(Int, Int) -> List<u8>? fails E) -> Value? {
  table = match try @parse_at(start, read, parse_section) {
    :table(table) => table
    :stream(object) => return @read_stream_section(object, read)
  }

  if not @allowance.spend(table.rows.size * location_cost) { return none }
  for (number, location) in table.rows {
    if location != :free { @locate(number, location) }
  }

  // A table for older viewers may call objects free that its own stream has a place for.
  if table.trailer.get("XRefStm") is some(offset) {
    _ = try @read_stream_section(try @object_at(try offset.number(), read), read)
  }

  for (number, _) in table.rows { @locate(number, :free) }
  table.trailer
}

type Section = table(Table) | stream(Object)

fn parse_section(window: Window) -> Section? {
  if parse_object(window) is some(object) { return :stream(object) }
  :table(try parse_table(window.bytes))
}

// Later revisions are read first, so what's known already stands.
fn Pdf.locate(edit self, number: Size, location: Location) {
  if not @locations.has(number) { @locations[number] = location }
}

data Table { rows: List<(Size, Location)>, trailer: Value }

fn parse_table(bytes: [u8]) -> Table? {
  var scanner = Scanner { rest: bytes }, rows = List<(Size, Location)>()
  if not scanner.eat("xref") { return none }
  while not scanner.eat("trailer") {
    (first, count) = (try scanner.number(), try scanner.number())
    for number in first..first + count {
      (offset, _) = (try scanner.number(), try scanner.number())
      location: Location = match try scanner.token() {
        ['n'] => :at(offset)
        ['f'] => :free
        else => return none
      }

      rows.push((try Size.of(number), location))
      if rows.size > bytes.size / shortest_row { return none }
    }
  }

  Table { rows, trailer: try scanner.value() }
}

// A row should have 20 bytes, but some writers leave out a space.
const shortest_row = 19

// If the object is a stream, `data_start` is the offset of its bytes in the file.
data Object { id: ObjectId, value: Value, data_start: Int? = none }

fn parse_object(window: Window) -> Object? {
  var scanner = Scanner { rest: window.bytes }
  object = Object { id: try scanner.object_id("obj"), value: try scanner.value() }
  if scanner.eat("endobj") { return object }
  if not scanner.eat("stream") { return none }

  data = try (scanner.rest.strip_prefix("\r\n") else scanner.rest.strip_prefix("\n"))
  Object { ..object, data_start: window.start + window.bytes.size - data.size }
}

fn Pdf.object_at<E>(edit self, start: Size, read: fn(Int, Int) -> List<u8>? fails E) -> Object? {
  @parse_at(start, read, parse_object)
}

// Returns none for an object that's in a stream.
fn Pdf.loose_object<E>(
  edit self,
  id: ObjectId,
  read: fn(Int, Int) -> List<u8>? fails E,
) -> Object? {
  :at(start) = try @locations.get(id.number) else return none
  object = try @object_at(start, read)
  if object.id == id { object } else { none }
}

fn Pdf.object<E>(edit self, id: ObjectId, read: fn(Int, Int) -> List<u8>? fails E) -> Value? {
  if @locations.get(id.number) is some(:packed(stream, index)) {
    return @packed_object(id, stream, index, read)
  }

  @loose_object(id, read)?.value
}

fn Pdf.resolve<E>(edit self, value: Value, read: fn(Int, Int) -> List<u8>? fails E) -> Value? {
  if value.reference() is some(id) { @object(id, read) } else { value }
}

fn Pdf.field<E>(
  edit self,
  dictionary: Value,
  key: Str,
  read: fn(Int, Int) -> List<u8>? fails E,
) -> Value? {
  @resolve(try dictionary.get(key), read)
}
