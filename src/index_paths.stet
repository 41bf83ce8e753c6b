// Works out which surveyed file a path in an index means. That's only a lookup in memory.
import ./inventory { Entry }

// Returns the path from the top of the delivery to `written`, which is relative to the
// folder `base`. Returns none if it leaves the delivery, even to come back in.
fn resolve(base: Str, written: Str) -> Text? {
  if is_absolute(written) { return none }

  var path = copy base
  for name in written.split_in(separators) {
    match name {
      "" | "." => {}
      ".." => {
        if path.is_empty() { return none }
        path.truncate(inventory.parent(path).size)
      }
      else => {
        if not path.is_empty() { path.push('/') }
        path.add(name)
      }
    }
  }

  path
}

const separators = ascii_set("/\\")

// Catches /etc, \\server, C:\ and URLs. One leading backslash isn't absolute, since indexes use it
// for the top of the disc.
fn is_absolute(written: Str) -> Bool {
  first_name = written[..written.find_in(separators) else written.size]
  written.starts_with("/") or written.starts_with(`\\`) or first_name.has(':')
}

// Returns the folder of a path as an index wrote it, with its last separator.
pub fn written_folder(written: Str) -> Str {
  end = written.bytes.find_last_where(byte => separators.has(byte)) else return written
  written[..=end]
}

pub type Target =
  | found(entry: Size)
  | blocked(by_entry: Size)  // A link or an unreadable folder is on the way.
  | absent
  | outside

pub type Locator {
  entries: [Entry],
  by_path: Map<Text, Size>,
  by_lower_case: Map<Text, Size?>,  // none if several paths differ only in case
}

pub fn Locator.new(entries: [Entry]) -> Locator {
  var by_path = Map<Text, Size>(), by_lower_case = Map<Text, Size?>()
  for at, entry in entries {
    by_path[entry.path] = at
    lower = entry.path.lower_ascii()
    by_lower_case[lower] = if by_lower_case.has(lower) { none } else { at }
  }

  Locator { entries, by_path, by_lower_case }
}

// Senders differ on where a path starts, so this tries the index's folder and each one above it.
pub fn Locator.locate(self, index_path: Str, written: Str) -> Target {
  var base = inventory.parent(index_path)
  var is_inside = resolve(inventory.top_folder(index_path), written) is not none
  loop {
    if resolve(base, written) is some(path) {
      if @look_up(path) is some(target) { return target }
      if @find(inventory.top_folder(path)) is not none { is_inside = true }
    }

    if base.is_empty() { break }
    base = inventory.parent(base)
  }

  if is_inside { :absent } else { :outside }
}

fn Locator.look_up(self, path: Str) -> Target? {
  if @find(path) is some(at) and @entries[at].content is not :folder { return :found(at) }

  // This goes down from the top, so that it stops where the path leaves what's on disk.
  var obstacle: Target? = none
  for end, byte in path.bytes {
    if byte != '/' { continue }
    if not @by_lower_case.has(path[..end].lower_ascii()) { break }
    if @find(path[..end]) is some(at) {
      obstacle = if @entries[at].content is :link | :unreadable(_) { :blocked(at) } else { none }
    }
  }

  obstacle
}

// Indexes are made on Windows, where case doesn't matter.
fn Locator.find(self, path: Str) -> Size? {
  if @by_path.get(path) is some(at) { return at }
  try @by_lower_case.get(path.lower_ascii())
}
