// Each folder directly in the delivery is a volume. This puts them in order, earliest first.
import ./declarations { Declarations, VolumeRange }
import ./findings { Findings }
import ./inventory { Entry }
import ./verdicts { Volume }

pub type Volumes {
  folders: List<Text>,    // those that are on disk
  spellings: List<Text>,  // the folders, and then the declared volumes that have none
  names: List<Text>,
  places: Map<Text, Volume>,
}
  // No two volumes have the same place.
  claim every name, place in @places { @names.get(place) == name }

// Loose files at the top come first, as a volume with no name, so they never replace anything.
// Then come the declared volumes, and then the others by name.
pub fn Volumes.new(entries: [Entry], declared: Declarations) -> Volumes {
  claim result.places.get("") == 0
  claim if are_distinct_names(declared.volumes) {
    every at, name in declared.volumes { result.is_named(at + 1, name) }
  }

  folders: List<Text> =
    entries.filter_map(entry => if is_volume(entry) { entry.path } else { none })
  var spellings = copy folders
  for name in mentioned_in(declared) {
    if not spellings.any(known => known.equals_no_case_ascii(name)) { spellings.push(name) }
  }

  var in_order: List<Text> = [""]
  in_order += declared.volumes.map(name => spelled_as_in(spellings, name))
  prove if are_distinct_names(declared.volumes) {
    has_no_repeat(in_order, declared.volumes.size + 1)
  }

  in_order += spellings.sorted_by(name => natural_key(name))
  prove if are_distinct_names(declared.volumes) {
    has_no_repeat(in_order, declared.volumes.size + 1)
  }

  prove has_no_repeat(in_order, 1) and in_order[0] == ""

  places = places_of(in_order)
  Volumes { folders, spellings, names: places.keys(), places }
}

// A name that's repeated keeps its first place.
fn places_of(names: [Text]) -> Map<Text, Volume> {
  claim every at, entry in result.entry_list() { entry.value == at }
  claim every count in 0..=names.size {
    if has_no_repeat(names, count) {
      every at in 0..count { result.get(names[at]) == at }
    }
  }

  var places = Map<Text, Volume>()
  for done, name in names {
    invariant every placed, _ in places { names[..done].has(placed) }

    if not places.has(name) { places[name] = places.size }
  }

  places
}

spec fn has_no_repeat(names: [Text], count: Int) -> Bool {
  count <= names.size and every later in 0..count {
    every earlier in 0..later { names[earlier] != names[later] }
  }
}

// The declarations refuse any other list of volumes.
spec fn are_distinct_names(names: [Text]) -> Bool {
  every at, name in names {
    not name.is_empty() and every earlier in 0..at { not names[earlier].equals_no_case_ascii(name) }
  }
}

fn is_volume(entry: Entry) -> Bool {
  entry.content is :folder | :unreadable(_) and not entry.path.has('/')
}

fn mentioned_in(declared: Declarations) -> List<Text> {
  declared.volumes + (declared.replaced + declared.slip_sheets).map(row => row.volume)
}

fn spelled_as_in(spellings: [Text], name: Text) -> Text {
  claim result.equals_no_case_ascii(name)

  if spellings.has(name) { return name }
  spellings.first_where(known => known.equals_no_case_ascii(name)) else name
}

// Sorts VOL2 before VOL10, by comparing a run of digits by its length first. Digits come before
// letters.
fn natural_key(name: Str) -> List<(Bool, Int, List<u8>)> {
  name.bytes.chunks_by(byte => byte.is_digit()).map(run => {
    if not run[0].is_digit() { return (true, 0, run.upper_ascii()) }
    digits = run[run.skip(0, "0")..]
    (false, digits.size, copy digits)
  })
}

pub spec fn Volumes.holds(self, volume: Volume, path: Str) -> Bool {
  @places.get(inventory.top_folder(path)) == volume
}

// The path has to be one of the surveyed files.
pub fn Volumes.holding(self, path: Str) -> Volume {
  claim @holds(result, path)

  @places.get(inventory.top_folder(path)) else panic("each folder at the top is a volume")
}

pub spec fn Volumes.is_named(self, volume: Volume, name: Text) -> Bool {
  @places.get(spelled_as_in(@spellings, name)) == volume
}

// One of the rows names both this volume and the page.
pub spec fn Volumes.has_row(
  self,
  rows: [VolumeRange],
  volume: Volume,
  prefix: Text,
  number: Int,
) -> Bool {
  any row in rows {
    @is_named(volume, row.volume) and row.pages.has_page(prefix, number)
  }
}

// The name has to be from the declarations.
pub fn Volumes.named(self, name: Text) -> Volume {
  claim @is_named(result, name)

  @places.get(spelled_as_in(@spellings, name)) else panic("each declared volume has a place")
}

pub fn Volumes.name(self, volume: Volume) -> Str {
  if volume == 0 { "the top folder" } else { @names[volume] }
}

pub fn Volumes.check(self, declared: Declarations, edit findings: Findings) {
  expected = Set.of(mentioned_in(declared).map(name => spelled_as_in(@spellings, name)))
  for name in expected {
    if not @folders.has(name) {
      findings.note(:delivery, "{name}: declared as a volume, but there's no such folder")
    }
  }

  if declared.volumes.is_empty() { return }
  for folder in @folders {
    if not expected.has(folder) {
      findings.note(:delivery, "{folder}: not among the declared volumes")
    }
  }
}
