import ./declarations { Declarations }
import ./findings { Section }
import ./images { Image }
import ./samples

data Matched { traces: List<Text>, findings: List<Text> }

fn image(path: Str, inode: Int, found: Image = :sound) -> Entry {
  Entry { path, content: :image(found, FileId { device: 1, inode }) }
}

fn index(path: Str, rows: Str) -> Entry {
  Entry { path, content: :page_index(samples.page_index_of(rows)) }
}

fn matched(files: [Entry]) -> Matched {
  entries = ["V1", "V2"].map(path => Entry { path, content: :folder }) + files
  var findings = Findings.new([])
  (lengths, volumes) = (Lengths.new([]), Volumes.new(entries, Declarations {}))
  rows = lengths.measure(listings.read_listings(entries, edit findings), entries, volumes)
  traces = trace_pages(entries, rows, lengths, volumes, Set.of(["A"]), edit findings)
  Matched {
    traces: traces.map(
      seen => "{seen.pages.range.first} V{seen.sighting.volume} {seen.sighting.condition.name}"
    ),
    findings: Section.all.flat_map(section => findings.lines(section)),
  }
}

test "each row gets the condition of what its path leads to" {
  expect matched([
    index(
      "V1/a.opt",
      "A1,,0001.tif\nA2,,A2.tif\nA3,,A3.tif\nA4,,/etc/A4.tif\nA5,,L/A5.tif\nA6,,a.opt\nA7,,",
    ),
    image("V1/0001.tif", 1),
    image("V1/A2.tif", 2, :cut_short),
    Entry { path: "V1/L", content: :link },
  ])
    == Matched {
      traces: [
        "1 V1 sound", "2 V1 cut_short", "3 V1 absent", "4 V1 outside", "5 V1 behind_link",
        "6 V1 not_an_image", "7 V1 absent",
      ],
      findings: ["A4: V1/a.opt points to /etc/, outside the delivery (not opened)"],
    }
}

test "an image that no row lists is a stray, unless it's a native file" {
  expect matched([
    image("V1/A1.tif", 1),
    image("V1/A2.tif", 2),
    image("V1/logo.png", 3),
    image("V1/NATIVES/A3.jpg", 4),
  ])
    == Matched {
      traces: ["1 V1 unindexed", "2 V1 unindexed"],
      findings: ["A1 - A2 (2 pages): an unindexed image in V1", "V1/logo.png: an unindexed image"],
    }
}

test "one file can't be two pages, even under two names" {
  found = matched([
    index("V1/a.opt", "A1,,A1.tif\nA2,,A2.tif"),
    image("V1/A1.tif", 1),
    image("V1/A2.tif", 1),
  ])
  expect found.traces == ["1 V1 shares_file", "2 V1 shares_file"]
}

test "a row can't take a file that's named for another page" {
  file = image("V1/A2.tif", 1)
  expect matched([index("V1/a.opt", "A1,,A2.tif\nA2,,A2.tif"), file]).traces
    == ["1 V1 misnamed", "2 V1 sound"]
  expect matched([index("V1/a.opt", "A1,,A2.tif"), file]).traces
    == ["1 V1 misnamed", "2 V1 unindexed"]
}

test "a later index that points back at the old file delivers nothing new" {
  expect matched([
    index("V2/a.opt", "A1,,V1/A1.tif"),
    index("V1/a.opt", "A1,,A1.tif"),
    image("V1/A1.tif", 1),
  ])
    == Matched {
      traces: ["1 V1 sound"],
      findings: ["A1: listed more than once, with the same file"],
    }
}

test "an unindexed image leaves a trace even if it can't be read, but an index doesn't" {
  unreadable = ["V1/A1.TIF", "V1/A2.opt"].map(path => Entry { path, content: :unreadable(:denied) })
  expect matched(unreadable)
    == Matched { traces: ["1 V1 unindexed"], findings: ["A1: an unindexed image in V1"] }
}

test "a link in place of an image isn't a file that we hold" {
  link = Entry { path: "V1/A1.tif", content: :link }
  expect matched([index("V1/a.opt", "A1,,A1.tif"), link]).traces == ["1 V1 behind_link"]
  expect matched([link]).traces.is_empty()
}

test "a loose image at the top is a stray that's earlier than any volume" {
  expect matched([image("A1.tif", 1)]) == Matched {
    traces: ["1 V0 unindexed"],
    findings: ["A1: an unindexed image in the top folder"],
  }
}
