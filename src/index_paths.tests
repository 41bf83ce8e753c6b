const on_disk: List<Entry> = [
  Entry { path: "V1/IMAGES/A1.tif", content: :other_file },
  Entry { path: "V1/IMAGES/a2.tif", content: :other_file },
  Entry { path: "V1/IMAGES/A2.tif", content: :other_file },
  Entry { path: "V1/LINK", content: :link },
  Entry { path: "V1/IMAGES", content: :folder },
  Entry { path: "V1", content: :folder },
]

fn target_of(written: Str) -> Target { Locator.new(on_disk).locate("V1/DATA/V1.opt", written) }

test "the usual ways to write a path all find the file" {
  written = each(
    `IMAGES\A1.tif`,
    `.\IMAGES\A1.tif`,
    `V1\IMAGES\A1.tif`,
    `\V1\IMAGES\A1.tif`,
    `..\IMAGES\A1.tif`,
    "images/a1.TIF",
  )
  expect target_of(written) == :found(0)
}

test "case is ignored only if that leaves one file" {
  expect target_of("IMAGES/A2.tif") == :found(2)
  expect target_of("IMAGES/A2.TIF") == :absent
}

test "a path that leaves the delivery is outside" {
  written = each(
    "/etc/passwd",
    "/V1/IMAGES/A1.tif",
    `D:\V1\IMAGES\A1.tif`,
    `\\server\V1\IMAGES\A1.tif`,
    "file:///etc/passwd",
    `..\..\secret.tif`,
    `IMAGES\..\..\..\..\box\V1\IMAGES\A1.tif`,
  )
  expect target_of(written) == :outside
}

test "a path stops at a link" { expect target_of(`LINK\deep\A1.tif`) == :blocked(3) }

table Step | text: Str | depth: Int {
  down     | "é"       | 1
  stay     | "."       | 0
  up       | ".."      | -1
}

test "a path is outside exactly if it ever climbs above the top" (steps: List<Step>) {
  climbs_out = any n in 0..=steps.size { 1 + steps[..n].sum(step => step.depth) < 0 }
  expect (resolve("V1", steps.map(step => step.text).join("\\")) is none) == climbs_out
}

test "a lost file isn't outside, just because its path climbs to its volume" {
  expect target_of(`..\..\V1\IMAGES\A9.tif`) == :absent
}

type Depth = Int where 0 <= it <= 4

test "a path that finds a volume's file is absent once that's gone" (
  index_depth: Depth,
  climbs: Depth,
  is_volume_named: Bool,
) {
  index = "V1/{"DATA/".repeat(index_depth)}V1.opt"
  written = "{"../".repeat(climbs)}{if is_volume_named { "v1/" } else { "" }}IMAGES/A1.tif"
  if Locator.new(on_disk).locate(index, written) is :found(_) {
    expect Locator.new(on_disk[1..]).locate(index, written) == :absent
  }
}
