fn declare(rows: Str) -> Declarations {
  declarations.parse("declared,first,last,volume\nspan,1,9,\n{rows}")
}

fn volumes_of(folders: Str, declared: Declarations) -> Volumes {
  Volumes.new(folders.words().map(path => Entry { path, content: :folder }), declared)
}

test "volumes are in the order of their names, counting numbers as numbers" {
  volumes = volumes_of("VOL10 vol2 VOL002_FIX VOL1 VOL1/IMAGES", declare(""))
  expect volumes.names == ["", "VOL1", "vol2", "VOL002_FIX", "VOL10"]
  expect volumes.name(volumes.holding("VOL10/IMAGES/A1.tif")) == "VOL10"
  expect volumes.name(volumes.holding("A1.tif")) == "the top folder"
}

test "a declared order comes before that of the names" {
  volumes = volumes_of("EXTRA FIX MAIN", declare("volume,,,main\nvolume,,,FIX"))
  expect volumes.names == ["", "MAIN", "FIX", "EXTRA"]
  expect volumes.named("main") == 1
}

test "absent and undeclared volumes are reported" {
  declared = declare("volume,,,V1\nvolume,,,V2\nreplaced,1,1,V3")
  var findings = Findings.new([])
  volumes_of("V1 V4", declared).check(declared, edit findings)
  expect findings.lines(:delivery) == [
    "V2: declared as a volume, but there's no such folder",
    "V3: declared as a volume, but there's no such folder",
    "V4: not among the declared volumes",
  ]
}

test "a slip sheet's volume is checked as a replacement's is" {
  declared = declare("volume,,,V1\nslipsheet,1,1,v2\nslipsheet,2,2,V3")
  var findings = Findings.new([])
  volumes_of("V1 V2", declared).check(declared, edit findings)
  expect findings.lines(:delivery) == ["V3: declared as a volume, but there's no such folder"]
}

test "a name that begins with a number comes before one that begins with a letter" {
  expect volumes_of("SUPPLEMENT 010 002 000", declare("")).names
    == ["", "000", "002", "010", "SUPPLEMENT"]
}

test "a volume that hasn't arrived keeps its place, however its name is spelled" {
  volumes = volumes_of("V2", declare("volume,,,V1\nvolume,,,V2\nreplaced,1,1,v1"))
  expect volumes.names == ["", "V1", "V2"]
  expect volumes.named("v1") == 1
}

// In the order in which they should sort.
table Word | text: Str {
  blank    | ""
  fix      | "FIX"
  vol      | "VOL"
}

type Serial = Int where 0 <= it <= 12
type Width = Int where 1 <= it <= 3
type Case = upper | lower

// A volume, and how its name is written in each place that has it.
data Plan {
  word: Word,
  serial: Serial,
  has_suffix: Bool,
  width: Width,
  on_disk: Case?,
  listed: Case?,
  replacing: List<Case>,
}

fn Plan.rank(self) -> (Int, Int, Bool) { (Int(@word), @serial, @has_suffix) }

fn Plan.name(self, case: Case) -> Text {
  name = "{@word.text}{@serial.zero_pad(@width)}{if @has_suffix { "_B" } else { "" }}"
  if case == :lower { name.lower_ascii() } else { name }
}

test "any volumes are in the listed order, and then by name" (drawn: List<Plan>) {
  mentioned = drawn.filter(
    plan => plan.on_disk is not none or plan.listed is not none or not plan.replacing.is_empty()
  )
  plans = Map.of(mentioned, plan => (plan.rank(), plan)).values()
  var folders = "", rows = ""
  for plan in plans {
    if plan.on_disk is some(case) { folders.add("{plan.name(case)} ") }
    if plan.listed is some(case) { rows.add("volume,,,{plan.name(case)}\n") }
    for case in plan.replacing { rows.add("replaced,1,1,{plan.name(case)}\n") }
  }

  volumes = volumes_of(folders, declare(rows))
  in_order = plans.filter(plan => plan.listed is not none)
    + plans.filter(plan => plan.listed is none).sorted_by(plan => plan.rank())
  expect volumes.names[1..].map(name => name.upper_ascii())
    == in_order.map(plan => plan.name(:upper))
  expect volumes.holding("A1.tif") == 0
  for at, plan in in_order {
    if plan.on_disk is some(case) { expect volumes.holding("{plan.name(case)}/A1.tif") == at + 1 }
    for case in plan.replacing { expect volumes.named(plan.name(case)) == at + 1 }
  }
}
