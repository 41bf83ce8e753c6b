fn declare(rows: Str) -> Declarations {
  declarations.parse("declared,first,last,volume\nspan,1,9,\n{rows}")
}

fn volumes_of(folders: Str, declared: Declarations) -> Volumes {
  Volumes.new(folders.words().map(path => Entry { path, content: :folder }), declared)
}

test "volumes are in the order of their names, counting numbers as numbers" {
  volumes = volumes_of("VOL10 vol2 VOL002_FIX VOL1 VOL1/IMAGES", declare(""))
  expect volumes.names == ["", "VOL1", "vol2", "VOL002_FIX", "VOL10"]
  expect volumes.name(volumes.holding("VOL10/IMAGES/A1.tif")) == "VOL10"
  expect volumes.name(volumes.holding("A1.tif")) == "the top folder"
}

test "a declared order comes before that of the names" {
  volumes = volumes_of("EXTRA FIX MAIN", declare("volume,,,main\nvolume,,,FIX"))
  expect volumes.names == ["", "MAIN", "FIX", "EXTRA"]
  expect volumes.named("main") == 1
}

test "absent and undeclared volumes are reported" {
  declared = declare("volume,,,V1\nvolume,,,V2\nreplaced,1,1,V3")
  var findings = Findings.new([])
  volumes_of("V1 V4", declared).check(declared, edit findings)
  expect findings.lines(:delivery) == [
    "V2: declared as a volume, but there's no such folder",
    "V3: declared as a volume, but there's no such folder",
    "V4: not among the declared volumes",
  ]
}
