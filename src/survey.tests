import file_details
import system { FakeDisk }
import ./samples { tiff }

with Fs, Disk, FileInfo, FileControl = FakeDisk.new()

fn surveyed() -> Map<Text, Content> {
  Map.of(take_stock("box"), entry => (entry.path, entry.content))
}

test "images are inspected and indexes are read" {
  Fs.files["box/V1/IMAGES/A1.TIF"] = tiff()
  Fs.files["box/V1/IMAGES/A2.jpg"] = []
  Fs.files["box/V1/V1.OPT"] = concat(["pages"])
  Fs.files["box/V1/V1.dat"] = concat(["documents"])

  found = surveyed()
  expect found.keys()
    == ["V1", "V1/IMAGES", "V1/IMAGES/A1.TIF", "V1/IMAGES/A2.jpg", "V1/V1.OPT", "V1/V1.dat"]
  expect found.get("V1/IMAGES/A1.TIF") is some(:image(:sound, _))
  expect found.get("V1/IMAGES/A2.jpg") is some(:image(:empty, _))
  expect found.get("V1/V1.OPT") == Content.page_index(samples.page_index_of("pages"))
  expect found.get("V1/V1.dat") == Content.document_index(samples.document_index_of("documents"))
}

test "other files are left alone" {
  path = each("V1/NATIVES/A1.dat", "V1/._A1.tif", "V1/._A1.gif", "V1/letter.docx", "V1/tif")
  Fs.files["box/{path}"] = tiff()
  expect surveyed().get(path) is some(:other_file)
}

test "no link is followed" {
  Fs.files["secret/A1.tif"] = tiff()
  io.make_folders("box/V1")
  file_details.make_symlink("../secret", "box/V2")
  file_details.make_symlink("../../secret/A1.tif", "box/V1/A1.tif")
  expect surveyed().values() == [:folder, :link, :link]
}

test "what can't be read is recorded, and the survey goes on" {
  for path in ["V1/A1.tif", "V2/A2.tif", "V3/A3.tif"] { Fs.files["box/{path}"] = tiff() }
  file_details.chmod("box/V1", 0)
  file_details.chmod("box/V2/A2.tif", 0)

  entries = take_stock("box")
  denied = entries.filter(entry => entry.content is :unreadable(:denied))
  expect denied.map(entry => entry.path) == ["V1", "V2/A2.tif"]
  expect entries.map(entry => entry.path) == ["V1", "V2", "V2/A2.tif", "V3", "V3/A3.tif"]
}

test "a delivery that isn't there is a failure" {
  expect take_stock("box") fails io.Error { reason: :missing, .. }
}

test "each extension of a page image is inspected" {
  path = "V1/A1.{each("tif", "tiff", "jpg", "JPEG", "png", "pdf")}"
  Fs.files["box/{path}"] = tiff()
  expect surveyed().get(path) is some(:image(:sound, _))
}

test "only a folder with a companion's whole name hides an index" {
  (folder, is_hidden) =
    each(("Native", true), ("NATIVES", true), ("text/001", true), ("TEXTILES", false))
  Fs.files["box/V1/{folder}/A1.opt"] = []
  expect (surveyed().get("V1/{folder}/A1.opt") is some(:other_file)) == is_hidden
}

const megabyte = 1 << 20

// Returns how many bytes each read so far has given.
fn read_sizes() -> List<Int> {
  Fs.read.calls.map(call => if call.result is :ok(bytes) { bytes.size } else { 0 })
    + Disk.read_at.calls.map(call => if call.result is :ok(count) { count } else { 0 })
}

test "only the first megabyte is read of an index that's all zeros" {
  Fs.files["box/V1/disk.{each("dat", "opt")}"] = List.filled(3 * megabyte, u8(0))
  _ = surveyed()
  expect read_sizes().sum() == megabyte
}

test "no index is read all at once, however it begins and whatever follows" {
  (name, start) = each(
    ("a.opt", ""),
    ("a.opt", "A1,V1,A1.tif\n"),
    ("a.dat", ""),
    ("a.dat", "BEGBATES,ENDBATES\n"),
    ("a.dat", "BEGBATES,ENDBATES\n\""),
    ("a.dat", "þBEGBATESþ\u{14}þENDBATESþ\nþ"),
  )
  filler = each("\u{0}".repeat(1024), "x".repeat(1023) + "\n")
  Fs.files["box/V1/{name}"] = concat([start, filler.repeat(1100)])
  _ = surveyed()
  expect read_sizes().max() == megabyte
}

test "an index that's cut while it's being read is unreadable" {
  path = each("V1/a.opt", "V1/a.dat")
  Fs.files["box/{path}"] = concat(["rows"])
  Disk.read_at.answer_next(:ok(0))
  expect surveyed().get(path) == Content.unreadable(:changed)
}
