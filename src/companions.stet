// A withheld page's native file or text may be privileged, so the firm has to know of it before
// anyone reads it.
import ./findings { Findings }
import ./inventory { Entry }
import ./numbers { NumberSet, Range }
import ./stamps { Stamp, StampRange }

pub fn report_withheld(entries: [Entry], withheld: [StampRange], edit findings: Findings) {
  pages = by_prefix(withheld)
  for entry in entries {
    for stamp in pages_named_by(entry) {
      if pages.get(stamp.series.prefix)?.has(stamp.number) != true { continue }
      text = "declared withheld, but a file is named for it in {inventory.parent(entry.path)}"
      findings.add_page(:delivery, stamp, text)
    }
  }
}

// The whole name is tried too, since a file may have no extension, and a stamp may have a dot.
pub fn pages_named_by(entry: Entry) -> List<Stamp> {
  is_file = entry.content is :other_file or entry.is_image()
  if not is_file or not inventory.is_companion(entry.path) { return [] }

  name = inventory.file_name(entry.path)
  [name.cut_last('.').0, name].filter_map(text => stamps.parse(text))
}

fn by_prefix(declared: [StampRange]) -> Map<Text, NumberSet> {
  var grouped = Map<Text, List<Range>>()
  for pages in declared {
    grouped.get_or_insert(pages.series.prefix, []).push(pages.range)
  }

  Map.of_pairs(grouped.map((prefix, ranges) => (copy prefix, NumberSet.of(ranges))))
}
