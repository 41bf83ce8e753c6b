// A withheld page's native file or text may be privileged, so the firm has to know of it before
// anyone reads it.
import ./findings { Findings }
import ./inventory { Entry }
import ./numbers
import ./stamps { Stamp, StampRange, have_page }

pub spec fn is_withheld(entry: Entry, withheld: [StampRange]) -> Bool {
  any stamp in pages_named_by(entry) { have_page(withheld, stamp.series.prefix, stamp.number) }
}

pub fn report_withheld(entries: [Entry], withheld: [StampRange], edit findings: Findings) {
  claim every entry in entries {
    if is_withheld(entry, withheld) { not findings.is_empty() }
  }

  pages = numbers.sets_by_key(withheld.map(row => (copy row.series.prefix, row.range)))
  for done, entry in entries {
    invariant every earlier in entries[..done] {
      if is_withheld(earlier, withheld) { not findings.is_empty() }
    }

    spec was_empty = findings.is_empty()
    named = pages_named_by(entry)
    for tried, page in named {
      invariant was_empty or not findings.is_empty()
      invariant every stamp in named[..tried] {
        if have_page(withheld, stamp.series.prefix, stamp.number) { not findings.is_empty() }
      }

      if pages.get(page.series.prefix)?.has(page.number) != true { continue }
      text = "declared withheld, but a file is named for it in {inventory.parent(entry.path)}"
      findings.add_page(:delivery, page, text)
    }
  }
}

const separators = ascii_set(". -_")

// A stamp may have separators of its own, so the name is tried up to each one, and whole.
fn pages_named_by(entry: Entry) -> List<Stamp> {
  is_file = entry.content is :other_file or entry.is_image()
  if not is_file or not inventory.is_companion(entry.path) { return [] }

  name = inventory.file_name(entry.path)
  var pages = List<Stamp>()
  for end in 1..=name.size {
    if end < name.size and not separators.has(name[end]) { continue }
    if stamps.parse(name[..end]) is some(stamp) { pages.push(stamp) }
  }

  pages
}
