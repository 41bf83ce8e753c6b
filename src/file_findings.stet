// Words the findings that are about a file, or a line in one.
import ./bad_lines { BadLine }
import ./findings { Findings, Section }
import ./inventory { Entry }

pub fn report_unopened(entries: [Entry], edit findings: Findings) {
  for entry in entries {
    match entry.content {
      :link => report_file(entry, :delivery, "a symbolic link (not followed)", edit findings)
      :special => report_file(entry, :delivery, "a special file (not opened)", edit findings)
      :unreadable(reason) => report_file(entry, :unreadable, "unreadable ({reason})", edit findings)
      :folder
        | :image(..)
        | :unchecked_image
        | :page_index(_)
        | :document_index(_)
        | :other_file => {}
    }
  }
}

// Images that are named for pages are reported by their stamps, so that they gather into ranges.
pub fn report_file(entry: Entry, section: Section, what: Str, edit findings: Findings) {
  path = entry.path
  folder = inventory.parent(path)
  if (entry.is_image() or inventory.has_image_name(path))
      and not inventory.is_companion(path)
      and inventory.stamp_in_name(path) is some(stamp) {
    findings.add_page(
      section,
      stamp,
      "{what} in {if folder.is_empty() { "the top folder" } else { folder }}",
    )
  } else {
    findings.note(section, "{if path.is_empty() { "." } else { path }}: {what}")
  }
}

pub fn report_bad_lines(path: Str, bad_lines: [BadLine], edit findings: Findings) {
  for bad in bad_lines {
    findings.note(:indexes, "{path}, line {bad.line}: {bad.reason}")
  }
}
