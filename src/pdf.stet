// Counts a PDF's pages by walking the page tree of its latest revision. Unlike a viewer, it repairs
// nothing: wherever the file is damaged, a function here returns none.
part pdf_objects, pdf_streams

import ./allowance { Allowance, largest_piece }
import ./pdf_filters
import ./pdf_syntax { ObjectId, Scanner, Value }

// `read(at, count)` returns exactly those bytes of the file, or none if it ends first.
pub fn count_pages<E>(size: Size, read: fn(Int, Int) -> List<u8>? fails E) -> Size? {
  var file = Pdf { size, allowance: Allowance.new(size) }
  root = try file.read_revisions(read)
  catalog = try file.resolve(root, read)
  file.count_tree(try catalog.get("Pages")?.reference(), read)
}

// `check` comes after all of a node's kids, with the total that its count should have led to.
type Step = visit(ObjectId) | check(Int)

fn Pdf.count_tree<E>(edit self, top: ObjectId, read: fn(Int, Int) -> List<u8>? fails E) -> Size? {
  var pages = 0, steps: List<Step> = [:visit(top)], seen = Set.of([top.number])
  while steps.pop() is some(step) {
    id = match step {
      :visit(id) => id
      :check(total) => if pages == total { continue } else { return none }
    }

    node = try @object(id, read)
    if id != top and node.get("Type") is some(kind) and (try @resolve(kind, read)).is_name("Page") {
      pages += 1
      continue
    }

    steps.push(:check(pages + try @field(node, "Count", read)?.number()))
    kids = try @field(node, "Kids", read)
    for kid in try kids.items(at_most: @locations.size) {
      next = try kid.reference()

      // A kid that was seen before is a loop, or one page that would be counted twice.
      if seen.has(next.number) or not @locations.has(next.number) { return none }
      seen.add(next.number)
      steps.push(:visit(next))
    }
  }

  pages
}
