// The list to send back. Pages with the same fault are gathered into as few ranges as possible.
import ./numbers { NumberSet, Range }
import ./stamps { Series, Stamp }

pub table Section | title: Str {
  unreadable      | "Not surveyed, so the rest of this report may be wrong"
  gaps            | "Unexplained gaps"
  overlaps        | "Overlaps"
  disputes        | "Other disputed pages"
  strays          | "Stray pages"
  families        | "Incomplete families"
  indexes         | "Faults in the indexes"
  delivery        | "Faults in the delivery"
}

// `whole` is set if the fault is in a range as a whole, so that it's never joined to another.
data Fault { section: Section, prefix: Text, text: Text, whole: Range? = none }

pub type Findings {
  series: Map<Text, Series> = Map(),
  pages: Map<Fault, List<Range>> = Map(),
  notes: Set<(Section, Text)> = Set(),
}

// Stamps are printed with as many digits as the first that's given for their series.
pub fn Findings.new(declared: [Series]) -> Findings {
  var findings = Findings {}
  for series in declared { findings.remember(series) }
  findings
}

fn Findings.remember(edit self, series: Series) {
  if not @series.has(series.prefix) { @series[series.prefix] = series }
}

pub fn Findings.add(edit self, section: Section, series: Series, ranges: [Range], text: Str) {
  if ranges.is_empty() { return }
  @remember(series)
  @pages.get_or_insert(Fault { section, prefix: series.prefix, text }, []).extend(ranges)
}

pub fn Findings.add_page(edit self, section: Section, stamp: Stamp, text: Str) {
  @add(section, stamp.series, [Range.single(stamp.number)], text)
}

pub fn Findings.add_family(edit self, series: Series, extent: Range, text: Str) {
  @remember(series)
  @pages[Fault { section: :families, prefix: series.prefix, text, whole: extent }] = [extent]
}

// Adds a finding that isn't about numbered pages.
pub fn Findings.note(edit self, section: Section, text: Text) { @notes.add((section, text)) }

pub fn Findings.is_empty(self) -> Bool { @pages.is_empty() and @notes.is_empty() }

// Returns a line for each range, in order of stamp, and then the notes.
pub fn Findings.lines(self, section: Section) -> List<Text> {
  var found = List<(Fault, Range)>()
  for fault, ranges in @pages {
    if fault.section != section { continue }
    for range in NumberSet.of(ranges).ranges { found.push((fault, range)) }
  }

  found.sort_by(((fault, range)) => (fault.prefix[..], range.first))
  var lines = found.map(((fault, range)) => @line(fault, range))
  for (noted_in, text) in @notes {
    if noted_in == section { lines.push(text) }
  }

  lines
}

fn Findings.line(self, fault: Fault, range: Range) -> Text {
  series = @series.get(fault.prefix) else panic("each fault's series was remembered")
  count = if range.size() == 1 { "" } else { " ({range.size().with_commas()} pages)" }
  "{series.range_text(range)}{count}: {fault.text}"
}
