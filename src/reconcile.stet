// Sets what was found on disk against the indexes and the declarations.
import ./declarations { Declarations }
import ./document_index
import ./documents { Document, PageMark }
import ./evidence { Evidence, Replacement }
import ./families
import ./findings { Findings, Section }
import ./inventory { Entry }
import ./ledger { Ledger }
import ./matching
import ./numbers { Number, NumberSet, Range }
import ./stamps { Series }
import ./verdicts { Sighting, Volume }
import ./volumes { Volumes }
import ./wording

pub data Account { series: Series, ledger: Ledger }

pub data Outcome {
  accounts: List<Account>,  // one for each series that has a declared span
  volumes: Volumes,
  findings: Findings,
  is_fully_surveyed: Bool,
}

// Everything that mentions one series.
data Dossier {
  series: Series,
  span: List<Range> = [],
  withheld: List<Range> = [],
  replaced: Map<Volume, List<Range>> = Map(),
  sightings: Map<Number, List<Sighting>> = Map(),
  marks: List<PageMark> = [],
  records: List<Document> = [],
}

type Dossiers { by_prefix: Map<Text, Dossier> = Map() }

fn Dossiers.of(edit self, series: Series) -> edit Dossier {
  @by_prefix.get_or_insert_by(series.prefix, () => Dossier { series })
}

pub fn reconcile(entries: [Entry], declared: Declarations) -> Outcome uses nothing {
  var findings = Findings.new(declared.spans.map(span => span.series))
  volumes = Volumes.new(entries, declared)
  volumes.check(declared, edit findings)
  report_unopened(entries, edit findings)

  var dossiers = declared_dossiers(declared, volumes)
  prefixes = Set.of(declared.spans.map(span => copy span.series.prefix))
  dossiers.add_pages(entries, volumes, prefixes, edit findings)
  dossiers.add_documents(entries, volumes, edit findings)

  var accounts = List<Account>()
  for _, dossier in dossiers.by_prefix {
    ledger = dossier.settle(volumes, edit findings)
    if not dossier.span.is_empty() { accounts.push(Account { series: dossier.series, ledger }) }
  }

  is_fully_surveyed = not entries.any(entry => entry.content is :unreadable(_))
  Outcome { accounts, volumes, findings, is_fully_surveyed }
}

fn declared_dossiers(declared: Declarations, volumes: Volumes) -> Dossiers {
  var dossiers = Dossiers {}
  for pages in declared.spans { dossiers.of(pages.series).span.push(pages.range) }
  for pages in declared.withheld { dossiers.of(pages.series).withheld.push(pages.range) }
  for replaced in declared.replaced {
    edit dossier = dossiers.of(replaced.pages.series)
    dossier.replaced.get_or_insert(volumes.named(replaced.volume), []).push(replaced.pages.range)
  }

  dossiers
}

fn Dossiers.add_pages(
  edit self,
  entries: [Entry],
  volumes: Volumes,
  prefixes: Set<Text>,
  edit findings: Findings,
) {
  listings = matching.read_listings(entries, edit findings)
  for trace in matching.trace_pages(entries, listings, volumes, prefixes, edit findings) {
    @of(trace.stamp.series).sightings.get_or_insert(trace.stamp.number, []).push(trace.sighting)
  }

  for listing in listings {
    row = listing.row
    @of(row.stamp.series).marks.push(PageMark {
      number: row.stamp.number,
      volume: volumes.holding(entries[listing.index].path),
      starts_document: row.starts_document,
      page_count: row.page_count,
    })
  }
}

fn Dossiers.add_documents(edit self, entries: [Entry], volumes: Volumes, edit findings: Findings) {
  for entry in entries {
    :document_index(bytes) = entry.content else continue
    index = document_index.parse(bytes)
    matching.report_bad_lines(entry.path, index.bad_lines, edit findings)

    volume = volumes.holding(entry.path)
    for record in take index.records {
      document = Document {
        pages: record.pages.range,
        volume,
        ties: record.ties,
        faults: record.faults,
      }

      @of(record.pages.series).records.push(document)
    }
  }
}

fn report_unopened(entries: [Entry], edit findings: Findings) {
  for entry in entries {
    match entry.content {
      :link =>
        matching.report_file(entry.path, :delivery, "a symbolic link (not followed)", edit findings)
      :special =>
        matching.report_file(entry.path, :delivery, "a special file (not opened)", edit findings)
      :unreadable(reason) =>
        matching.report_file(entry.path, :unreadable, "unreadable ({reason})", edit findings)
      :folder | :image(..) | :page_index(_) | :document_index(_) | :other_file => {}
    }
  }
}

fn Dossier.settle(self, volumes: Volumes, edit findings: Findings) -> Ledger {
  span = NumberSet.of(@span)
  replacements =
    @replaced.map((volume, ranges) => Replacement { volume, pages: NumberSet.of(ranges) })
  known = Evidence.new(@sightings, NumberSet.of(@withheld), replacements)
  account = Ledger.new(span, known)
  for run in account.runs {
    if wording.section_of(run.verdict) is some(section) {
      findings.add(section, @series, [run.range], wording.explain(run.verdict, volumes))
    }
  }

  @report_outside(span, known.withheld, :delivery, "declared withheld", edit findings)
  for replacement in known.replacements {
    @report_outside(span, replacement.pages, :delivery, "declared replaced", edit findings)
  }

  @check_indexes(account, known, volumes, edit findings)
  account
}

fn Dossier.check_indexes(
  self,
  account: Ledger,
  known: Evidence,
  volumes: Volumes,
  edit findings: Findings,
) {
  standing = documents.standing(@records, known.replacements)
  documents.check_records(standing, @series, volumes, edit findings)
  documents.check_breaks(standing, @marks, @series, volumes, edit findings)
  families.check(standing, account, @series, edit findings)

  listed = NumberSet.of(@marks.map(mark => Range.single(mark.number)))
  recorded = NumberSet.of(standing.map(document => document.pages))
  @report_outside(account.span, listed, :strays, "in a page index", edit findings)
  @report_outside(
    account.span,
    recorded.difference(listed),
    :strays,
    "in a document record",
    edit findings,
  )

  unrecorded = listed.difference(recorded).difference(known.withheld)
  findings.add(:strays, @series, unrecorded.ranges, "in a page index, but in no document record")
}

fn Dossier.report_outside(
  self,
  span: NumberSet,
  pages: NumberSet,
  section: Section,
  what: Str,
  edit findings: Findings,
) {
  findings.add(
    section,
    @series,
    pages.difference(span).ranges,
    "{what}, but outside the declared span",
  )
}
