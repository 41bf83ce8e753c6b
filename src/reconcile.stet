// Sets what was found on disk against the indexes and the declarations.
import ./declarations { Declarations }
import ./evidence { Evidence, Replacement }
import ./findings { Findings }
import ./inventory { Entry }
import ./ledger { Ledger }
import ./matching
import ./numbers { Number, NumberSet, Range }
import ./stamps { Series }
import ./verdicts { Sighting, Volume }
import ./volumes { Volumes }
import ./wording

pub data Account { series: Series, ledger: Ledger }

pub data Outcome {
  accounts: List<Account>,  // one for each series that has a declared span
  volumes: Volumes,
  findings: Findings,
  is_fully_surveyed: Bool,
}

// Everything that mentions one series.
data Dossier {
  series: Series,
  span: List<Range> = [],
  withheld: List<Range> = [],
  replaced: Map<Volume, List<Range>> = Map(),
  sightings: Map<Number, List<Sighting>> = Map(),
  listed: List<Range> = [],
}

type Dossiers { by_prefix: Map<Text, Dossier> = Map() }

fn Dossiers.of(edit self, series: Series) -> edit Dossier {
  @by_prefix.get_or_insert_by(series.prefix, () => Dossier { series })
}

pub fn reconcile(entries: [Entry], declared: Declarations) -> Outcome uses nothing {
  var findings = Findings.new(declared.spans.map(span => span.series))
  volumes = Volumes.new(entries, declared)
  volumes.check(declared, edit findings)
  report_unopened(entries, edit findings)

  var dossiers = declared_dossiers(declared, volumes)
  prefixes = Set.of(declared.spans.map(span => copy span.series.prefix))
  listings = matching.read_listings(entries, edit findings)
  for trace in matching.trace_pages(entries, listings, volumes, prefixes, edit findings) {
    dossiers.of(trace.stamp.series).sightings
      .get_or_insert(trace.stamp.number, [])
      .push(trace.sighting)
  }

  for listing in listings {
    dossiers.of(listing.row.stamp.series).listed.push(Range.single(listing.row.stamp.number))
  }

  var accounts = List<Account>()
  for _, dossier in dossiers.by_prefix {
    ledger = dossier.settle(volumes, edit findings)
    if not dossier.span.is_empty() { accounts.push(Account { series: dossier.series, ledger }) }
  }

  is_fully_surveyed = not entries.any(entry => entry.content is :unreadable(_))
  Outcome { accounts, volumes, findings, is_fully_surveyed }
}

fn declared_dossiers(declared: Declarations, volumes: Volumes) -> Dossiers {
  var dossiers = Dossiers {}
  for pages in declared.spans { dossiers.of(pages.series).span.push(pages.range) }
  for pages in declared.withheld { dossiers.of(pages.series).withheld.push(pages.range) }
  for replaced in declared.replaced {
    edit dossier = dossiers.of(replaced.pages.series)
    dossier.replaced.get_or_insert(volumes.named(replaced.volume), []).push(replaced.pages.range)
  }

  dossiers
}

fn report_unopened(entries: [Entry], edit findings: Findings) {
  for entry in entries {
    match entry.content {
      :link =>
        matching.report_file(entry.path, :delivery, "a symbolic link (not followed)", edit findings)
      :special =>
        matching.report_file(entry.path, :delivery, "a special file (not opened)", edit findings)
      :unreadable(reason) =>
        matching.report_file(entry.path, :unreadable, "unreadable ({reason})", edit findings)
      :folder | :image(..) | :page_index(_) | :document_index(_) | :other_file => {}
    }
  }
}

fn Dossier.settle(self, volumes: Volumes, edit findings: Findings) -> Ledger {
  span = NumberSet.of(@span)
  replacements =
    @replaced.map((volume, ranges) => Replacement { volume, pages: NumberSet.of(ranges) })
  known = Evidence.new(@sightings, NumberSet.of(@withheld), replacements)
  account = Ledger.new(span, known)
  for run in account.runs {
    if wording.section_of(run.verdict) is some(section) {
      findings.add(section, @series, [run.range], wording.explain(run.verdict, volumes))
    }
  }

  listed = NumberSet.of(@listed)
  findings.add(
    :strays,
    @series,
    listed.difference(span).ranges,
    "in a page index, but outside the declared span",
  )
  findings.add(
    :delivery,
    @series,
    known.withheld.difference(span).ranges,
    "declared withheld, but outside the declared span",
  )
  for replacement in known.replacements {
    findings.add(
      :delivery,
      @series,
      replacement.pages.difference(span).ranges,
      "declared replaced, but outside the declared span",
    )
  }

  account
}
