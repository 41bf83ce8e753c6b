// Sets what was found on disk against the indexes and the declarations.
part dossiers, proofs/reconcile

import ./companions
import ./declarations { Declarations, VolumeRange }
import ./documents { Document, Filed }
import ./evidence { Evidence, Sighted, VolumePages, sightings_at }
import ./families
import ./faulty_cells
import ./file_findings
import ./findings { Findings, Section }
import ./index_agreement { PageMark }
import ./inventory { Entry }
import ./later_pages { Sources }
import ./ledger { Ledger }
import ./lengths { Lengths, Measured }
import ./listings
import ./matching { Trace, sightings_of }
import ./numbers { Number, NumberSet, Range, covers }
import ./stamps { Series, StampRange, have_page }
import ./verdicts { Sighting, Volume }
import ./volumes { Volumes }
import ./wording

// The evidence is what the ledger was drawn up from. Only claims read it.
pub data Account { series: Series, ledger: Ledger, evidence: ProofOnly<Evidence> }

// The account has the span, withheld pages, replacements and slip sheets that are declared of its
// series, and no others.
spec fn Account.follows(self, declared: Declarations, volumes: Volumes) -> Bool {
  prefix = @series.prefix
  every number: Int {
    covers(@ledger.span.ranges, number) == have_page(declared.spans, prefix, number)
      and covers(@evidence.withheld.ranges, number)
        == have_page(declared.all_withheld(), prefix, number)
      and every volume: Volume {
        @evidence.is_replaced(volume, number)
            == volumes.has_row(declared.replaced, volume, prefix, number)
          and @evidence.has_slip_sheet(volume, number)
            == volumes.has_row(declared.slip_sheets, volume, prefix, number)
      }
  }
}

pub data Outcome {
  accounts: List<Account>,  // one for each series that has a declared span
  volumes: Volumes,
  findings: Findings,
  is_fully_surveyed: Bool,
}

pub fn reconcile(entries: [Entry], declared: Declarations) -> Outcome uses nothing {
  // Each series with a span has one account, and no other series has any.
  claim every prefix: Text {
    result.accounts.count(account => account.series.prefix == prefix)
      == Int(declared.spans.any(span => span.series.prefix == prefix))
  }

  // Below, a later volume is one that's later in this order.
  claim identical(result.volumes, Volumes.new(entries, declared))

  // Each page is judged by what's declared of it, and by all of its own traces.
  claim every account in result.accounts { account.follows(declared, result.volumes) }
  claim every account in result.accounts {
    every run in account.ledger.runs {
      every number in run.range.first..=run.range.last {
        account.evidence.verdict(number) == run.verdict
      }
    }
  }

  claim any matching.trace_pages(_, _, _, _, _, _) returned found {
    any later_pages.trace_all(_) returned inside {
      every account in result.accounts { account.has_its_traces(found + inside) }
    }
  }

  // The rows that are measured are those of the page indexes, and the lengths are the records'.
  claim any listings.read_listings(_, _) returned rows {
    any read_records(_, _, _) returned filed {
      every Lengths.measure(known, given, _, _) returned _ {
        given == rows and known.are_from(filed)
      }
    }
  }

  // A page or a slip sheet only counts as having come if it's in a whole file in that volume, which
  // is listed for one document and has just as many pages.
  claim any Lengths.measure(_, _, _, _) returned rows {
    any matching.trace_pages(_, _, _, _, spanned, _) returned _ {
      every account in result.accounts {
        account.has_its_present_pages(rows, entries, result.volumes, spanned)
      }
    }
  }

  // Whatever the indexes say, an image that's named for a page is never overlooked.
  claim every account in result.accounts {
    every file in entries {
      if matching.page_named_by(file) is some(stamp)
          and stamp.series.prefix == account.series.prefix {
        account.allows_for(file, stamp.number, declared, result.volumes)
      }
    }
  }

  // Nor is a file that a row lists, even one that the survey didn't open. If it's of the right
  // length, that goes for each of its pages.
  claim any Lengths.measure(_, _, _, _) returned rows {
    every account in result.accounts {
      account.allows_for_listed(rows, entries, declared, result.volumes)
    }
  }

  // No page in a whole file is called missing or withheld, even if the file is unindexed, unless
  // it's a sound slip sheet.
  claim any matching.trace_pages(_, _, _, _, _, _) returned found {
    every account in result.accounts { account.holds_its_pages(found) }
  }

  // A later page that any other file stands for is disputed, unless a later volume replaces it.
  claim any matching.trace_pages(_, _, _, _, _, _) returned found {
    any Lengths.measure(_, _, _, _) returned rows {
      any read_records(_, _, _) returned filed {
        given = Sources { found, records: filed, rows, entries, volumes: result.volumes }
        every account in result.accounts { account.allows_for_later_pages(given, declared) }
      }
    }
  }

  // A page that a slipsheet row names is never present or missing, and no other has a slip sheet.
  claim every account in result.accounts { account.heeds_slipsheet_rows(declared) }

  // A native file or text that's named for a withheld page never passes without a finding.
  claim every file in entries {
    if companions.is_withheld(file, declared.all_withheld()) { not result.findings.is_empty() }
  }

  var findings = Findings.new(declared.spans.map(span => span.series))
  volumes = Volumes.new(entries, declared)
  volumes.check(declared, edit findings)
  file_findings.report_unopened(entries, edit findings)

  var dossiers = declared_dossiers(declared, volumes)
  prefixes = Set.of(declared.spans.map(span => copy span.series.prefix))
  unmeasured = listings.read_listings(entries, edit findings)
  records = read_records(entries, volumes, edit findings)
  lengths = Lengths.new(records)
  rows = lengths.measure(unmeasured, entries, volumes)
  traces = matching.trace_pages(entries, rows, lengths, volumes, prefixes, edit findings)
  sources = Sources { found: traces, records, rows, entries, volumes }
  spec used = sources
  later = later_pages.trace_all(sources)
  all_traces = traces + later
  dossiers.add_traces(all_traces)
  dossiers.add_marks(rows, entries, volumes)
  dossiers.add_documents(records)

  prove dossiers.follow(declared, volumes)
  accounts = dossiers.settle(volumes, edit findings)
  prove every span in declared.spans {
    covers(dossiers.on(span.series.prefix).span, span.range.first)
  }

  prove every prefix: Text {
    if dossiers.on(prefix).span.first() is some(range) {
      have_page(declared.spans, prefix, range.first)
    }
  }

  prove every account in accounts { account.follows(declared, volumes) }

  prove every account in accounts { account.has_its_traces(all_traces) }

  prove every account in accounts { prefixes.has(account.series.prefix) }
  prove every account in accounts {
    account.has_its_present_pages(rows, entries, volumes, prefixes)
  } by {
    present_pages_are_delivered(account, all_traces, rows, entries, volumes, prefixes)
  }

  prove every account in accounts {
    every file in entries {
      if matching.page_named_by(file) is some(stamp)
          and stamp.series.prefix == account.series.prefix {
        account.allows_for(file, stamp.number, declared, volumes)
      }
    }
  } by {
    traced_files_are_allowed_for(account, all_traces, declared, volumes)
  }

  prove every account in accounts {
    account.allows_for_listed(rows, entries, declared, volumes)
  } by {
    traced_files_are_allowed_for(account, all_traces, declared, volumes)
  }

  prove every account in accounts { account.allows_for_later_pages(used, declared) } by {
    later_pages_are_allowed_for(account, all_traces, used, declared)
  }

  prove every account in accounts { account.holds_its_pages(used.found) } by {
    traced_pages_are_held(account, all_traces)
  }

  companions.report_withheld(entries, declared.all_withheld(), edit findings)
  is_fully_surveyed = not entries.any(entry => entry.content is :unreadable(_))
  Outcome { accounts, volumes, findings, is_fully_surveyed }
}

spec fn Account.heeds_slipsheet_rows(self, declared: Declarations) -> Bool {
  every number: Number {
    if declared.has_slipsheet_row(@series.prefix, number) {
      @evidence.verdict(number).status() is :withheld | :disputed
    } else {
      @evidence.verdict(number) is not :slip_sheet(_)
    }
  }
}

spec fn Account.has_its_traces(self, traces: [Trace]) -> Bool {
  every number: Number {
    @evidence.seen(number) == sightings_of(traces, @series.prefix, number)
  }
}

spec fn Account.has_its_present_pages(
  self,
  rows: [Measured],
  entries: [Entry],
  volumes: Volumes,
  prefixes: Set<Text>,
) -> Bool {
  every number: Number {
    if @evidence.verdict(number) is :present(volume) | :slip_sheet(volume) {
      matching.is_delivered(@series.prefix, number, volume, rows, entries, volumes, prefixes)
    }
  }
}

// We don't call a page withheld if we have its file, unless that's its declared slip sheet, or ask
// for it unless that file is useless. Another volume's page only takes its place if it's later, and
// is declared to replace it.
spec fn Account.allows_for(
  self,
  file: Entry,
  number: Number,
  declared: Declarations,
  volumes: Volumes,
) -> Bool {
  match @evidence.verdict(number) {
    :withheld => false
    :slip_sheet(volume) => file.is_whole_image()
      and volumes.holds(volume, file.path)
      and volumes.has_row(declared.slip_sheets, volume, @series.prefix, number)
    :missing(_) => file.content is :image(:empty | :not_an_image | :cut_short, _)
    :present(volume) => any own: Volume {
      volumes.holds(own, file.path)
        and (own == volume
          or (own < volume and volumes.has_row(declared.replaced, volume, @series.prefix, number)))
    }
    :disputed(_) => true
  }
}

spec fn Account.allows_for_listed(
  self,
  rows: [Measured],
  entries: [Entry],
  declared: Declarations,
  volumes: Volumes,
) -> Bool {
  every row in rows {
    page = row.stamp()
    if page.series.prefix == @series.prefix
        and not row.is_later_row
        and row.listing.target is :found(at)
        and entries.get(at) is some(file)
        and file.may_be_image() {
      every number in page.number..=row.pages().range.last {
        @allows_for(file, number, declared, volumes)
      }
    }
  }
}

spec fn Account.holds_its_pages(self, traces: [Trace]) -> Bool {
  every trace in traces {
    every number: Number {
      if trace.pages.has_page(@series.prefix, number) and trace.sighting.may_be_the_page() {
        @evidence.verdict(number) is :present(_) | :disputed(_)
          or (trace.sighting.condition == :sound
            and @evidence.verdict(number) == :slip_sheet(trace.sighting.volume))
      }
    }
  }
}

spec fn Account.allows_for_later_pages(self, sources: Sources, declared: Declarations) -> Bool {
  every file in sources.found {
    every number: Number {
      if file.pages.series.prefix == @series.prefix and sources.stands_for(file, number) {
        match @evidence.verdict(number) {
          :missing(_) | :withheld | :slip_sheet(_) => false
          :present(volume) => volume > file.sighting.volume
            and sources.volumes.has_row(declared.replaced, volume, @series.prefix, number)
          :disputed(_) => true
        }
      }
    }
  }
}
