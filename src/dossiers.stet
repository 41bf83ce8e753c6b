// Files the declarations, traces and records by series, and settles each series into its account.
part of reconcile

// What a volume is declared to have for a page.
type Role = replacement | slip_sheet

// Everything that mentions one series.
data Dossier {
  series: Series,
  span: List<Range> = [],
  withheld: List<Range> = [],
  by_volume: Map<(Role, Volume), List<Range>> = Map(),
  sighted: List<Sighted> = [],
  marks: List<PageMark> = [],
  records: List<Document> = [],
}

type Dossiers { by_prefix: Map<Text, Dossier> = Map() }

fn Dossiers.of(edit self, series: Series) -> edit Dossier {
  @by_prefix.get_or_insert_by(series.prefix, () => Dossier { series })
}

// The dossier that `of` would give for this prefix.
spec fn Dossiers.on(self, prefix: Text) -> Dossier {
  @by_prefix.get(prefix) else Dossier { series: Series { prefix, width: 0 } }
}

// Each dossier has all that's declared of its series, and nothing else.
spec fn Dossiers.follow(self, declared: Declarations, volumes: Volumes) -> Bool {
  every prefix: Text {
    @on(prefix).series.prefix == prefix and @on(prefix).follows(declared, volumes)
  }
}

spec fn Dossier.follows(self, declared: Declarations, volumes: Volumes) -> Bool {
  prefix = @series.prefix
  every number: Int {
    covers(@span, number) == have_page(declared.spans, prefix, number)
      and covers(@withheld, number) == have_page(declared.all_withheld(), prefix, number)
      and every volume: Volume {
        @has_role(:replacement, volume, number)
            == volumes.has_row(declared.replaced, volume, prefix, number)
          and @has_role(:slip_sheet, volume, number)
            == volumes.has_row(declared.slip_sheets, volume, prefix, number)
      }
  }
}

spec fn Dossier.has_role(self, role: Role, volume: Volume, number: Int) -> Bool {
  @by_volume.get((role, volume)) is some(ranges) and covers(ranges, number)
}

spec fn Dossier.seen(self, number: Number) -> [Sighting] { sightings_at(@sighted, number) }

spec fn Dossier.declares_same(self, other: Dossier) -> Bool {
  @series.prefix == other.series.prefix
    and @span == other.span
    and @withheld == other.withheld
    and identical(@by_volume, other.by_volume)
}

fn declared_dossiers(declared: Declarations, volumes: Volumes) -> Dossiers {
  claim result.follow(declared, volumes)
  claim every prefix: Text { result.on(prefix).sighted.is_empty() }

  var dossiers = Dossiers {}
  for done, pages in declared.spans {
    invariant every prefix: Text {
      dossier = dossiers.on(prefix)
      dossier.series.prefix == prefix
        and dossier.sighted.is_empty()
        and dossier.withheld.is_empty()
        and dossier.by_volume.is_empty()
    }

    invariant every prefix: Text {
      every number: Int {
        covers(dossiers.on(prefix).span, number)
          == have_page(declared.spans[..done], prefix, number)
      }
    }

    dossiers.of(pages.series).span.push(pages.range)
  }

  withheld = declared.all_withheld()
  for done, pages in withheld {
    invariant every prefix: Text {
      dossier = dossiers.on(prefix)
      dossier.series.prefix == prefix
        and dossier.sighted.is_empty()
        and dossier.by_volume.is_empty()
    }

    invariant every prefix: Text {
      every number: Int {
        covers(dossiers.on(prefix).span, number) == have_page(declared.spans, prefix, number)
      }
    }

    invariant every prefix: Text {
      every number: Int {
        covers(dossiers.on(prefix).withheld, number) == have_page(withheld[..done], prefix, number)
      }
    }

    dossiers.of(pages.series).withheld.push(pages.range)
  }

  dossiers.add_volume_rows(:replacement, declared.replaced, volumes)
  dossiers.add_volume_rows(:slip_sheet, declared.slip_sheets, volumes)
  dossiers
}

fn Dossiers.add_volume_rows(edit self, role: Role, rows: [VolumeRange], volumes: Volumes) {
  claim @have_gained(old self, role, rows, volumes)

  for done, row in rows {
    invariant @have_gained(old self, role, rows[..done], volumes)

    edit dossier = @of(row.pages.series)
    dossier.by_volume.get_or_insert((role, volumes.named(row.volume)), []).push(row.pages.range)
  }
}

// The rows' volumes have gained this role for their pages, and the other evidence is as before.
spec fn Dossiers.have_gained(
  self,
  before: Dossiers,
  gained: Role,
  rows: [VolumeRange],
  volumes: Volumes,
) -> Bool {
  every prefix: Text {
    (dossier, earlier) = (@on(prefix), before.on(prefix))
    dossier.series.prefix == earlier.series.prefix
      and dossier.span == earlier.span
      and dossier.withheld == earlier.withheld
      and dossier.sighted == earlier.sighted
      and every role: Role {
        every volume: Volume {
          every number: Int {
            dossier.has_role(role, volume, number)
              == (earlier.has_role(role, volume, number)
                or (role == gained and volumes.has_row(rows, volume, prefix, number)))
          }
        }
      }
  }
}

fn Dossiers.add_traces(edit self, traces: [Trace]) {
  claim every prefix: Text { @on(prefix).declares_same((old self).on(prefix)) }
  claim every prefix: Text {
    every number: Number {
      @on(prefix).seen(number)
        == (old self).on(prefix).seen(number) + sightings_of(traces, prefix, number)
    }
  }

  for done, trace in traces {
    invariant every prefix: Text { @on(prefix).declares_same((old self).on(prefix)) }
    invariant every prefix: Text {
      every number: Number {
        @on(prefix).seen(number)
          == (old self).on(prefix).seen(number) + sightings_of(traces[..done], prefix, number)
      }
    }

    seen = Sighted { pages: trace.pages.range, sighting: trace.sighting }
    @of(trace.pages.series).sighted.push(seen)
  }
}

spec fn Dossiers.have_same_evidence(self, other: Dossiers) -> Bool {
  every prefix: Text {
    @on(prefix).declares_same(other.on(prefix)) and @on(prefix).sighted == other.on(prefix).sighted
  }
}

fn Dossiers.add_marks(edit self, rows: [Measured], entries: [Entry], volumes: Volumes) {
  claim @have_same_evidence(old self)

  for measured in rows {
    listing = measured.listing
    row = listing.row
    @of(row.stamp.series).marks.push(PageMark {
      number: row.stamp.number,
      last: if measured.is_later_row { row.stamp.number } else { measured.pages().range.last },
      volume: listing.index_volume(entries, volumes),
      file_volume: listing.page_volume(entries, volumes),
      starts_document: row.starts_document,
      page_count: row.page_count,
    })
  }
}

fn Dossiers.add_documents(edit self, take records: List<Filed>) {
  claim @have_same_evidence(old self)

  for record in take records { @of(record.series).records.push(record.document) }
}

fn Dossiers.settle(self, volumes: Volumes, edit findings: Findings) -> List<Account> {
  proved require every prefix: Text { @on(prefix).series.prefix == prefix }
  claim every prefix: Text {
    result.count(account => account.series.prefix == prefix) == Int(not @on(prefix).span.is_empty())
  }

  claim every account in result { @on(account.series.prefix).is_basis_of(account) }
  claim every account in result {
    every run in account.ledger.runs {
      every number in run.range.first..=run.range.last {
        account.evidence.verdict(number) == run.verdict
      }
    }
  }

  var accounts = List<Account>()
  for _, dossier in @by_prefix {
    invariant every prefix: Text {
      accounts.count(done => done.series.prefix == prefix)
        == Int(not _rest.has(prefix) and not @on(prefix).span.is_empty())
    }

    account = dossier.settle(volumes, edit findings)
    if not dossier.span.is_empty() { accounts.push(account) }
  }

  accounts
}

spec fn Dossier.is_basis_of(self, account: Account) -> Bool {
  account.series == @series
    and (every number: Number { account.evidence.seen(number) == @seen(number) })
    and every number: Int {
      covers(account.ledger.span.ranges, number) == covers(@span, number)
        and covers(account.evidence.withheld.ranges, number) == covers(@withheld, number)
        and every volume: Volume {
          account.evidence.is_replaced(volume, number) == @has_role(:replacement, volume, number)
            and account.evidence.has_slip_sheet(volume, number)
              == @has_role(:slip_sheet, volume, number)
        }
    }
}

fn Dossier.settle(self, volumes: Volumes, edit findings: Findings) -> Account {
  claim @is_basis_of(result)
  claim every run in result.ledger.runs {
    every number in run.range.first..=run.range.last {
      result.evidence.verdict(number) == run.verdict
    }
  }

  span = NumberSet.of(@span)
  (replacements, slip_sheets) = (@volume_pages(:replacement), @volume_pages(:slip_sheet))
  known = Evidence.new(@sighted, NumberSet.of(@withheld), replacements, slip_sheets)
  ledger = Ledger.new(span, known)
  for run in ledger.runs {
    if wording.section_of(run.verdict) is some(section) {
      findings.add(section, @series, [run.range], wording.explain(run.verdict, volumes))
    }
  }

  @report_outside(span, known.withheld, :delivery, "declared withheld", edit findings)
  for replacement in known.replacements {
    @report_outside(span, replacement.pages, :delivery, "declared replaced", edit findings)
  }

  @check_indexes(ledger, known, volumes, edit findings)
  Account { series: @series, ledger, evidence: proof_only(known) }
}

fn Dossier.volume_pages(self, wanted: Role) -> List<VolumePages> {
  claim every volume: Volume {
    every number: Int {
      evidence.names_page(result, volume, number) == @has_role(wanted, volume, number)
    }
  }

  @by_volume.filter_map(((role, volume), ranges) => if role == wanted {
    VolumePages { volume, pages: NumberSet.of(ranges) }
  } else {
    none
  })
}

fn Dossier.check_indexes(
  self,
  ledger: Ledger,
  known: Evidence,
  volumes: Volumes,
  edit findings: Findings,
) {
  standing = documents.standing(@records, known.replacements)
  faulty_cells.check(@records, standing, known.replacements, @series, volumes, edit findings)
  documents.check_overlaps(standing, @series, volumes, edit findings)
  index_agreement.check(standing, @marks, known, @series, volumes, edit findings)
  families.check(standing, ledger, @series, edit findings)

  listed = NumberSet.of(@marks.map(mark => Range { first: mark.number, last: mark.last }))
  recorded = NumberSet.of(standing.map(document => document.pages))
  @report_outside(ledger.span, listed, :strays, "in a page index", edit findings)
  @report_outside(
    ledger.span,
    recorded.difference(listed),
    :strays,
    "in a document record",
    edit findings,
  )

  unrecorded = listed.difference(recorded).difference(known.withheld)
  findings.add(:strays, @series, unrecorded.ranges, "in a page index, but in no document record")
}

fn Dossier.report_outside(
  self,
  span: NumberSet,
  pages: NumberSet,
  section: Section,
  what: Str,
  edit findings: Findings,
) {
  findings.add(
    section,
    @series,
    pages.difference(span).ranges,
    "{what}, but outside the declared span",
  )
}

fn read_records(entries: [Entry], volumes: Volumes, edit findings: Findings) -> List<Filed> {
  // Each record that can be read from a document index is filed under its index's volume.
  claim every entry in entries {
    if entry.content is :document_index(parsed) {
      every record in parsed.records { is_filed(result, record.pages, entry, volumes) }
    }
  }

  var records = List<Filed>()
  for entry in entries {
    :document_index(index) = entry.content else continue
    file_findings.report_bad_lines(entry.path, index.bad_lines, edit findings)

    volume = volumes.holding(entry.path)
    spec before = records
    for done, record in index.records {
      invariant every filed in before { records.has(filed) }
      invariant every added in index.records[..done] {
        is_filed(records, added.pages, entry, volumes)
      }

      document = Document {
        pages: record.pages.range,
        volume,
        ties: record.ties,
        faults: record.faults,
      }

      records.push(Filed { series: record.pages.series, document })
    }
  }

  records
}

spec fn is_filed(records: [Filed], pages: StampRange, index: Entry, volumes: Volumes) -> Bool {
  any filed in records {
    filed.series == pages.series
      and filed.document.pages == pages.range
      and volumes.holds(filed.document.volume, index.path)
  }
}
