// Carries what's known of the traces over to the verdicts.
part of reconcile

proof fn present_pages_are_delivered(
  account: Account,
  traces: [Trace],
  rows: [Measured],
  entries: [Entry],
  volumes: Volumes,
  prefixes: Set<Text>,
) {
  require account.has_its_traces(traces)

  require every trace in traces {
    if trace.sighting.condition == :sound {
      any row in rows {
        matching.is_trace_of_row(trace, row, entries, volumes)
          and matching.has_file_to_itself(row, rows, entries, prefixes)
      }
    }
  }

  claim account.has_its_present_pages(rows, entries, volumes, prefixes)
}

proof fn traced_files_are_allowed_for(
  account: Account,
  traces: [Trace],
  declared: Declarations,
  volumes: Volumes,
) {
  require account.follows(declared, volumes)
  require account.has_its_traces(traces)

  claim every trace in traces {
    every file: Entry {
      if trace.pages.series.prefix == account.series.prefix
          and file.may_be_image()
          and matching.shows(trace, file, volumes) {
        every number in trace.pages.range.first..=trace.pages.range.last {
          account.allows_for(file, number, declared, volumes)
        }
      }
    }
  }
}

proof fn later_pages_are_allowed_for(
  account: Account,
  traces: [Trace],
  sources: Sources,
  declared: Declarations,
) {
  require account.follows(declared, sources.volumes)
  require account.has_its_traces(traces)
  require every file in sources.found {
    every number: Int {
      if sources.stands_for(file, number) {
        file.sighting.condition.holding == :doubtful_file
          and any trace in traces { later_pages.extends(trace, file, number) }
      }
    }
  }

  claim account.allows_for_later_pages(sources, declared)
}

proof fn traced_pages_are_held(account: Account, traces: [Trace]) {
  require account.has_its_traces(traces)

  claim account.holds_its_pages(traces)
}
