// Works out which faulty cells of the document records outlast the replacements, and reports them.
import ./document_index { Fault }
import ./documents { Document, pages_of }
import ./evidence { VolumePages }
import ./findings { Findings }
import ./numbers { covers }
import ./stamps { Series }
import ./volumes { Volumes }

// A wrong page count goes with its record, but a faulty family cell may hide an attachment, so it's
// reported until it's corrected. `kept` are those of the sent records that stand.
pub fn check(
  sent: [Document],
  kept: [Document],
  replacements: [VolumePages],
  series: Series,
  volumes: Volumes,
  edit findings: Findings,
) {
  cells = Fault.all.flat_map(fault => {
    faulty = if fault == :page_count {
      kept.filter(document => document.faults.has(fault))
    } else {
      uncorrected(sent, replacements, fault)
    }

    faulty.map(document => (document.pages, document.volume, fault))
  })

  for (pages, volume, fault) in cells.sorted_by(cell => (cell.0.first, cell.1)) {
    findings.add(:indexes, series, [pages], "{fault.message} ({volumes.name(volume)})")
  }
}

// The volume supersedes the record, and has the faulty cell's column in a record of its pages.
spec fn corrects(
  replacement: VolumePages,
  faulty: Document,
  fault: Fault,
  sent: [Document],
) -> Bool {
  pages = faulty.pages
  faulty.volume < replacement.volume
    and (any number in pages.first..=pages.last { covers(replacement.pages.ranges, number) })
    and (every number in pages.first..=pages.last {
      any later in sent {
        later.volume == replacement.volume and later.has_page(number)
      }
    })
    and any number in pages.first..=pages.last {
      any later in sent {
        later.volume == replacement.volume
          and later.ties.known.can_correct(fault)
          and later.has_page(number)
      }
    }
}

// Returns the records in which this family cell is still at fault, whether or not they stand.
fn uncorrected(sent: [Document], replacements: [VolumePages], fault: Fault) -> List<Document> {
  // A replacement hides a faulty cell exactly when it corrects it.
  claim every record in sent {
    result.has(record)
      == (record.faults.has(fault)
        and not any replacement in replacements { corrects(replacement, record, fault, sent) })
  }

  var faulty = sent.filter(document => document.faults.has(fault))
  for replacement in replacements { drop_corrected(edit faulty, fault, replacement, sent) }

  faulty
}

fn drop_corrected(
  edit faulty: List<Document>,
  fault: Fault,
  replacement: VolumePages,
  sent: [Document],
) {
  claim every record: Document {
    faulty.has(record)
      == ((old faulty).has(record) and not corrects(replacement, record, fault, sent))
  }

  // Few cells are faulty, and this spares the rest a search of every record.
  if faulty.is_empty() { return }

  recorded_anew = pages_of(sent, document => document.volume == replacement.volume)
  with_column = pages_of(sent, document => {
    document.volume == replacement.volume and document.ties.known.can_correct(fault)
  })

  faulty.retain(document => {
    not (document.is_superseded(replacement, recorded_anew) and document.pages.meets(with_column))
  })
}
