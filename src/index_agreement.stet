// Checks that a volume's page index agrees with its document index.
import ./documents { Document }
import ./evidence { Evidence }
import ./findings { Findings }
import ./numbers { Number, NumberSet, Range }
import ./stamps { Series }
import ./verdicts { Volume }
import ./volumes { Volumes }

// What a row of a page index says about its document. If its file is the whole document, it stands
// also for a row with no break for each later page, as far as `last`.
pub data PageMark {
  number: Number,
  last: Number,
  volume: Volume,
  file_volume: Volume,  // the row's own, if it has no file
  starts_document: Bool,
  page_count: Size?,
}

// A volume's two indexes should agree on where its documents begin, and how long they are.
pub fn check(
  standing: [Document],
  marks: [PageMark],
  known: Evidence,
  series: Series,
  volumes: Volumes,
  edit findings: Findings,
) {
  sizes =
    Map.of(standing, document => ((document.volume, document.pages.first), document.pages.size()))
  var ranges = Map<Volume, List<Range>>()
  for document in standing {
    ranges.get_or_insert(document.volume, []).push(document.pages)
  }

  recorded = Map.of_pairs(ranges.map((volume, pages) => (volume, NumberSet.of(pages))))

  var disagreements = List<(Volume, Number, Text)>()
  for mark in marks {
    if recorded.get(mark.volume)?.has(mark.number) != true { continue }
    if disagreement(mark, sizes.get((mark.volume, mark.number)), known) is some(subject) {
      disagreements.push((mark.volume, mark.number, subject))
    }
  }

  unbroken = numbers.sets_by_key(marks.filter_map(mark => if mark.last > mark.number {
    (mark.volume, Range { first: mark.number + 1, last: mark.last })
  } else {
    none
  }))

  for document in standing {
    if unbroken.get(document.volume)?.has(document.pages.first) == true {
      disagreements.push((document.volume, document.pages.first, a_beginning))
    }
  }

  for (volume, number, subject) in disagreements {
    text = "the two indexes of {volumes.name(volume)} disagree on {subject}"
    findings.add(:indexes, series, [Range.single(number)], text)
  }
}

const a_beginning = "whether a document begins here"

// `size` is that of the document that's recorded as beginning at this page, if there is one.
fn disagreement(mark: PageMark, size: Int?, known: Evidence) -> Text? {
  if mark.starts_document != (size is not none) { return a_beginning }

  (count, length) = (try mark.page_count, try size)
  if count == length or (count == 1 and mark.is_sheet_for(length, known)) { return none }
  "the page count"
}

// One declared slip sheet may stand for a document of this length, if all of that is withheld.
fn PageMark.is_sheet_for(self, length: Int, known: Evidence) -> Bool {
  known.sheet_volumes(@number).has(@file_volume)
    and Range { first: @number, last: @number + length - 1 }.is_within(known.withheld)
}
