// How a verdict is put to the sender.
import ./findings { Section }
import ./verdicts { Sighting, Verdict }
import ./volumes { Volumes }

pub fn section_of(verdict: Verdict) -> Section? {
  // Every missing or disputed page has a place in the report, and no other does.
  claim (result is not none) == (verdict is :missing(_) | :disputed(_))

  match verdict {
    :present(_) | :withheld | :slip_sheet(_) => none
    :missing(_) => :gaps
    :disputed(:overlap(_)) => :overlaps
    :disputed(_) => :disputes
  }
}

pub fn explain(verdict: Verdict, volumes: Volumes) -> Text {
  match verdict {
    :present(volume) => "in {volumes.name(volume)}"
    :withheld => "declared withheld"
    :slip_sheet(volume) => "slip sheet ({volumes.name(volume)})"
    :missing(:nowhere) => "not delivered, and not declared withheld"
    :missing(:unusable(seen)) | :disputed(:doubtful(seen)) => describe(seen, volumes)
    :missing(:awaited_from(volume)) =>
      "declared replaced by {volumes.name(volume)}, but no volume has it"
    :disputed(:not_replaced(volume)) =>
      "declared replaced by {volumes.name(volume)}, which has no usable image of it"
    :disputed(:overlap(rivals)) => rivals
      .sorted_by(seen => (seen.volume, Int(seen.condition), describe(seen, volumes)))
      .map(seen => describe(seen, volumes))
      .join("; also ")
    :disputed(:withheld_but_on_disk(volume)) =>
      "declared withheld, but {volumes.name(volume)} has a file for it"
    :disputed(:withheld_and_replaced(volume)) =>
      "declared both withheld and replaced by {volumes.name(volume)}"
  }
}

fn describe(seen: Sighting, volumes: Volumes) -> Text {
  lengths = seen.misfit.map(misfit => {
    " of {misfit.pages.with_commas()} pages, for a document of {misfit.length.with_commas()}"
  })

  "{seen.condition.message}{lengths else ""} ({volumes.name(seen.volume)})"
}
