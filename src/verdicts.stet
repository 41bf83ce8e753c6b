// The rule that decides what has become of one number, given all that's known about it.

// A volume's place in the order of delivery. A later volume has a higher one.
pub type Volume = Size

// What we have of a page. A doubtful file may well be the page, but somebody has to look at it.
pub type Holding = image | doubtful_file | useless_file | no_file

pub table Condition | holding: Holding | message: Str {
  sound             | :image           | "delivered"
  unindexed         | :doubtful_file   | "on disk, but in no page index"
  misnamed          | :doubtful_file   | "listed with a file that's named for another page"
  shares_file       | :doubtful_file   | "listed with the same file as another page"
  unreadable        | :doubtful_file   | "listed with a file that couldn't be read"
  wrong_length      | :doubtful_file   | "listed with a file"
  uncountable       | :doubtful_file   | "listed with a file whose pages can't be counted"
  unchecked         | :doubtful_file   | "listed with a kind of file that can't be checked"
  empty             | :useless_file    | "listed with an empty file"
  not_an_image      | :useless_file    | "listed with a file that isn't a page image"
  cut_short         | :useless_file    | "listed with an image that's cut short"
  absent            | :no_file         | "listed, but its file isn't there"
  outside           | :no_file         | "listed with a path that leads outside the delivery"
  behind_link       | :no_file         | "listed with a path through a symbolic link"
}

// The pages of a file of the wrong length, and of its document.
pub data Misfit { pages: Size, length: Int }

// One trace of a page: a row of a page index, or an unindexed image that's named for it.
pub data Sighting { volume: Volume, condition: Condition, misfit: Misfit? = none }
  where misfit is none or condition == :wrong_length

pub type Verdict =
  | present(Volume)
  | withheld
  | slip_sheet(Volume)
  | missing(Gap)
  | disputed(Dispute)

pub type Gap = nowhere | unusable(Sighting) | awaited_from(Volume)

pub type Dispute =
  | doubtful(Sighting)
  | overlap(List<Sighting>)
  | not_replaced(Volume)
  | withheld_but_on_disk(Volume)
  | withheld_and_replaced(Volume)

pub type Status = present | withheld | missing | disputed

pub fn Verdict.status(self) -> Status {
  match self {
    :present(_) => :present
    :withheld | :slip_sheet(_) => :withheld
    :missing(_) => :missing
    :disputed(_) => :disputed
  }
}

pub fn Sighting.is_on_disk(self) -> Bool { @condition.holding != :no_file }
pub fn Sighting.may_be_the_page(self) -> Bool { @condition.holding is :image | :doubtful_file }

// `replaced_by` is the latest volume that's declared to replace the page. `sheet_volumes` are
// those that are declared to have its slip sheet.
pub fn judge(
  sightings: [Sighting],
  is_withheld: Bool,
  replaced_by: Volume?,
  sheet_volumes: [Volume] = [],
) -> Verdict {
  // A page is present exactly when one sighting stands, it's sound, and no declaration is against
  // it.
  spec left = sightings.filter(seen => not is_superseded(seen, replaced_by))
  claim (result is :present(_))
    == (not is_withheld
      and left.size == 1
      and left[0].condition == :sound
      and (replaced_by is none or replaced_by == left[0].volume))

  // A present page is on disk, and it displaces another volume's only as its declared replacement.
  claim if result is :present(volume) { sightings.has(Sighting { volume, condition: :sound }) }
  claim if result is :present(volume) {
    every seen in sightings {
      seen.volume == volume or (seen.volume < volume and replaced_by == volume)
    }
  }

  // We never ask for a page that we may hold, or overlook a file that was meant to be withheld.
  claim if result is :missing(_) {
    not is_withheld
      and every seen in sightings { seen.condition.holding is :useless_file | :no_file }
  }

  claim (result is :withheld)
    == (is_withheld
      and replaced_by is none
      and sightings.all(seen => seen.condition.holding == :no_file))

  // A slip sheet counts exactly when it's sound, in a declared volume, and all there is of a page
  // that's withheld and not replaced. So it never hides another file.
  claim (result is :slip_sheet(_))
    == (is_withheld
      and replaced_by is none
      and sightings.size == 1
      and sightings[0].condition == :sound
      and sheet_volumes.has(sightings[0].volume))
  claim if result is :slip_sheet(volume) {
    sightings.has(Sighting { volume, condition: :sound })
      and every seen in sightings { seen == Sighting { volume, condition: :sound } }
  }

  // A number that nothing accounts for is always asked for.
  claim if sightings.is_empty() and not is_withheld { result is :missing(_) }

  if is_withheld { return judge_withheld(sightings, replaced_by, sheet_volumes) }

  standing = sightings.filter(seen => seen.volume >= (replaced_by else 0))
  if standing.size > 1 { return :disputed(:overlap(standing)) }

  if replaced_by is some(volume) {
    has_arrived = standing.any(seen => seen.volume == volume and seen.may_be_the_page())
    if not has_arrived and sightings.any(seen => seen.may_be_the_page()) {
      return :disputed(:not_replaced(volume))
    }

    if standing.is_empty() { return :missing(:awaited_from(volume)) }
  }

  only = standing.first() else return :missing(:nowhere)
  match only.condition.holding {
    :image => :present(only.volume)
    :doubtful_file => :disputed(:doubtful(only))
    :useless_file | :no_file => :missing(:unusable(only))
  }
}

spec fn is_superseded(seen: Sighting, replaced_by: Volume?) -> Bool {
  replaced_by is some(later) and seen.volume < later
}

fn Sighting.is_slip_sheet(self, sheet_volumes: [Volume]) -> Bool {
  @condition == :sound and sheet_volumes.has(@volume)
}

fn judge_withheld(sightings: [Sighting], replaced_by: Volume?, sheet_volumes: [Volume]) -> Verdict {
  // Any other file may be the page itself, so it's named even if a slip sheet came before it.
  files = sightings.filter(seen => seen.is_on_disk())
  others = files.filter(seen => not seen.is_slip_sheet(sheet_volumes))
  if others.min_by(seen => seen.volume) is some(file) {
    return :disputed(:withheld_but_on_disk(file.volume))
  }

  if replaced_by is some(volume) { return :disputed(:withheld_and_replaced(volume)) }
  sheet = files.min_by(seen => seen.volume) else return :withheld

  // Like a present page, a slip sheet has to be the only trace.
  if sightings.size > 1 { return :disputed(:withheld_but_on_disk(sheet.volume)) }
  :slip_sheet(sheet.volume)
}
