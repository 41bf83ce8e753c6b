fn seen(volume: Volume, condition: Condition = :sound) -> Sighting {
  Sighting { volume, condition }
}

fn undeclared(sightings: [Sighting]) -> Verdict { judge(sightings, false, none) }
fn replaced(sightings: [Sighting], by: Volume) -> Verdict { judge(sightings, false, by) }
fn withheld(sightings: [Sighting]) -> Verdict { judge(sightings, true, none) }

test "a page that's seen once is as good as its file" {
  expect undeclared([]) == :missing(:nowhere)
  expect undeclared([seen(1)]) == :present(1)

  useless = seen(1, each(:empty, :not_an_image, :cut_short, :absent, :outside, :behind_link))
  expect undeclared([useless]) == :missing(:unusable(useless))

  doubtful = seen(1, each(:unindexed, :misnamed, :shares_file, :unreadable, :uncountable))
  expect undeclared([doubtful]) == :disputed(:doubtful(doubtful))
}

test "a later page supersedes an earlier one only when it's declared" {
  both = [seen(1, each(Condition.all)), seen(2)]
  expect undeclared(both) is :disputed(:overlap(_))
  expect replaced(both, by: 2) == :present(2)
}

test "a replacement doesn't supersede a later page, or another in its own volume" {
  expect replaced([seen(1), seen(2), seen(3)], by: 2) == :disputed(:overlap([seen(2), seen(3)]))
  expect replaced([seen(1), seen(2), seen(2)], by: 2) == :disputed(:overlap([seen(2), seen(2)]))
}

test "the original doesn't stand in for a replacement that never came" {
  expect replaced([seen(1)], by: 2) == :disputed(:not_replaced(2))
  expect replaced([seen(1), seen(2, :cut_short)], by: 2) == :disputed(:not_replaced(2))
  expect replaced([seen(3)], by: 2) == :disputed(:not_replaced(2))
  expect replaced([seen(1, :absent)], by: 2) == :missing(:awaited_from(2))
}

test "a withheld page is disputed if any file of it is on disk" {
  expect withheld([]) == :withheld
  expect withheld([seen(1, :absent)]) == :withheld
  expect withheld([seen(1, each(:sound, :unindexed, :cut_short))])
    == :disputed(:withheld_but_on_disk(1))
  expect judge([], true, 2) == :disputed(:withheld_and_replaced(2))
}

test "the earliest volume with a withheld page is named, so that its neighbors gather into a range" {
  expect withheld(each([seen(1), seen(2)], [seen(2), seen(1)]))
    == :disputed(:withheld_but_on_disk(1))
}

fn with_sheets(sightings: [Sighting], volumes: [Volume]) -> Verdict {
  judge(sightings, true, none, volumes)
}

test "a slip sheet has to be sound, and in a volume that's declared to have it" {
  expect with_sheets([seen(1)], [1]) == :slip_sheet(1)
  expect with_sheets([seen(1)], [2, 1]) == :slip_sheet(1)
  expect with_sheets([seen(1)], [2]) == :disputed(:withheld_but_on_disk(1))
  expect with_sheets([], [1]) == :withheld

  sheet = seen(1, each(Condition.all.filter(condition => condition != :sound)))
  expect with_sheets([sheet], [1]) == withheld([sheet])
}

test "a slip sheet never hides another file, whichever came first" {
  both = [seen(1), seen(2)]
  expect with_sheets(both, [1]) == :disputed(:withheld_but_on_disk(2))
  expect with_sheets(both, [2]) == :disputed(:withheld_but_on_disk(1))
  expect judge(both, true, 2, [2]) == :disputed(:withheld_but_on_disk(1))
}

test "a slip sheet is disputed if its page is listed twice, or is declared replaced" {
  second = each(seen(1), seen(2), seen(1, :absent), seen(2, :absent))
  expect with_sheets([second, seen(1)], [1, 2]) == :disputed(:withheld_but_on_disk(1))
  expect judge([seen(1)], true, 2, [1]) == :disputed(:withheld_and_replaced(2))
}
