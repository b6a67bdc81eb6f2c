import ./larder { Portion }

// The larder's record of a week in which the family ate one portion, or nothing.
fn week_of_meals(is_bare: Bool) -> FoodRecord {
  if is_bare {
    FoodRecord {}
  } else {
    FoodRecord { eaten: [Portion { crop: :leek, good_through: 0 }] }
  }
}

test "the gaps are exactly the runs of bare weeks, split at each year's end" (
  is_bare: List<Bool>,
  start: u8,
) {
  found = gaps(is_bare.map(bare => week_of_meals(bare)), start)
  for index, bare in is_bare {
    expect bare == found.any(gap => gap.first <= start + index <= gap.last)
  }

  expect found.all(gap => gap.first / 52 == gap.last / 52)
  for at in 1..found.size {
    weeks_between = found[at].first - found[at - 1].last - 1
    expect weeks_between > 0 or (weeks_between == 0 and found[at].first % 52 == 0)
  }
}
