test "an empty larder makes a bare week, and one portion doesn't" {
  var larder = Larder()
  expect larder.end_week().is_bare()
  larder.add(:onion, 1)
  expect not larder.end_week().is_bare()
  expect larder.end_week().is_bare()
}

test "spinach is eaten before the onions that were picked earlier" {
  var larder = Larder()
  larder.add(:onion, 30)
  larder.add(:spinach, 10)
  record = larder.end_week()
  expect count_of(record.eaten, :spinach) == 10 and count_of(record.eaten, :onion) == 4
  expect larder.stored.size == 26
}

test "a glut is composted after its last good week" {
  var larder = Larder()
  larder.add(:zucchini, 40)
  expect larder.end_week().spoiled.size == 0
  expect larder.end_week().spoiled.size == 12
  expect larder.end_week().is_bare()
}

test "the oldest portions are preserved, and then they're eaten last" {
  var larder = Larder()
  larder.add(:tomato, 20)
  _ = larder.end_week()
  larder.add(:tomato, 20)
  expect larder.preserve(:tomato, 10) == 10
  record = larder.end_week()
  expect record.eaten.all(portion => portion == Portion { crop: :tomato, good_through: 2 })
  expect record.spoiled.is_empty()
  expect larder.stored.count(portion => portion.good_through == 40) == 10
}

test "a preserve can't be preserved again" {
  var larder = Larder()
  larder.add(:bean, 5)
  expect larder.preserve(:bean, 10) == 5
  expect larder.preserve(:bean, 10) == 0
}

test "a gift is of one crop, and leaves what keeps longest" {
  var larder = Larder()
  larder.add(:bean, 8)
  larder.add(:pea, 3)
  _ = larder.preserve(:bean, 5)
  expect larder.give(:bean, 4) == 4
  expect larder.stored.count(portion => portion.preserve == :salted) == 4
  expect larder.give(:bean, 100) == 4 and larder.stored.size == 3
}

test "the outlook comes true" (harvests: List<(Crop, u8, Bool)>) {
  var larder = Larder()
  for (crop, count, ends_week) in harvests.first_items(8) {
    larder.add(crop, count)
    if ends_week { _ = larder.end_week() }
  }

  outlook = larder.outlook()
  records = List.filled_by(outlook.weeks_fed + 1, _ => larder.end_week())
  expect records[0].spoiled == outlook.spoiling_this_week
  expect records.find_where(record => record.is_bare()) == outlook.weeks_fed
}

// Four fresh portions, which are stored out of order.
fn shuffled_larder(crop: Crop) -> Larder {
  stored = [3, 1, 4, 2].map(week => Portion { crop, good_through: week })
  Larder { stored, this_week: FoodRecord { picked: List.filled(4, crop) } }
}

fn dates(portions: [Portion]) -> List<Week> {
  portions.map(portion => portion.good_through).sorted()
}

test "a batch and a gift take what will spoil first, wherever it's stored" {
  var preserving = shuffled_larder(:beet), giving = shuffled_larder(:beet)
  expect preserving.preserve(:beet, 2) == 2 and dates(preserving.stored) == [3, 4, 25, 25]
  expect giving.give(:beet, 2) == 2 and dates(giving.stored) == [3, 4]
  expect dates(giving.this_week.given) == [1, 2]
}
