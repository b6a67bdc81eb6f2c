// The pages that tell the player about the crops.
import unicode
import ./calendar
import ./crops { Appetite, Crop, fresh_weeks, habit, preserve_for, sowing_weeks }
import ./wording { weeks }

pub fn overview() -> Text {
  var rows: List<List<Text>> = [
    ["Crop", "Family", "Sow in", "Ripens", "Bears", "Portions", "Keeps", "Preserved", "Frost"],
  ]
  for crop in Crop.all {
    (first, last) = sowing_weeks(crop)
    growth = habit(crop)
    rows.push([
      crop.name,
      crop.family.name,
      "{first}-{last}",
      "{growth.ripens}",
      "{growth.lifespan() - growth.ripens}",
      "{growth.flushes * growth.portions}",
      "{fresh_weeks(crop)}",
      if preserve_for(crop) is some(preserve) { "{preserve.weeks}" } else { "-" },
      crop.hardiness.name,
    ])
  }

  unicode.format_table(rows, [:left, :left, :right, :right, :right, :right, :right, :right])
    + "Times are in weeks, and week 1 begins March. For more, try: almanac leek"
}

table feeding(appetite: Appetite) -> Str {
  -10..=0 => "gives back"
  1..=3   => "needs little"
  4..=6   => "needs some"
  7..=10  => "needs plenty of"
}

pub fn entry(crop: Crop) -> Text {
  (first, last) = sowing_weeks(crop)
  growth = habit(crop)
  bearing = if growth.flushes == 1 {
    "gives up to {growth.portions} portions, which stand in the bed for {weeks(growth.stands)}"
  } else {
    "gives up to {growth.portions} portions a week for {weeks(growth.flushes)}"
  }

  preserved = if preserve_for(crop) is some(preserve) {
    "or for {weeks(preserve.weeks)} when {preserve.name}"
  } else {
    "and can't be preserved"
  }

  """
    {crop.name}: of the {crop.family.name} family, the host of {crop.family.pest}.
    Sow it in {calendar.describe_span(first, last)}.
    After {weeks(growth.ripens)} it {bearing}.
    It {feeding(crop.nitrogen)} nitrogen, and {feeding(crop.potash)} potash.
    {crop.hardiness.description}
    Once picked it keeps for {weeks(fresh_weeks(crop))}, {preserved}.
    """
}

expect entry(:pea) == """
  pea: of the legume family, the host of foot rot.
  Sow it in weeks 1-16 (March to June).
  After 12 weeks it gives up to 11 portions a week for 4 weeks.
  It gives back nitrogen, and needs little potash.
  It stands a frost, but a deep freeze kills it.
  Once picked it keeps for 1 week, or for 44 weeks when dried.
  """

test "the almanac fits a terminal" {
  text = overview() + "\n" + entry(each(Crop.all))
  expect text.lines().all(line => line.size <= 80)
}

// The proofs take the crops' tables as given, so a change to one has to be made here too.
expect overview() == """
  Crop      Family      Sow in  Ripens  Bears  Portions  Keeps  Preserved  Frost
  radish    brassica      1-28       4      3        20      2         26  hardy
  cabbage   brassica      5-16      20     10        80      5         26  hardy
  kale      brassica      9-20      20     15        70      2          -  tough
  broccoli  brassica     14-20      38      7        60      2          -  hardy
  potato    nightshade    8-14      17      6       110     18          -  tender
  tomato    nightshade   10-15      11     10       108      2         40  tender
  onion     allium         1-8      20      4        60     24          -  hardy
  leek      allium        7-16      24     18        60      3          -  tough
  carrot    umbel         3-20      13     10        60      4         20  hardy
  parsnip   umbel         3-10      30     14        60      3         20  tough
  pea       legume        1-16      12      5        44      1         44  hardy
  bean      legume       10-18       9      9        80      2         26  tender
  fava      legume       31-37      28      5        48      1         44  hardy
  spinach   goosefoot     1-28       6      5        32      1          -  hardy
  beet      goosefoot     5-20      11      8        50      4         26  hardy
  zucchini  gourd        10-18       7     13       168      2         26  tender
  squash    gourd        10-15      17      4        70     18          -  tender
  Times are in weeks, and week 1 begins March. For more, try: almanac leek
  """

expect Crop.all.map(crop => crop.nitrogen) == [3, 9, 6, 6, 7, 5, 4, 6, 2, 2, -6, -6, -6, 8, 4, 8, 8]
expect Crop.all.map(crop => crop.potash) == [3, 4, 3, 3, 10, 10, 5, 3, 6, 4, 3, 5, 3, 2, 6, 7, 8]
