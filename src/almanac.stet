// The pages that tell the player about the crops.
import unicode
import ./calendar
import ./crops { Appetite, Crop, fresh_weeks, habit, preserve_for, sowing_weeks }
import ./wording { weeks }

pub fn overview() -> Text {
  var rows: List<List<Text>> = [
    ["Crop", "Family", "Sow in", "Ripens", "Bears", "Portions", "Keeps", "Preserved", "Frost"],
  ]
  for crop in Crop.all {
    (first, last) = sowing_weeks(crop)
    growth = habit(crop)
    rows.push([
      crop.name,
      crop.family.name,
      "{first}-{last}",
      "{growth.ripens}",
      "{growth.lifespan() - growth.ripens}",
      "{growth.flushes * growth.portions}",
      "{fresh_weeks(crop)}",
      if preserve_for(crop) is some(preserve) { "{preserve.weeks}" } else { "-" },
      crop.hardiness.name,
    ])
  }

  unicode.format_table(rows, [:left, :left, :right, :right, :right, :right, :right, :right])
    + "Times are in weeks, and week 1 begins March. For more, try: almanac leek"
}

table feeding(appetite: Appetite) -> Str {
  -10..=0 => "gives back"
  1..=3   => "needs little"
  4..=6   => "needs some"
  7..=10  => "needs plenty of"
}

pub fn entry(crop: Crop) -> Text {
  (first, last) = sowing_weeks(crop)
  growth = habit(crop)
  bearing = if growth.flushes == 1 {
    "gives up to {growth.portions} portions, which stand in the bed for {weeks(growth.stands)}"
  } else {
    "gives up to {growth.portions} portions a week for {weeks(growth.flushes)}"
  }

  preserved = if preserve_for(crop) is some(preserve) {
    "or for {weeks(preserve.weeks)} when {preserve.name}"
  } else {
    "and can't be preserved"
  }

  """
    {crop.name}: of the {crop.family.name} family, the host of {crop.family.pest}.
    Sow it in {calendar.describe_span(first, last)}.
    After {weeks(growth.ripens)} it {bearing}.
    It {feeding(crop.nitrogen)} nitrogen, and {feeding(crop.potash)} potash.
    {crop.hardiness.description}
    Once picked it keeps for {weeks(fresh_weeks(crop))}, {preserved}.
    """
}

expect entry(:pea) == """
  pea: of the legume family, the host of foot rot.
  Sow it in weeks 1-16 (March to June).
  After 12 weeks it gives up to 11 portions a week for 4 weeks.
  It gives back nitrogen, and needs little potash.
  It stands a frost, but a deep freeze kills it.
  Once picked it keeps for 1 week, or for 44 weeks when dried.
  """

test "the almanac fits a terminal" {
  text = overview() + "\n" + entry(each(Crop.all))
  expect text.lines().all(line => line.size <= 80)
}
