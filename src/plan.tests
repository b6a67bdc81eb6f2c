import random
import ./game { Game }
import ./helpers { busy_game, planned_game, typed }

fn listed(game: Game) -> Text {
  game.plan.entries.map(entry => "{entry.crop.name} {entry.bed} {entry.week + 1}").join(", ")
}

test "an entry is for the next time that its week comes, even if the bed is in use" {
  var game = Game(1)
  _ = typed(edit game, "next; next")
  expect typed(edit game, "plan carrot 1 3") == "You pencil in carrot for bed 1, in year 1, week 3."
  expect typed(edit game, "plan fava 2 37") == "You pencil in fava for bed 2, in year 1, week 37."
  expect typed(edit game, "plan onion 5 2") == "You pencil in onion for bed 5, in year 2, week 2."
  expect listed(game) == "carrot 1 3, fava 2 37, onion 5 54"
}

test "a second entry moves the first, unless its week is out of season" {
  var game = Game(1)
  _ = typed(edit game, "plan leek 3 7; plan leek 4 7; plan leek 3 16")
  expect typed(edit game, "plan leek 3 {each(6, 17)}")
    == "The time to sow leek is weeks 7-16 (April to June)."
  expect listed(game) == "leek 4 7, leek 3 16"
}

test "entries are ordered by date, then bed, then the almanac" {
  var game = Game(1)
  _ = typed(
    edit game,
    "next; plan radish 1 1; plan radish 2 3; plan pea 4 2; plan radish 4 2; plan spinach 3 2",
  )
  expect listed(game) == "spinach 3 2, radish 4 2, pea 4 2, radish 2 3, radish 1 53"
}

test "rubbing out takes just that crop's entry from just that bed" {
  var game = Game(1)
  _ = typed(edit game, "plan pea 4 1; plan radish 4 1; plan pea 5 1")
  expect typed(edit game, "unplan pea 4") == "You rub out pea for bed 4."
  expect typed(edit game, "unplan pea 4") == "No pea is penciled in for bed 4."
  expect listed(game) == "radish 4 1, pea 5 1"
}

test "an entry that's made and rubbed out leaves the game as it was" {
  var game = busy_game(1, each(0, 30, 70))
  _ = typed(edit game, "harvest; harvest")
  before = copy game
  _ = typed(edit game, "plan pea 4 9; unplan pea 4")
  expect game == before
}

fn warnings_on(page: Str) -> List<Str> { page.lines().filter(line => line.starts_with("! ")) }

test "each due entry has a warning, after all the others, even if its bed is in use" {
  var game = Game(1)
  _ = typed(edit game, "plan pea 4 1; plan radish 4 1; plan onion 1 1; plan spinach 3 1")
  expect typed(edit game, "look").ends_with("""
    ! The table will be bare this week unless you harvest something.
    ! It's time to sow onion in bed 1.
    ! It's time to sow spinach in bed 3.
    ! It's time to sow radish in bed 4.
    ! It's time to sow pea in bed 4.
    """)
  expect typed(edit game, "plan spinach 3 2; unplan pea 4; look").ends_with("""
    ! The table will be bare this week unless you harvest something.
    ! It's time to sow onion in bed 1.
    ! It's time to sow radish in bed 4.
    """)
}

test "the warning comes with no hours left, and after the one about spoiling" {
  var game = Game(1)
  page = typed(edit game, "harvest 1 1 1; plan pea 3 3; next; next; weed 3 4 5; look")
  expect game.hours_left == 0
  expect warnings_on(page)
    == ["! More than you can eat will spoil: 18 leek.", "! It's time to sow pea in bed 3."]
}

test "several weeks stop at a due entry, which waits out a frost and ends with its season" {
  var game = Game(1)
  _ = typed(edit game, "clear 1 2; plan onion 3 7; plan pea 4 3; plan potato 5 8")
  expect typed(edit game, "sow pea 4") == """
    You sow pea in bed 4, to ripen in week 13 (May).
    That rubs out the pea penciled in for week 3.
    (1 hour left)
    """
  expect warnings_on(typed(edit game, "next 12")) == ["! It's time to sow onion in bed 3."]
  expect game.week() + 1 == 7
  expect warnings_on(typed(edit game, "next 12")) == ["! It's time to sow onion in bed 3."]
  expect game.week() + 1 == 8 and game.weather() == :frost
  expect warnings_on(typed(edit game, "next 12")) == ["! It's time to sow potato in bed 5."]
  expect game.week() + 1 == 9 and listed(game) == "potato 5 8"
  expect game.bed(3).planting is none and game.bed(5).planting is none
  expect warnings_on(typed(edit game, "sow potato 5; next 3")).is_empty()
  expect game.week() + 1 == 12 and listed(game) == ""
}

test "a sowing rubs out only this year's entry for that crop and bed, and only if it's done" {
  var game = Game(1)
  _ = typed(
    edit game,
    "next; plan radish 1 2; plan radish 3 9; plan pea 3 9; plan radish 4 9; plan radish 5 1",
  )
  _ = typed(edit game, "sow radish 3 5 1")
  expect listed(game) == "radish 1 2, pea 3 9, radish 4 9, radish 5 53"
}

test "a sowing says so when it rubs out an entry whose week hasn't come, and only then" {
  var game = Game(1)
  _ = typed(edit game, "plan radish 1 20; plan radish 3 20; plan radish 4 1; plan radish 5 2")
  expect typed(edit game, "plan leek 3 9; sow radish 3 4 5 1") == """
    You sow radish in bed 3, to ripen in week 5 (April).
    That rubs out the radish penciled in for week 20.
    You sow radish in bed 4, to ripen in week 5 (April).
    You sow radish in bed 5, to ripen in week 5 (April).
    That rubs out the radish penciled in for week 2.
    Bed 1 is in use. Harvest it to the end, or clear it.
    (1 hour left)
    """
  expect listed(game) == "leek 3 9, radish 1 20"
  expect typed(edit game, "next; plan radish 6 1; sow radish 6") == """
    You sow radish in bed 6, to ripen in week 6 (April).
    (2 hours left)
    """
  expect listed(game) == "leek 3 9, radish 1 20, radish 6 53"
}

test "a sowing's reply is the same as with no plan, but for a line on each later entry that's gone" (
  seed: u32,
  weeks: u8,
) {
  game = planned_game(seed, weeks)
  var no_plan = copy game
  for entry in game.plan.entries { _ = no_plan.rub_out(entry.bed, entry.crop) }
  for crop in Crop.all {
    for bed in 1..=8 {
      lines = "clear {bed}; sow {crop.name} {bed}"
      var planned = copy game, unplanned = copy no_plan
      reply = typed(edit planned, lines)
      var expected = typed(edit unplanned, lines).lines().map(line => Text(line))
      for entry in game.plan.entries {
        if entry.week <= game.week() or planned.plan.entries.has(entry) { continue }
        notice = "That rubs out the {entry.crop.name} penciled in for week {entry.week % 52 + 1}."
        expected.insert(expected.size - 1, notice)
      }

      expect reply == expected.join("\n")
    }
  }
}

test "next year's entry sits out the rest of this season, and is due through all of its own" {
  var game = Game(1), due_in = List<Int>()
  _ = typed(edit game, "next; next; next; next; next; next; plan onion 3 6")
  while game.week() < 3 * 52 {
    if typed(edit game, "next").contains("time to sow") { due_in.push(game.week() + 1) }
    expect game.plan.entries.is_empty() == (game.week() + 1 > 52 + 8)
  }

  expect due_in == [52 + 6, 52 + 7, 52 + 8]
}

// A slow model of NOTES.md's rules for entries: the date of each bed's entry for each crop.
type Dates = Map<(Int, Crop), Int>

fn model_warnings(dates: Dates, week: Int, sky: Weather) -> List<Text> {
  var found = List<Text>()
  for date in week / 52 * 52..=week {
    for bed in 1..=8 {
      for crop in Crop.all {
        if dates.get((bed, crop)) == date and not kills(sky, crop.hardiness) {
          found.push("! It's time to sow {crop.name} in bed {bed}.")
        }
      }
    }
  }

  found
}

test "in drawn games, the warnings are the model's, and no later weekend with one is passed" (
  seed: u32,
) {
  var game = Game(seed), rng = random.new(seed), dates = Dates()
  while game.week() < 2 * 52 {
    now = game.week()
    (bed, crop) = (rng.between(2, 4), [Crop.radish, :potato, :onion, :fava][rng.below(4)])
    (first, last) = crops.sowing_weeks(crop)
    match rng.below(10) {
      0..=2 => {
        week = rng.between(max(first - 1, 1), last + 1)
        _ = typed(edit game, "plan {crop.name} {bed} {week}")
        if first <= week <= last {
          dates[(bed, crop)] = now / 52 * 52 + week - 1 + if week - 1 < now % 52 { 52 } else { 0 }
        }
      }
      3 => expect typed(edit game, "unplan {crop.name} {bed}").starts_with("You rub out")
        == (dates.swap_remove((bed, crop)) is not none)
      4..=5 => if typed(edit game, "sow {crop.name} {bed}").starts_with("You sow") {
        dates.retain((key, date) => key != (bed, crop) or date / 52 != now / 52)
      }
      else => {
        _ = typed(edit game, "next 9")
        for week in now + 1..=game.week() {
          dates.retain((key, date) => week < date / 52 * 52 + crops.sowing_weeks(key.1).1)
          if week < game.week() {
            expect model_warnings(dates, week, weather.forecast(seed, week)).is_empty()
          }
        }
      }
    }

    shown = typed(edit game, "look")
      .lines()
      .filter_map(line => if line.contains("time to sow") { some(Text(line)) } else { none })
    expect shown == model_warnings(dates, game.week(), game.weather())
  }
}
