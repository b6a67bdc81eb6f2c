import random
import ./almanac
import ./bed { Bed }
import ./game { Game }
import ./helpers { plan_after, planned_game, supposing, typed, wait }
import ./plan_page
import ./weather { Weather }

fn mild_from(now: Week) -> SupposedWeather { supposing(now, _ => :mild) }

test "bare weeks that no sowing can reach are passed over, and may leave no advice" {
  expect to_fill([0, 3], mild_from(0)) is none
  expect to_fill([0, 3, 4, 5], mild_from(0))
    == Advice { bare_week: 4, suggestions: [Suggestion { crop: :radish, first: 0, last: 0 }] }
  expect to_fill([47, 52], mild_from(37)) is none
}

test "with no frost, a suggestion has just the weeks that the almanac's columns allow" {
  row = almanac.overview().lines()[each(1..=17)].words().map(word => Text(word))
  crop = Crop.from_name(row[0]) else panic("the row is a crop's")
  [from, to, ripens, bears] = "{row[2]}-{row[3]}-{row[4]}".split('-')
      .filter_map(word => word.to_int())
    else panic("four numbers")
  for now in 0..52 {
    mild = mild_from(now)
    for wanted in now..now + 52 {
      weeks = List.filled_by(52, offset => now + offset).filter(week => {
        from <= week % 52 + 1 <= to and week + ripens <= wanted < week + ripens + bears
      })

      expect weeks_to_sow(crop, wanted, mild) == weeks
      for at in 1..weeks.size { expect weeks[at] % 52 == weeks[at - 1] % 52 + 1 }
    }
  }
}

// The page's "To fill" line, unwrapped.
fn advice_on(shown: Str) -> Text? {
  shown.replace("\n  ", " ")
    .lines()
    .first_where(line => line.starts_with("To fill"))
    .map(line => Text(line))
}

test "favas aren't suggested in the weather of a year whose deep freeze would kill them" {
  var game = Game(1)
  _ = typed(edit game, "clear 1 2")
  wait(edit game, 52 + 30)
  expect advice_on(typed(edit game, "plan radish 3 1; plan"))
    == "To fill week 7, try: radish in weeks 1-3, fava in week 31, spinach in week 1."
  expect advice_on(typed(edit game, "plan like 1"))
    == "To fill week 7, try: radish in weeks 1-3, spinach in week 1."
}

test "the advice moves on to a later week when the weather would kill all that could fill the first" {
  var game = Game(1)
  _ = typed(edit game, "clear 1 2")
  wait(edit game, 52 + 16)
  _ = typed(edit game, "plan radish 1 17; plan zucchini 2 17; plan radish 3 18; plan bean 4 18")
  _ = typed(edit game, "plan kale 5 20; plan kale 6 20")
  expect advice_on(typed(edit game, "plan")) == "To fill week 3, try: broccoli in week 17."
  expect advice_on(typed(edit game, "plan like 1")) == "To fill week 5, try: radish in week 1."
}

test "tender crops are suggested for the week of the first frost, and for none after it" {
  summer = "plan spinach 3 6; plan pea 4 3; plan zucchini 5 10"
  expect plan_after(1, "{summer}; plan carrot 6 13").contains("""
    To fill week 35, try: cabbage in weeks 6-15, kale in weeks 9-15, potato in
      weeks 13-14, tomato in week 15, leek in weeks 7-11, carrot in weeks 13-20,
      parsnip in weeks 3-5, bean in week 18, spinach in weeks 25-28, beet in weeks
      17-20, zucchini in weeks 16-18, squash in week 15.
    """)
  expect plan_after(1, "{summer}; plan carrot 6 14").contains("""
    To fill week 36, try: cabbage in weeks 7-16, kale in weeks 9-16, leek in
      weeks 7-12, carrot in weeks 14-20, parsnip in weeks 3-6, spinach in weeks
      26-28, beet in weeks 18-20.
    """)
  expect plan_after(1, "{summer}; plan bean 6 18").contains("""
    To fill week 37, try: cabbage in weeks 8-16, kale in weeks 9-17, leek in
      weeks 7-13, carrot in weeks 15-20, parsnip in weeks 3-7, spinach in weeks
      27-28, beet in weeks 19-20.
    """)
}

// 52 weeks of weather, in which a frost or a deep freeze may come at any time.
fn drawn_skies(seed: u32) -> List<Weather> {
  var rng = random.new(seed)
  odds = rng.between(2, 30)
  List.filled_by(52, _ => match rng.below(odds) {
    0 => Weather.deep_freeze
    1 | 2 => :frost
    else => :mild
  })
}

// The page under these skies, which begin with this week's.
fn page_under(game: Game, skies: [Weather]) -> Text {
  plan_page.page(game, supposing(game.week(), week => skies[(week - game.week()) % 52]))
}

// Really grows the crop, and returns the weekends on which it can be picked, counting from 0.
fn pickable_in(take bed: Bed, crop: Crop, sown: Int, skies: [Weather]) -> List<Int> {
  var offsets = List<Int>()
  bed.sow(crop, sown)
  for offset in sown..52 {
    if bed.ripe() > 0 { offsets.push(offset) }
    _ = bed.pass_week(skies[offset])
  }

  offsets
}

// For each of the 52 weeks, the sowings that would really have something to pick in it.
fn sowings_that_bear(game: Game, skies: [Weather]) -> List<List<(Crop, Int)>> {
  var sowings = List.filled(52, List<(Crop, Int)>())
  for crop in Crop.all {
    for sown in 0..52 {
      number = week_of_year(game.week() + sown)
      if not crop.can_be_sown(number) { continue }
      for offset in pickable_in(Bed(game.bed(1).soil), crop, sown, skies) {
        sowings[offset].push((crop, number))
      }
    }
  }

  sowings
}

test "the advice has just the sowings that would really bear, for the first bare week that has any" (
  seed: u32,
  weeks: u8,
) {
  game = planned_game(seed, weeks)
  skies = drawn_skies(seed)
  shown = page_under(game, skies)
  table_row = shown.lines()[10].trim_prefix("Table  ")
  var expected: Text? = none
  for offset, sowings in sowings_that_bear(game, skies) {
    if table_row[offset] != '.' or sowings.is_empty() { continue }
    var runs = List<Text>()
    for run in sowings.chunks_by(sowing => sowing.0) {
      (crop, first) = run[0]
      last = run[run.size - 1].1
      expect last - first + 1 == run.size
      runs.push(
        "{crop.name} in " + if first == last { "week {first}" } else { "weeks {first}-{last}" }
      )
    }

    expected = "To fill week {week_of_year(game.week() + offset)}, try: {runs.join(", ")}."
    break
  }

  expect advice_on(shown) == expected
}

test "entries that meet only frost are held up by it, whatever is in the bed" {
  var game = Game(20)
  _ = typed(edit game, "clear 1 2; next 10; plan tomato 3 10; plan potato 4 8")
  _ = typed(edit game, "plan leek 5 8; plan kale 5 10; plan bean 5 10")
  expect typed(edit game, "plan like 1").contains("""
    Bed 3  tomato (penciled in for week 10): held up by frost
    Bed 4  potato (penciled in for week 8): held up by frost
    Bed 5  leek (sown year 2, week 8): 0 picked; still growing
           kale (penciled in for week 10): no room or time
           bean (penciled in for week 10): held up by frost
    """)
  expect typed(edit game, "plan").contains("""
    Bed 3  tomato (sown year 2, week 10): 0 picked; still growing
    Bed 4  potato (sown year 2, week 8): 0 picked; still growing
    Bed 5  leek (sown year 2, week 8): 0 picked; still growing
           kale (penciled in for week 10): no room or time
           bean (penciled in for week 10): no room or time
    """)
}

test "room and time are never blamed for the only entry in an empty garden" (seed: u32) {
  var game = Game(seed)
  _ = typed(edit game, "clear 1 2")
  for week in 1..=12 {
    wait(edit game, 1)
    for crop in [Crop.radish, :potato, :tomato] {
      var planned = copy game
      shown = typed(edit planned, "plan {crop.name} 3 {week}; plan like 1")
      expect not shown.contains("no room or time")
    }
  }
}

// Whether the crop would really freeze in the week that it's sown.
fn freezes_at_once(take bed: Bed, crop: Crop, sky: Weather) -> Bool {
  bed.sow(crop, 0)
  bed.pass_week(sky) is some(waste) and waste.ending == :frozen
}

test "frost is blamed for just the unsown entries that have no safe weekend on the page" (
  seed: u32,
  weeks: u8,
  cold_spell: u8,
) {
  game = planned_game(seed, weeks)
  var skies = drawn_skies(seed)
  for edit sky in skies[52 - Int(cold_spell) % 53..] { sky = :frost }
  shown = page_under(game, skies)
  stories = shown.split_text("\nBed ").list().last_items(8)
  for entry in game.plan.entries {
    unsown = "{entry.crop.name} (penciled in for week {entry.week % 52 + 1}): "
    reason = stories[entry.bed - 1].cut_text(unsown).1 else continue
    var expected = "held up by frost"
    for offset, sky in skies {
      if game.week() + offset < entry.week { continue }
      if not freezes_at_once(Bed(game.bed(1).soil), entry.crop, sky) {
        expected = "no room or time"
      }
    }

    expect reason.lines()[0] == expected
  }
}
