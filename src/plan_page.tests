import random
import ./bed { Bed }
import ./crops { Crop }
import ./helpers { planned_game, supposing, typed, wait }
import ./notebook
import ./weather { Weather }

fn plan_after(seed: u32, lines: Str) -> Text {
  var game = Game(seed)
  typed(edit game, "{lines}; plan")
}

test "a new garden, with nothing penciled in" {
  expect plan_after(1, "look") == """
    == Plan from year 1, week 1 ==
           Mar Apr May  Jun Jul Aug  Sep Oct Nov  Dec Jan Feb
    Bed 1  ***.................................................
    Bed 2  ----******..........................................
    Bed 3  ....................................................
    Bed 4  ....................................................
    Bed 5  ....................................................
    Bed 6  ....................................................
    Bed 7  ....................................................
    Bed 8  ....................................................
    Table  #+##+#+#+#+.........................................
    (Beds: * ripe, - growing. Table: # full, + something, . bare)
    This supposes usual weather, and that you keep up with the work.

    Gaps: weeks 12-52 (May to February).
    To fill week 12, try: radish in weeks 6-8, spinach in weeks 2-6.

    Bed 1  leek (inherited): 60 picked
    Bed 2  broccoli (inherited): 60 picked
    Bed 3  fallow
    Bed 4  fallow
    Bed 5  fallow
    Bed 6  fallow
    Bed 7  fallow
    Bed 8  fallow
    """
}

test "entries wait for their beds, and one finds no room" {
  lines = "plan spinach 1 6; plan carrot 3 3; plan zucchini 1 15; plan leek 2 8; plan onion 2 4; "
    + "plan kale 3 20; plan potato 4 12; plan bean 5 18; plan fava 4 31"
  expect plan_after(1, lines) == """
    == Plan from year 1, week 1 ==
           Mar Apr May  Jun Jul Aug  Sep Oct Nov  Dec Jan Feb
    Bed 1  ****.------****------************...................
    Bed 2  ----******-----------------------*****************..
    Bed 3  ..-------------*****-------------------*************
    Bed 4  ...........-----------------**----------------------
    Bed 5  .................---------********..................
    Bed 6  ....................................................
    Bed 7  ....................................................
    Bed 8  ....................................................
    Table  #+#####+++.++++#+#+#+###############################
    (Beds: * ripe, - growing. Table: # full, + something, . bare)
    This supposes usual weather, and that you keep up with the work.

    Gaps: week 11 (May).
    To fill week 11, try: radish in weeks 5-7, spinach in weeks 1-5.

    Bed 1  leek (inherited): 60 picked
           spinach (sown year 1, week 6): 32 picked
           zucchini (sown year 1, week 15): 163 picked
    Bed 2  broccoli (inherited): 60 picked
           leek (sown year 1, week 10): 56 picked
           onion (penciled in for week 4): no room or time
    Bed 3  carrot (sown year 1, week 3): 59 picked
           kale (sown year 1, week 20): 60 picked; still growing
    Bed 4  potato (sown year 1, week 12): 102 picked
           fava (sown year 1, week 31): 0 picked; still growing
    Bed 5  bean (sown year 1, week 18): 70 picked; 10 rotted
    Bed 6  fallow
    Bed 7  fallow
    Bed 8  fallow
    """
}

test "a plan that's made partway through a weekend runs on into the next year" {
  lines = "harvest 1 1; sow pea 3; sow radish 4; next; next; "
    + "plan radish 4 1; plan onion 5 2; plan carrot 6 3; give leek 12; weed 7"
  expect plan_after(1, lines) == """
    == Plan from year 1, week 3 ==
             Apr May  Jun Jul Aug  Sep Oct Nov  Dec Jan Feb  Mar
    Bed 1  *...................................................
    Bed 2  --******............................................
    Bed 3  ----------****......................................
    Bed 4  --*...............................................--
    Bed 5  ...................................................-
    Bed 6  -------------******.................................
    Bed 7  ....................................................
    Bed 8  ....................................................
    Table  #+#+#+##+.++++#+#+#.................................
    (Beds: * ripe, - growing. Table: # full, + something, . bare)
    This supposes usual weather, and that you keep up with the work.

    Gaps: week 12 (May), weeks 22-52 (August to February), weeks 1-2 (March).
    To fill week 12, try: radish in weeks 6-8, spinach in weeks 3-6.

    Bed 1  leek (inherited): 60 picked
    Bed 2  broccoli (inherited): 60 picked
    Bed 3  pea (sown year 1, week 1): 44 picked
    Bed 4  radish (sown year 1, week 1): 20 picked
           radish (sown year 2, week 1): 0 picked; still growing
    Bed 5  onion (sown year 2, week 2): 0 picked; still growing
    Bed 6  carrot (sown year 1, week 3): 54 picked
    Bed 7  fallow
    Bed 8  fallow
    """
}

test "a year with no gap, which begins in a frost" {
  lines = "plan spinach 1 6; plan carrot 3 3; plan zucchini 1 15; plan kale 2 14; plan kale 3 20"
  expect plan_after(2, lines) == """
    == Plan from year 1, week 1 ==
           Mar Apr May  Jun Jul Aug  Sep Oct Nov  Dec Jan Feb
    Bed 1  ****.------****------************...................
    Bed 2  ----******...--------------------**************.....
    Bed 3  ..-------------*****-------------------*************
    Bed 4  ....................................................
    Bed 5  ....................................................
    Bed 6  ....................................................
    Bed 7  ....................................................
    Bed 8  ....................................................
    Table  #+##+#+#+#+++++#+#+#+############++++++++#++#++#++++
    (Beds: * ripe, - growing. Table: # full, + something, . bare)
    This supposes usual weather, and that you keep up with the work.

    Gaps: none.

    Bed 1  leek (inherited): 60 picked
           spinach (sown year 1, week 6): 32 picked
           zucchini (sown year 1, week 15): 168 picked
    Bed 2  broccoli (inherited): 60 picked
           kale (sown year 1, week 14): 70 picked
    Bed 3  carrot (sown year 1, week 3): 56 picked
           kale (sown year 1, week 20): 65 picked; still growing
    Bed 4  fallow
    Bed 5  fallow
    Bed 6  fallow
    Bed 7  fallow
    Bed 8  fallow
    """
}

test "crops that are already gone are left out, and the last week has its month's name" {
  lines = "clear 1 2; plan radish 3 2; plan broccoli 4 14; next 9; plan radish 5 1"
  expect plan_after(1, lines) == """
    == Plan from year 1, week 2 ==
              Apr May  Jun Jul Aug  Sep Oct Nov  Dec Jan Feb  Mar
    Bed 1  ....................................................
    Bed 2  ....................................................
    Bed 3  ----*...............................................
    Bed 4  ............--------------------------------------**
    Bed 5  ...................................................-
    Bed 6  ....................................................
    Bed 7  ....................................................
    Bed 8  ....................................................
    Table  ....#+............................................++
    (Beds: * ripe, - growing. Table: # full, + something, . bare)
    This supposes usual weather, and that you keep up with the work.

    Gaps: weeks 2-5 (March to April), weeks 8-51 (April to February).
    To fill week 8, try: radish in weeks 2-4, spinach in week 2.

    Bed 1  fallow
    Bed 2  fallow
    Bed 3  radish (sown year 1, week 2): 20 picked
    Bed 4  broccoli (sown year 1, week 14): 20 picked; still growing
    Bed 5  radish (sown year 2, week 1): 0 picked; still growing
    Bed 6  fallow
    Bed 7  fallow
    Bed 8  fallow
    """
}

test "an entry isn't taken for sown because the player sowed that crop just before making it" {
  expect plan_after(1, "sow onion 3; plan onion 3 1").contains("""
    \n       onion (penciled in for week 1): no room or time
    Bed 4  fallow
    """)
}

test "the sowing may be this year's or next year's, and a long list is wrapped" {
  found = advice.to_fill([60], supposing(30, _ => :mild)) else panic("the week is in reach")
  expect advice_line(found) == """
    To fill week 9, try: radish in weeks 3-5, fava in weeks 31-33, spinach in
      weeks 1-3.
    """
}

// The page's "To fill" line, unwrapped.
fn advice_on(shown: Str) -> Text? {
  shown.replace("\n  ", " ")
    .lines()
    .first_where(line => line.starts_with("To fill"))
    .map(line => Text(line))
}

test "favas aren't suggested in the weather of a year whose deep freeze would kill them" {
  var game = Game(1)
  _ = typed(edit game, "clear 1 2")
  wait(edit game, 52 + 30)
  expect advice_on(typed(edit game, "plan radish 3 1; plan"))
    == "To fill week 7, try: radish in weeks 1-3, fava in week 31, spinach in week 1."
  expect advice_on(typed(edit game, "plan like 1"))
    == "To fill week 7, try: radish in weeks 1-3, spinach in week 1."
}

test "the advice moves on to a later week when the weather would kill all that could fill the first" {
  var game = Game(1)
  _ = typed(edit game, "clear 1 2")
  wait(edit game, 52 + 16)
  _ = typed(edit game, "plan radish 1 17; plan zucchini 2 17; plan radish 3 18; plan bean 4 18")
  _ = typed(edit game, "plan kale 5 20; plan kale 6 20")
  expect advice_on(typed(edit game, "plan")) == "To fill week 3, try: broccoli in week 17."
  expect advice_on(typed(edit game, "plan like 1")) == "To fill week 5, try: radish in week 1."
}

test "tender crops are suggested for the week of the first frost, and for none after it" {
  summer = "plan spinach 3 6; plan pea 4 3; plan zucchini 5 10"
  expect plan_after(1, "{summer}; plan carrot 6 13").contains("""
    To fill week 35, try: cabbage in weeks 6-15, kale in weeks 9-15, potato in
      weeks 13-14, tomato in week 15, leek in weeks 7-11, carrot in weeks 13-20,
      parsnip in weeks 3-5, bean in week 18, spinach in weeks 25-28, beet in weeks
      17-20, zucchini in weeks 16-18, squash in week 15.
    """)
  expect plan_after(1, "{summer}; plan carrot 6 14").contains("""
    To fill week 36, try: cabbage in weeks 7-16, kale in weeks 9-16, leek in
      weeks 7-12, carrot in weeks 14-20, parsnip in weeks 3-6, spinach in weeks
      26-28, beet in weeks 18-20.
    """)
  expect plan_after(1, "{summer}; plan bean 6 18").contains("""
    To fill week 37, try: cabbage in weeks 8-16, kale in weeks 9-17, leek in
      weeks 7-13, carrot in weeks 15-20, parsnip in weeks 3-7, spinach in weeks
      27-28, beet in weeks 19-20.
    """)
}

// 52 weeks of weather, in which a frost or a deep freeze may come at any time.
fn drawn_skies(seed: u32) -> List<Weather> {
  var rng = random.new(seed)
  odds = rng.between(2, 30)
  List.filled_by(52, _ => match rng.below(odds) {
    0 => Weather.deep_freeze
    1 | 2 => :frost
    else => :mild
  })
}

// The page under these skies, which begin with this week's.
fn page_under(game: Game, skies: [Weather]) -> Text {
  page(game, supposing(game.week(), week => skies[(week - game.week()) % 52]))
}

// Really grows the crop, and returns the weekends on which it can be picked, counting from 0.
fn pickable_in(take bed: Bed, crop: Crop, sown: Int, skies: [Weather]) -> List<Int> {
  var offsets = List<Int>()
  bed.sow(crop, sown)
  for offset in sown..52 {
    if bed.ripe() > 0 { offsets.push(offset) }
    _ = bed.pass_week(skies[offset])
  }

  offsets
}

// For each of the 52 weeks, the sowings that would really have something to pick in it.
fn sowings_that_bear(game: Game, skies: [Weather]) -> List<List<(Crop, Int)>> {
  var sowings = List.filled(52, List<(Crop, Int)>())
  for crop in Crop.all {
    for sown in 0..52 {
      number = week_of_year(game.week() + sown)
      if not crop.can_be_sown(number) { continue }
      for offset in pickable_in(Bed(game.bed(1).soil), crop, sown, skies) {
        sowings[offset].push((crop, number))
      }
    }
  }

  sowings
}

test "the advice has just the sowings that would really bear, for the first bare week that has any" (
  seed: u32,
  weeks: u8,
) {
  game = planned_game(seed, weeks)
  skies = drawn_skies(seed)
  shown = page_under(game, skies)
  table_row = shown.lines()[10].trim_prefix("Table  ")
  var expected: Text? = none
  for offset, sowings in sowings_that_bear(game, skies) {
    if table_row[offset] != '.' or sowings.is_empty() { continue }
    var runs = List<Text>()
    for run in sowings.chunks_by(sowing => sowing.0) {
      (crop, first) = run[0]
      last = run[run.size - 1].1
      expect last - first + 1 == run.size
      runs.push(
        "{crop.name} in " + if first == last { "week {first}" } else { "weeks {first}-{last}" }
      )
    }

    expected = "To fill week {week_of_year(game.week() + offset)}, try: {runs.join(", ")}."
    break
  }

  expect advice_on(shown) == expected
}

test "entries that meet only frost are held up by it, whatever is in the bed" {
  var game = Game(20)
  _ = typed(edit game, "clear 1 2; next 10; plan tomato 3 10; plan potato 4 8")
  _ = typed(edit game, "plan leek 5 8; plan kale 5 10; plan bean 5 10")
  expect typed(edit game, "plan like 1").contains("""
    Bed 3  tomato (penciled in for week 10): held up by frost
    Bed 4  potato (penciled in for week 8): held up by frost
    Bed 5  leek (sown year 2, week 8): 0 picked; still growing
           kale (penciled in for week 10): no room or time
           bean (penciled in for week 10): held up by frost
    """)
  expect typed(edit game, "plan").contains("""
    Bed 3  tomato (sown year 2, week 10): 0 picked; still growing
    Bed 4  potato (sown year 2, week 8): 0 picked; still growing
    Bed 5  leek (sown year 2, week 8): 0 picked; still growing
           kale (penciled in for week 10): no room or time
           bean (penciled in for week 10): no room or time
    """)
}

test "room and time are never blamed for the only entry in an empty garden" (seed: u32) {
  var game = Game(seed)
  _ = typed(edit game, "clear 1 2")
  for week in 1..=12 {
    wait(edit game, 1)
    for crop in [Crop.radish, :potato, :tomato] {
      var planned = copy game
      shown = typed(edit planned, "plan {crop.name} 3 {week}; plan like 1")
      expect not shown.contains("no room or time")
    }
  }
}

// Whether the crop would really freeze in the week that it's sown.
fn freezes_at_once(take bed: Bed, crop: Crop, sky: Weather) -> Bool {
  bed.sow(crop, 0)
  bed.pass_week(sky) is some(waste) and waste.ending == :frozen
}

test "frost is blamed for just the unsown entries that have no safe weekend on the page" (
  seed: u32,
  weeks: u8,
  cold_spell: u8,
) {
  game = planned_game(seed, weeks)
  var skies = drawn_skies(seed)
  for edit sky in skies[52 - Int(cold_spell) % 53..] { sky = :frost }
  shown = page_under(game, skies)
  stories = shown.split_text("\nBed ").list().last_items(8)
  for entry in game.plan.entries {
    unsown = "{entry.crop.name} (penciled in for week {entry.week % 52 + 1}): "
    reason = stories[entry.bed - 1].cut_text(unsown).1 else continue
    var expected = "held up by frost"
    for offset, sky in skies {
      if game.week() + offset < entry.week { continue }
      if not freezes_at_once(Bed(game.bed(1).soil), entry.crop, sky) {
        expected = "no room or time"
      }
    }

    expect reason.lines()[0] == expected
  }
}

// The row of a notebook's page that charts the table.
fn notebook_row(game: Game, year: Int) -> Text { notebook.page(game, year).lines()[3] }

// Plays the gardener's jobs under these skies, which begin with this week's.
fn expect_rows_come_true(take game: Game, command: Str, skies: [Weather]) {
  var rows = List.filled_by(8, index => "Bed {index + 1}  ")
  before = copy game
  shown = typed(edit game, command)
  expect game == before and shown.lines().all(line => line.size <= 80)
  now = game.week()
  for offset, weekend in imagine(game, supposing(now, week => skies[week - now])).weekends {
    ripe = game.beds.map(bed => bed.ripe())
    for job in weekend.jobs { _ = game.work(job) }
    for index, bed in game.beds {
      rows[index].add(if ripe[index] > 0 { "*" } else if bed.planting is none { "." } else { "-" })
    }

    _ = game.pass_week(skies[offset], skies[offset + 1])
  }

  two_years = notebook_row(game, now / 52 + 1) + notebook_row(game, now / 52 + 2)
  expect shown.lines()[2..11].join("\n") == rows.join("\n") + "\nTable  {two_years[now % 52..]}"
}

test "doing the gardener's jobs in that weather gives the very rows that the plan showed" (
  seed: u32,
  weeks: u8,
) {
  game = planned_game(seed, weeks)
  now = game.week()
  skies: List<Weather> = [game.weather()] + List.filled_by(52, later => {
    if 5 <= (now + 1 + later) % 52 + 1 <= 34 { Weather.mild } else { Weather.frost }
  })

  expect_rows_come_true(game, "plan", skies)
}

test "the same goes for the weather of each year that has begun" (seed: u32, weeks: u8) {
  game = planned_game(seed, weeks)
  now = game.week()
  for year in 1..=now / 52 + 1 {
    var skies: List<Weather> = [game.weather()], number = now % 52 + 1
    for _ in 0..52 {
      number = if number == 52 { 1 } else { number + 1 }
      week = (year - 1) * 52 + number - 1
      usual: Weather = if 5 <= number <= 34 { :mild } else { :frost }
      skies.push(if week <= now { weather.forecast(seed, week) } else { usual })
    }

    expect_rows_come_true(game, "plan like {year}", skies)
  }
}

// Seed 8 has a late frost in year 1, and a deep freeze in year 2. This leaves its beds fallow until
// the year begins, and then pencils in four crops.
fn penciled_in_year(year: Int) -> Game {
  var game = Game(8)
  _ = typed(edit game, "clear 1 2")
  wait(edit game, (year - 1) * 52)
  _ = typed(edit game, "plan tomato 1 10; plan broccoli 2 14; plan potato 3 12; plan leek 4 12")
  game
}

test "last year's late frost kills the tomatoes that usual weather spares" {
  var game = penciled_in_year(2)
  usual = typed(edit game, "plan")
  expect usual.contains("tomato (sown year 2, week 10): 108 picked\n")
  expect typed(edit game, "plan like 1") == """
    == Plan from year 2, week 1 ==
           Mar Apr May  Jun Jul Aug  Sep Oct Nov  Dec Jan Feb
    Bed 1  .........--.........................................
    Bed 2  .............--------------------------------------*
    Bed 3  ...........-----------------**......................
    Bed 4  ...........------------------------*****............
    Bed 5  ....................................................
    Bed 6  ....................................................
    Bed 7  ....................................................
    Bed 8  ....................................................
    Table  ............................########+#+#+..........+
    (Beds: * ripe, - growing. Table: # full, + something, . bare)
    This supposes year 1's weather, and that you keep up with the work.

    Gaps: weeks 1-28 (March to September), weeks 42-51 (December to February).
    To fill week 5, try: radish in week 1.

    Bed 1  tomato (sown year 2, week 10): 0 picked; killed by frost
    Bed 2  broccoli (sown year 2, week 14): 9 picked; still growing
    Bed 3  potato (sown year 2, week 12): 98 picked
    Bed 4  leek (sown year 2, week 12): 55 picked
    Bed 5  fallow
    Bed 6  fallow
    Bed 7  fallow
    Bed 8  fallow
    """
  expect typed(edit game, "plan") == usual and game == penciled_in_year(2)
}

test "a year that hasn't begun gets the notebook's reply" {
  var game = Game(8)
  wait(edit game, each(0, 51))
  year = each(2, 4, Int.max_value())
  expect typed(edit game, "{each("plan like", "notebook")} {year}") == "Year {year} hasn't begun."
}

test "a year that isn't over has usual weather for the weeks to come, and the page says so" {
  var game = penciled_in_year(2)
  supposes = "This supposes year 2's weather, and that you keep up with the work."
  stands_in = "That year isn't over, so usual weather stands in for"

  // So there's no sign of the deep freeze that's coming.
  var expected = typed(edit game, "plan").lines().map(line => Text(line))
  expected[12] = "{supposes}\n{stands_in} weeks 2-52."
  expect typed(edit game, "plan like 2") == expected.join("\n")

  wait(edit game, 50)
  expect typed(edit game, "plan like 2").contains("\n{supposes}\n{stands_in} week 52.\n\n")
  expect typed(edit game, "next; plan like 2").contains("\n{supposes}\n\n")
}

test "partway through a year, the weather goes round to week 1, and this week keeps its own" {
  var game = penciled_in_year(2)
  expect typed(edit game, "next 9; next 3; next 2; next 1; sow tomato 1; plan like 1") == """
    == Plan from year 2, week 10 ==
               Jun Jul Aug  Sep Oct Nov  Dec Jan Feb  Mar Apr May
    Bed 1  --..................................................
    Bed 2  ....--------------------------------------******....
    Bed 3  ..-----------------**...............................
    Bed 4  ..------------------------*****.....................
    Bed 5  ....................................................
    Bed 6  ....................................................
    Bed 7  ....................................................
    Bed 8  ....................................................
    Table  ...................######+#+#+#+..........++++++....
    (Beds: * ripe, - growing. Table: # full, + something, . bare)
    This supposes year 1's weather, and that you keep up with the work.

    Gaps: weeks 10-28 (May to September), weeks 42-51 (December to February),
      weeks 6-9 (April to May).
    To fill week 14, try: radish in week 10.

    Bed 1  tomato (sown year 2, week 10): 0 picked; killed by frost
    Bed 2  broccoli (sown year 2, week 14): 54 picked
    Bed 3  potato (sown year 2, week 12): 97 picked
    Bed 4  leek (sown year 2, week 12): 55 picked
    Bed 5  fallow
    Bed 6  fallow
    Bed 7  fallow
    Bed 8  fallow
    """

  // Year 1's frost came in week 11, which is mild this year.
  expect typed(edit game, "next; plan like 1") == """
    == Plan from year 2, week 11 ==
              Jun Jul Aug  Sep Oct Nov  Dec Jan Feb  Mar Apr May
    Bed 1  ----------*********.................................
    Bed 2  ...--------------------------------------******.....
    Bed 3  .-----------------**................................
    Bed 4  .------------------------******.....................
    Bed 5  ....................................................
    Bed 6  ....................................................
    Bed 7  ....................................................
    Bed 8  ....................................................
    Table  ..........++++++++#######+#+#+#+.........++++++.....
    (Beds: * ripe, - growing. Table: # full, + something, . bare)
    This supposes year 1's weather, and that you keep up with the work.

    Gaps: weeks 11-20 (May to July), weeks 43-51 (December to February), weeks
      6-10 (April to May).
    To fill week 15, try: radish in week 11.

    Bed 1  tomato (sown year 2, week 10): 99 picked
    Bed 2  broccoli (sown year 2, week 14): 54 picked
    Bed 3  potato (sown year 2, week 12): 97 picked
    Bed 4  leek (sown year 2, week 12): 55 picked
    Bed 5  fallow
    Bed 6  fallow
    Bed 7  fallow
    Bed 8  fallow
    """
}

test "one year's weather kills the tomatoes, and another's the broccoli" {
  var game = penciled_in_year(2)
  _ = typed(edit game, "next 9; next 3; next 2; next 1; sow tomato 1; next; clear 1")
  _ = typed(
    edit game,
    "unplan broccoli 2; unplan potato 3; unplan leek 4; next 42; next 33; next 32",
  )
  _ = typed(edit game, "plan tomato 1 10; plan broccoli 2 14; plan potato 3 12; plan leek 4 12")
  expect typed(edit game, "plan like 1") == """
    == Plan from year 3, week 1 ==
           Mar Apr May  Jun Jul Aug  Sep Oct Nov  Dec Jan Feb
    Bed 1  .........--.........................................
    Bed 2  .............--------------------------------------*
    Bed 3  ...........-----------------**......................
    Bed 4  ...........------------------------*****............
    Bed 5  ....................................................
    Bed 6  ....................................................
    Bed 7  ....................................................
    Bed 8  ....................................................
    Table  ............................########+#+#...........+
    (Beds: * ripe, - growing. Table: # full, + something, . bare)
    This supposes year 1's weather, and that you keep up with the work.

    Gaps: weeks 1-28 (March to September), weeks 41-51 (December to February).
    To fill week 5, try: radish in week 1.

    Bed 1  tomato (sown year 3, week 10): 0 picked; killed by frost
    Bed 2  broccoli (sown year 3, week 14): 9 picked; still growing
    Bed 3  potato (sown year 3, week 12): 98 picked
    Bed 4  leek (sown year 3, week 12): 54 picked
    Bed 5  fallow
    Bed 6  fallow
    Bed 7  fallow
    Bed 8  fallow
    """
  expect typed(edit game, "PLAN LIKE 2") == """
    == Plan from year 3, week 1 ==
           Mar Apr May  Jun Jul Aug  Sep Oct Nov  Dec Jan Feb
    Bed 1  .........-----------*********.......................
    Bed 2  .............----------------------------...........
    Bed 3  ...........-----------------***.....................
    Bed 4  ...........------------------------*******..........
    Bed 5  ....................................................
    Bed 6  ....................................................
    Bed 7  ....................................................
    Bed 8  ....................................................
    Table  ....................++++++++########+#+#+#+.........
    (Beds: * ripe, - growing. Table: # full, + something, . bare)
    This supposes year 2's weather, and that you keep up with the work.

    Gaps: weeks 1-20 (March to July), weeks 44-52 (January to February).
    To fill week 5, try: radish in week 1.

    Bed 1  tomato (sown year 3, week 10): 108 picked
    Bed 2  broccoli (sown year 3, week 14): 0 picked; killed by frost
    Bed 3  potato (sown year 3, week 12): 103 picked
    Bed 4  leek (sown year 3, week 12): 56 picked
    Bed 5  fallow
    Bed 6  fallow
    Bed 7  fallow
    Bed 8  fallow
    """
}
