import random
import ./helpers { busy_game, busy_weekend, seed_where, typed, wait }

test "a list of jobs stops at the first that's refused" {
  var game = Game(1)
  expect typed(edit game, "sow pea 3 1 4") == """
    You sow pea in bed 3, to ripen in week 13 (May).
    Bed 1 is in use. Harvest it to the end, or clear it.
    (3 hours left)
    """
  expect game.bed(4).planting is none

  // The job before the refusal stays done, and only that one is paid for.
  var expected = Game(1)
  _ = expected.work(:sow(3, :pea))
  expect game == expected
}

test "each refusal is explained, and costs no time" {
  (line, reason) = each(
    ("sow tomato 3", "The time to sow tomato is weeks 10-15 (May to June)."),
    ("weed 3", "Bed 3 has no weeds."),
    ("harvest 3", "Bed 3 is empty."),
    ("harvest 2", "Nothing is ripe in bed 2."),
    ("clear 3", "Bed 3 is empty."),
    ("preserve leek", "There's no way to preserve leek."),
    ("preserve pea", "There's no fresh pea in the larder."),
    ("give pea", "There's no fresh pea in the larder."),
    ("give pea 1", "There's no pea in the larder."),
  )
  var game = Game(1)
  expect typed(edit game, line) == "{reason}\n(4 hours left)"
}

test "compost is spread until none is ready, and the bed's page shows it" {
  var game = Game(1)
  expect typed(edit game, "compost 7 7 7") == """
    You spread compost on bed 7.
    You spread compost on bed 7.
    No compost is ready. The heap rots only in growing weather.
    (2 hours left)
    """
  expect typed(edit game, "look 7") == """
    Bed 7: empty.
    Nitrogen 94, potash 70, weed seeds 49. Weeds cover 0%.
    Pests: root fly 6%.
    """
}

test "help is promised with the gift that earns it, and then it comes" {
  var game = Game(1)
  _ = typed(edit game, "harvest 1")
  expect typed(edit game, "give leek 14").starts_with("You give away 14 leek.\n")
  expect typed(edit game, "give leek 1").starts_with("You give away 1 leek. A neighbor will help")
  expect typed(edit game, "next").contains("with a neighbor's help")
}

test "the week's report says what spoiled" {
  var game = Game(1)
  _ = typed(edit game, "harvest 1 1 1")
  for _ in 0..2 { expect not typed(edit game, "next").contains("Spoiled") }
  expect typed(edit game, "next").contains("\n  Spoiled and composted: 18 leek.\n")
}

test "sowing says so if this week's frost will kill the crop" {
  is_frosty = each(true, false)
  var game = Game(seed_where(seed => (weather.forecast(seed, 7) == :frost) == is_frosty))
  wait(edit game, 7)
  expect typed(edit game, "sow potato 3").contains("kill it.") == is_frosty
  expect typed(edit game, "next").contains("The potato in bed 3 froze to death.") == is_frosty
}

test "radishes go from seed to pickle, neighbor and table" {
  var game = Game(1)
  _ = typed(edit game, "sow radish 3")
  wait(edit game, 4)
  expect typed(edit game, "harvest 3")
    .starts_with("You pick 20 radish from bed 3, which is now free.")
  expect typed(edit game, "give radish 15")
    .starts_with("You give away 15 radish. A neighbor will help")
  expect typed(edit game, "preserve radish")
    .starts_with("You put up 5 portions of pickled radish, good for 26 weeks.")
  expect typed(edit game, "give radish").starts_with("There's no fresh radish in the larder.")
  text = typed(edit game, "next")
  expect text.starts_with("Week 5. You ate only 5 portions: pickled radishes on rice (3).")
  expect text.contains("with a neighbor's help")
}

test "several weeks pass only until something needs the player" {
  var game = Game(1)
  _ = typed(edit game, "harvest 1")
  _ = typed(edit game, "next 9223372036854775807")
  expect game.week() == 2
}

test "several weeks are the same as single ones, up to the first with news, a warning or a new year" {
  var stops = Set<Text>()
  for week in 0..104 by 3 {
    var game = busy_game(1, week), stepped = copy game, reasons = List<Text>()
    for _ in 0..4 {
      lines = typed(edit stepped, "next").lines().map(line => Text(line))
      if lines.any(line => line.starts_with("  The ")) { reasons.push("news") }
      if lines.any(line => line.starts_with("! ")) { reasons.push("warning") }
      if stepped.week() % 52 == 0 { reasons.push("year") }
      if not reasons.is_empty() { break }
    }

    _ = typed(edit game, "next 4")
    expect game == stepped
    stops.add(reasons.join(" and "))
  }

  // Each reason was seen by itself, and so was a run with none.
  expect stops.has(each("news", "warning", "year", ""))
}

// In week 5, with two weeks of leeks in the larder and the first broccoli ripe in bed 2.
fn game_with_broccoli() -> Game {
  var game = Game(1)
  _ = typed(edit game, "next 4; next 3; next 2; next; harvest 1 1; clear 1")
  game
}

const broccoli_warning = "\n! The broccoli in bed 2 needs picking: 10 will rot this week."

test "several weeks stop before fruit rots, and picking saves it" {
  var game = game_with_broccoli()
  expect typed(edit game, "next 9").ends_with(broccoli_warning) and game.week() == 6
  _ = typed(edit game, "harvest 2")
  expect not typed(edit game, "look").contains("\n! ")
  expect not typed(edit game, "next").contains("needs picking")
}

test "rot is announced with no hours left, and a week still passes" {
  var game = game_with_broccoli()
  _ = typed(edit game, "next 9")
  expect typed(edit game, "weed 3 4").ends_with("(0 hours left)")
  expect typed(edit game, "look").ends_with(broccoli_warning)
  expect typed(edit game, "next 9").contains("The broccoli in bed 2 needs picking: 10 rotted.")
  expect game.week() == 7
}

test "each plant's warning has its own number, between those about the table and the weeds" {
  var game = Game(1)
  _ = typed(edit game, "clear 1 2; next 12; sow zucchini 3; sow bean 4")
  expect typed(edit game, "next 9; next 5; next 4; next 3; next 2; next")
    .ends_with("! The zucchini in bed 3 needs picking: 14 will rot this week.")
  expect typed(edit game, "harvest 3; next")
    .contains("! The zucchini in bed 3 needs picking: 7 will rot this week.")
  text = typed(edit game, "next")
  expect text.contains("The zucchini in bed 3 needs picking: 7 rotted.") and text.ends_with("""
    ! The table will be bare this week unless you harvest something.
    ! The zucchini in bed 3 needs picking: 13 will rot this week.
    ! The bean in bed 4 needs picking: 10 will rot this week.
    ! Weeds are about to set seed in bed 2.
    """)
}

fn crop_warnings(page: Str, number: BedNumber) -> List<Str> {
  page.lines().filter(line => {
    line.starts_with("! ") and not line.starts_with("! Weeds") and line.contains("in bed {number}")
  })
}

fn Game.rotted_in(self, number: BedNumber) -> Int {
  @bed(number).history.sum(past => past.planting.rotted) + (@bed(number).planting?.rotted else 0)
}

test "no ripe food is lost without a warning on a page that was shown, and its number comes true" (
  seed: u32,
) {
  var game = Game(seed), rng = random.new(seed), page = typed(edit game, "look")
  while game.week() < 2 * 52 {
    on_arrival = copy page
    if rng.below(4) == 0 {
      busy_weekend(edit game, edit rng)
      page = typed(edit game, "look")
    }

    before = copy game
    next_page = typed(edit game, "next 9")
    expect game.unpicked[before.unpicked.size..].all(loss => loss.week == before.week())
    for number in 1..=8 {
      lost = game.rotted_in(number) - before.rotted_in(number)
      told = crop_warnings(page, number)
      expect told.size <= 1
      if lost > 0 {
        expect told.size == 1 and crop_warnings(on_arrival, number).size == 1
      }

      if told is [line] and line.contains("will rot") {
        expect lost > 0 and line.ends_with(": {lost} will rot this week.")
      }
    }

    page = next_page
  }
}

test "each piece of news names its bed, in the week that it happens" {
  var game = Game(1), news = List<Text>()
  _ = typed(edit game, "sow spinach 3")
  for _ in 0..12 {
    for line in typed(edit game, "next").lines() {
      if line.starts_with("  The ") { news.push("{game.week()}: {line.trim()}") }
    }
  }

  expect news == [
    "4: The broccoli in bed 2 is ripe.",
    "5: The leek in bed 1 is over, with 60 unpicked.",
    "6: The spinach in bed 3 is ripe.",
    "7: The broccoli in bed 2 needs picking: 10 rotted.",
    "8: The broccoli in bed 2 needs picking: 10 rotted.",
    "9: The broccoli in bed 2 needs picking: 10 rotted.",
    "9: The spinach in bed 3 needs picking: 8 rotted.",
    "11: The broccoli in bed 2 is over, with 30 unpicked.",
    "11: The spinach in bed 3 is over, with 24 unpicked.",
  ]
}

test "the notebook opens when the year ends" {
  var game = Game(1), text = ""
  while game.week() < 52 { text = typed(edit game, "next 100") }
  expect game.week() == 52 and text.contains("The table was bare for 52 of 52 weeks")
  expect typed(edit game, "notebook 3") == "Year 3 hasn't begun."
}

test "the help, word for word" {
  var game = Game(1)
  expect typed(edit game, "help") == """
    sow CROP BED...       sow an empty bed (1 hour, or 2 if it's overgrown)
    weed BED...           pull the weeds (1 hour, or 2 if it's overgrown)
    compost BED...        spread a barrow of compost (1 hour)
    harvest [BED...]      pick a basket (1 hour); by itself, from each ripe bed
    clear BED...          pull up a crop and compost it (1 hour)
    preserve CROP...      preserve a batch, so that it keeps for months (1 hour)
    give CROP [N]         give a neighbor N portions, or all that's fresh
    next [N]              let a week pass, or up to N if nothing needs you
    plan [CROP BED WEEK]  pencil in a sowing; by itself, see the year ahead
    plan like YEAR        see the year ahead in the weather that you had in YEAR
    unplan CROP BED       rub out a sowing that you penciled in
    look [BED]            see the garden, or one bed and its history
    soil                  compare the beds' nutrients, weed seeds and pests
    larder                see what's stored, and how long it will last
    almanac [CROP]        read about the crops
    notebook [YEAR]       read a year's gluts, gaps and bed histories
    help                  see this list
    quit                  leave the garden

    Name a bed or a crop twice to do the job twice. You can type n for next.
    A basket holds 20 portions, and a batch 20. The family eats up to 14 a week.
    Give away 15 portions in a week, and a neighbor helps for an hour in the next.
    Frost can come until week 12 and from week 31, and a deep freeze in winter.
    A pest multiplies while its host family grows in a bed, so rotate your crops.
    """
}

test "the help lists `plan` and `unplan`" {
  var game = Game(1)
  expect typed(edit game, "help").contains(each("\nplan [CROP BED WEEK]  ", "\nunplan CROP BED  "))
}

test "the help gives `plan like` a line of its own" {
  var game = Game(1)
  lines = typed(edit game, "help").lines().map(line => Text(line))
  expect lines.count(line => line.starts_with("plan like YEAR  ")) == 1
  expect lines.all(line => line.size <= 80)
}

test "the almanac tells of every crop, or of the one that's named" {
  var game = Game(1)
  expect typed(edit game, "almanac") == almanac.overview()
  expect typed(edit game, "Almanac POTATOES") == """
    potato: of the nightshade family, the host of eelworm.
    Sow it in weeks 8-14 (April to June).
    After 17 weeks it gives up to 110 portions, which stand in the bed for 6 weeks.
    It needs plenty of nitrogen, and needs plenty of potash.
    Any frost kills it.
    Once picked it keeps for 18 weeks, and can't be preserved.
    """
  expect typed(edit game, "almanac leeks") == """
    leek: of the allium family, the host of white rot.
    Sow it in weeks 7-16 (April to June).
    After 24 weeks it gives up to 60 portions, which stand in the bed for 18 weeks.
    It needs some nitrogen, and needs little potash.
    It stands any winter.
    Once picked it keeps for 3 weeks, and can't be preserved.
    """
}

test "every command is answered in lines that fit a terminal" (seed: u32, moves: List<Command>) {
  var game = Game(seed)
  for command in moves {
    text = reply(edit game, command)
    expect not text.is_blank() and text.lines().all(line => line.size <= 80)
  }
}

test "the pages fit a terminal in every week of a generous player's twelve years" {
  seed = u32(each(0..4))
  var game = Game(seed), rng = random.new(seed)
  for week in 0..12 * 52 {
    busy_weekend(edit game, edit rng)
    gift = "give {game.larder.stored.last()?.crop.name else "leek"} 15"
    for command in ["larder", gift, "soil", "look {week % 8 + 1}", "next"] {
      expect typed(edit game, command).lines().filter(line => line.size > 80) == []
    }
  }
}

test "the garden, the survey and a bed's page all show what years of one crop have done" {
  var game = Game(1)
  for week in 0..3 * 52 {
    if week % 52 == 12 { _ = typed(edit game, "sow carrot 3; sow cabbage 4") }
    _ = typed(edit game, "next")
  }

  expect typed(edit game, "look").contains("60%  low K, root fly\n")
  expect typed(edit game, "look").contains("81%  low N\n")
  expect typed(edit game, "soil").starts_with("""
    Bed                      1    2    3   4    5    6    7    8
    Nitrogen (N)            64   59   48  21   55   76   74   74
    Potash (K)              76   65   30  46   65   54   49   74
    Weed seeds             100  100   39  83  100  100  100  100
    clubroot (brassica)     0%   1%   0%  9%   0%   0%   0%   0%
    """)
  expect typed(edit game, "look 3").starts_with("""
    Bed 3: empty.
    Nitrogen 48, potash 30, weed seeds 39. Weeds cover 60%.
    Pests: root fly 63%.
    """)
  expect typed(edit game, "look 4")
    .contains("\nPests: clubroot 9%.\n- cabbage (sown year 1, week 13)")
}
