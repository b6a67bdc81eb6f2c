import random
import ./helpers { busy_weekend, seed_where, typed, wait, wait_until }

test "the first weekend" {
  expect garden(Game(1)) == """
    == Year 1, week 1 (March): mild, 4 hours to work ==
    Bed  Crop                             Health  Weeds  Soil
      1  leek      60 ripe, 5 weeks left    100%     0%
      2  broccoli  ripe in 4 weeks          100%     0%
      3  -                                           0%
      4  -                                           0%
      5  -                                           0%
      6  -                                           0%
      7  -                                           0%
      8  -                                           0%
    Larder: empty. Compost: 2 barrows.
    To sow now: radish, onion, pea, spinach.
    ! The table will be bare this week unless you harvest something.
    """
}

test "the heading gives the weather that the week will have, and the hours that are left" {
  var game = Game(1)
  for week in 0..2 * 52 {
    _ = game.work(:weed(3)) catch _ { 0 }
    title = weather.forecast(1, week).title
    expect garden(game).starts_with("== {date(week)}: {title}, {hours(game.hours_left)} to work ==")
    wait(edit game, 1)
  }
}

test "the larder shows what will spoil, and so does a warning" {
  var game = Game(1)
  for _ in 0..3 { _ = game.work(:harvest(1)) }
  expect warnings(game).is_empty()
  wait(edit game, 2)
  expect warnings(game) == ["More than you can eat will spoil: 18 leek."]
  expect larder_page(game) == """
    Food  Portions  Good for
    leek        32  1 week
    In all, 32 portions, food for 1 week.
    The family eats up to 14 a week, from the top of this list.
    """
}

test "a crop's last weekend is announced" {
  var game = Game(1)
  wait(edit game, 4)
  expect warnings(game).has("It's the last weekend to pick the leek in bed 1.")
  wait(edit game, 1)
  expect bed_page(1, game.bed(1)).ends_with("- leek (inherited): 0 picked; 60 rotted")
}

test "a killing frost is announced in time to pick" {
  var game = Game(seed_where(seed => weather.forecast(seed, 30) == :frost))
  wait(edit game, 17)
  _ = game.work(:sow(3, :zucchini))
  wait(edit game, 13)
  expect warnings(game).has("This week's frost will kill the zucchini in bed 3.")
  expect game.work(:harvest(3)) > 0
  wait(edit game, 1)
  expect game.bed(3).history[0].ending == :frozen
}

fn warnings_about(game: Game, plant: Str) -> List<Text> {
  warnings(game).filter(warning => warning.contains(plant))
}

test "fruit that's about to rot is announced, but not once the plant has stopped bearing" {
  var game = Game(1), announced = List<Text>()
  for week in 1..=12 {
    for warning in warnings_about(game, "broccoli") { announced.push("{week}: {warning}") }
    wait(edit game, 1)
  }

  expect announced == [
    "7: The broccoli in bed 2 needs picking: 10 will rot this week.",
    "8: The broccoli in bed 2 needs picking: 10 will rot this week.",
    "9: The broccoli in bed 2 needs picking: 10 will rot this week.",
    "11: It's the last weekend to pick the broccoli in bed 2.",
  ]
}

test "a killing frost is the only warning about a plant whose fruit would have rotted" {
  var game = Game(1)
  wait(edit game, 17)
  _ = game.work(:sow(3, :zucchini))
  wait(edit game, 9)
  for lost in [14, 14, 13, 13, 13, 12, 12] {
    expect warnings_about(game, "zucchini")
      == ["The zucchini in bed 3 needs picking: {lost} will rot this week."]
    wait(edit game, 1)
  }

  expect game.bed(3).planting?.about_to_rot() == 12
  expect warnings_about(game, "zucchini") == ["This week's frost will kill the zucchini in bed 3."]
}

test "the three kinds of warning about crops are listed together, in the order of the beds" {
  var game = Game(1)
  wait(edit game, 17)
  _ = game.work(:sow(4, :zucchini))
  wait(edit game, 8)
  for number in [3, 6] { _ = game.work(:sow(number, :spinach)) }
  wait(edit game, 2)
  _ = game.work(:sow(5, :radish))
  wait(edit game, 6)
  expect warnings(game) == [
    "The table will be bare this week unless you harvest something.",
    "The spinach in bed 3 needs picking: 8 will rot this week.",
    "This week's frost will kill the zucchini in bed 4.",
    "It's the last weekend to pick the radish in bed 5.",
    "The spinach in bed 6 needs picking: 8 will rot this week.",
  ]
}

test "weeds never set seed without a warning" {
  var game = Game(u32(each(0..20))), was_warned = false
  while game.bed(3).soil.weed_cover < seeding_cover {
    was_warned = warnings(game).any(warning => warning.starts_with("Weeds") and warning.has('3'))
    wait(edit game, 1)
  }

  expect was_warned
}

test "the pages for the larder, a bed and the soil, on the first weekend" {
  var game = Game(1)
  expect typed(edit game, "larder") == "The larder is empty."
  expect typed(edit game, "compost 7 7; clear 1; look 1") == """
    Bed 1: empty.
    Nitrogen 56, potash 68, weed seeds 48. Weeds cover 0%.
    Pests: white rot 6%.
    - leek (inherited): 0 picked; 60 rotted; pulled up
    """
  expect typed(edit game, "look 2") == """
    Bed 2: broccoli, ripe in 4 weeks.
    Nitrogen 54, potash 58, weed seeds 24. Weeds cover 0%.
    Pests: clubroot 4%.
    - broccoli (inherited): 0 picked; still growing
    """
  expect typed(edit game, "soil") == """
    Bed                     1   2   3   4   5   6   7   8
    Nitrogen (N)           56  54  51  53  46  67  94  65
    Potash (K)             68  58  59  55  55  44  70  65
    Weed seeds             48  24  19  30  42  35  49  42
    clubroot (brassica)    1%  4%  1%  0%  1%  1%  1%  1%
    eelworm (nightshade)   0%  1%  0%  1%  9%  1%  1%  1%
    white rot (allium)     6%  1%  1%  1%  0%  1%  0%  1%
    root fly (umbel)       0%  1%  1%  1%  1%  1%  6%  9%
    foot rot (legume)      1%  0%  1%  5%  1%  1%  1%  1%
    beet cyst (goosefoot)  0%  0%  1%  0%  1%  7%  1%  1%
    wilt (gourd)           0%  0%  6%  1%  1%  1%  1%  1%
    Levels go up to 100, and crops go hungry below 50.
    Each pest's row is the share of a host crop that it would take today.
    """
}

test "a second year of carrots meets root fly, and each page tells of both crops" {
  var game = Game(1)
  _ = typed(edit game, "clear 1 2; next 12; sow carrot 8")
  wait_until(edit game, 25)
  _ = typed(edit game, "harvest 8 8 8")
  wait_until(edit game, 52 + 12)
  expect typed(edit game, "sow carrot 8") == """
    You sow carrot in bed 8, to ripen in week 26 (August). The soil there is
      thick with root fly.
    (2 hours left)
    """
  wait_until(edit game, 52 + 25)
  expect typed(edit game, "harvest 8; look 8") == """
    Bed 8: carrot, 17 ripe, 10 weeks left.
    Nitrogen 65, potash 54, weed seeds 54. Weeds cover 65%.
    Pests: root fly 37%.
    - carrot (sown year 1, week 13): 46 picked; lost 11% to weeds, 14% to root
      fly
    - carrot (sown year 2, week 13): 20 picked; lost 17% to weeds, 23% to root
      fly; still growing
    """
  expect typed(edit game, "notebook").ends_with("""
    Bed 8  carrot (sown year 2, week 13): 20 picked; lost 17% to weeds, 23% to
             root fly; still growing
           before that: carrot

    Bare weeks, year by year: 48, 25.
    """)
}

test "the soil survey has a row for each pest" {
  expect soil_survey(Game(1)).contains(each(Family.all).pest)
}

// Beds 3 and 5 have spinach to pick, and bed 4 has peas. Both keep for one week.
fn spring_game() -> Game {
  var game = Game(1)
  _ = game.work(:sow(4, :pea))
  wait(edit game, 6)
  for number in [3, 5] { _ = game.work(:sow(number, :spinach)) }
  wait(edit game, 6)
  game
}

test "the larder lists food that will spoil in the same week in the order that it's eaten" {
  var game = spring_game()
  for number in 3..=5 { _ = game.work(:harvest(number)) }
  expect larder_page(game).starts_with("""
    Food     Portions  Good for
    spinach         8  1 week
    pea            11  1 week
    spinach         8  1 week
    """)
  expect tally(game.end_week().food.eaten) == "6 pea, 8 spinach"
}

test "the family eats from the top of the larder's list, whatever was picked, put up or given" (
  seed: u32,
) {
  var game = Game(seed), rng = random.new(seed)
  for _ in 0..52 {
    busy_weekend(edit game, edit rng)
    var listed = List<Text>()
    for row in larder_page(game).lines() {
      words = row.words().list()
      [.., count, _, "week" | "weeks"] = words else continue
      listed.grow_by(count.to_int() else panic("a count"), words[..words.size - 3].join(" "))
    }

    expect listed.size == game.larder.stored.size
    eaten = game.end_week().food.eaten
    expect eaten.map(portion => kitchen.ingredient(portion)) == listed.first_items(14)
  }
}

test "the heading fits a terminal when a neighbor helps in September of the tenth year" {
  var game = Game(1)
  wait(edit game, 9 * 52 + 23)
  _ = game.work(:sow(3, :radish))
  wait(edit game, 4)
  _ = game.work(:harvest(3))
  _ = game.work(:give(:radish, none))
  wait(edit game, 1)
  expect garden(game).contains("with a neighbor's help")
  expect garden(game).lines().all(line => line.size <= 80)
}
