import ./helpers { all_plantings, busy_game, planned_game, seed_where, typed, wait, wait_until }

// Its first three weeks are mild, so each has four hours.
fn mild_game() -> Game {
  Game(seed_where(seed => [0, 1, 2].all(week => forecast(seed, week) == :mild)))
}

test "the last gardener left leeks, which feed nobody until they're picked" {
  var game = mild_game()
  expect game.bed(1).ripe() == 60 and game.end_week().food.is_bare()
  expect game.work(:harvest(1)) == 20
  expect game.end_week().food.eaten.size == 14
  expect game.end_week().food.eaten.size == 6
}

test "a weekend's hours run out, and don't carry over" {
  var game = mild_game()
  for number in 3..=6 { _ = game.work(:sow(number, :pea)) }
  expect game.work(:sow(7, :pea)) fails :no_time(1)
  wait(edit game, 2)
  expect game.hours_left == 4
}

test "each job that makes no sense is refused with its reason" {
  var game = mild_game()
  expect game.work(:sow(1, :pea)) fails :bed_in_use(1)
  expect game.work(:sow(3, :tomato)) fails :out_of_season(:tomato)
  expect game.work(:weed(3)) fails :no_weeds(3)
  expect game.work(:harvest(3)) fails :bed_empty(3)
  expect game.work(:clear(3)) fails :bed_empty(3)
  expect game.work(:harvest(2)) fails :nothing_ripe(2)
  expect game.work(:preserve(:leek)) fails :cannot_preserve(:leek)
  expect game.work(:preserve(:pea)) fails :none_fresh(:pea)
  expect game.work(:give(:pea, none)) fails :none_fresh(:pea)
  expect game.work(:give(:pea, 1)) fails :none_stored(:pea)
  for _ in 0..2 { _ = game.work(:compost(3)) }
  expect game.work(:compost(3)) fails :no_compost
}

test "a generous gift earns an hour of help the next weekend" {
  count = each(14, 15)
  var game = mild_game()
  _ = game.work(:harvest(1))
  expect game.work(:give(:leek, count)) == count
  wait(edit game, 1)
  expect game.hours_left == if count == 15 { 5 } else { 4 }
  wait(edit game, 1)
  expect game.hours_left == 4
}

test "an hour preserves twenty portions, however many are fresh" {
  var game = mild_game()
  game.larder.add(:tomato, 45)
  expect List.filled_by(3, _ => game.work(:preserve(:tomato))) == [20, 20, 5]
  expect game.hours_left == 1
}

test "the weather is the seed's forecast, in every year" {
  var game = Game(1)
  for week in 0..3 * 52 {
    expect game.weather() == forecast(1, week)
    wait(edit game, 1)
  }
}

test "a gift takes no time, and is of no more than there is" {
  var game = mild_game()
  for _ in 0..3 { _ = game.work(:harvest(1)) }
  _ = game.work(:sow(3, :pea))
  expect game.hours_left == 0 and game.work(:give(:leek, Int.max_value())) == 60
}

test "giving all that's fresh leaves the preserves, even those that will spoil sooner" {
  var game = mild_game()
  game.larder.add(:carrot, 300)
  _ = game.larder.preserve(:carrot, 300)
  wait(edit game, 18)
  game.larder.add(:carrot, 20)
  expect game.work(:give(:carrot, none)) == 20
  expect game.fresh_portions(:carrot) == 0 and game.larder.stored.size == 48
}

test "an overgrown bed takes two hours to sow" {
  var game = mild_game()
  expect game.hours_for(:sow(3, :radish)) == 1
  wait(edit game, 30)
  expect game.hours_for(:sow(3, :radish)) == 2
}

test "weeding and sowing take two hours from the week that the cover reaches 60%" {
  var covers = Set<Int>()
  for seed in 0..20 {
    var game = Game(u32(seed))
    for _ in 0..30 {
      cover = game.bed(3).soil.weed_cover
      covers.add(cover)
      hours = if cover < 60 { 1 } else { 2 }
      expect game.hours_for(:weed(3)) == hours and game.hours_for(:sow(3, :radish)) == hours
      wait(edit game, 1)
    }
  }

  expect covers.has(59) and covers.has(60)
}

test "a job of two hours can't be begun in the weekend's last" {
  var game = mild_game()
  wait(edit game, 30)
  game.hours_left = 3
  _ = game.work(:weed(3))
  expect game.work(:weed(4)) fails :no_time(2)
  expect game.hours_left == 1
}

test "a cleared bed's plant and its ripe portions go on the heap" {
  var game = mild_game(), expected = copy game.heap
  expect game.work(:clear(1)) == 60
  expected.add(60 + 10)
  expect game.heap == expected
  expect game.unpicked == [Unpicked { week: 0, crop: :leek, portions: 60 }]
}

test "spoiled food and peelings go on the heap, and begin to rot that week" {
  var game = mild_game(), expected = copy game.heap
  game.larder.add(:spinach, 50)
  expect game.end_week().food.spoiled.size == 36
  expected.add(36 + 3)
  expected.pass_week(:mild)
  expect game.heap == expected
}

type Move = work(Job) | wait(weeks: u8)

// Counts the same portions twice: by the beds' own records, and by where they ended up.
fn expect_all_accounted_for(game: Game) {
  plantings = all_plantings(game)
  records = game.larder.past + [game.larder.this_week]
  held =
    game.larder.stored + records.flat_map(record => record.eaten + record.given + record.spoiled)
  for crop in Crop.all {
    grown = plantings.filter(planting => planting.crop == crop)
    expect grown.sum(planting => planting.picked) == count_of(held, crop)
    expect grown.sum(planting => planting.rotted)
      == game.unpicked.filter(lost => lost.crop == crop).sum(lost => lost.portions)
  }
}

test "whatever the player does, every portion that ripened is accounted for" (
  seed: u32,
  moves: List<Move>,
) {
  var game = Game(seed)
  for move in moves {
    match move {
      :work(job) => _ = game.work(job) catch _ { 0 }
      :wait(weeks) => wait(edit game, weeks % 16)
    }
  }

  expect_all_accounted_for(game)
}

test "after years of busy weekends, every portion that ripened is accounted for" {
  game = busy_game(u32(each(0..10)), 5 * 52)
  expect game.larder.past.count(record => not record.is_bare()) > 52
  expect_all_accounted_for(game)
}

test "even the eighth year of neglected potatoes has something to pick when it's called ripe" {
  var game = Game(0)
  for year in 0..8 {
    wait_until(edit game, year * 52 + if year < 7 { 13 } else { 7 })
    _ = game.work(:sow(3, :potato))
  }

  wait(edit game, 16)
  expect game.end_week().news == [(3, :first_ripe(:potato))]
  expect game.work(:harvest(3)) == 1 and game.bed(3).planting is none
}

test "a week can pass under other weather than the forecast's" {
  var game = mild_game()
  _ = game.pass_week(:deep_freeze, :cold)
  expect game.bed(2).history.last()?.ending == :frozen and game.hours_left == 3
}

test "the plan is the same whatever weather the later weeks will really have" (
  seed: u32,
  weeks: u8,
) {
  var game = planned_game(seed, weeks), other = copy game
  other.seed = seed_where(twin => forecast(twin, game.week()) == game.weather(), from: seed +% 1)
  expect typed(edit other, "plan") == typed(edit game, "plan")
}

test "a plan like this very year is the same in two games that have had the same weather so far" {
  var game = planned_game(u32(each(0..8)), each(0, 3, 7)), other = copy game
  so_far = List.filled_by(game.week() + 1, week => week)
  other.seed = seed_where(
    twin => so_far.all(week => forecast(twin, week) == forecast(game.seed, week)),
    from: game.seed + 1,
  )
  expect typed(edit other, "plan like 1") == typed(edit game, "plan like 1")
}
