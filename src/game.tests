import ./helpers { all_plantings, busy_game, planned_game, seed_where, typed, wait, wait_until }

// Its first three weeks are mild, so each has four hours.
fn mild_game() -> Game {
  Game(seed_where(seed => [0, 1, 2].all(week => forecast(seed, week) == :mild)))
}

test "the last gardener left leeks, which feed nobody until they're picked" {
  var game = mild_game()
  expect game.bed(1).ripe() == 60 and game.end_week().food.is_bare()
  expect game.work(:harvest(1)) == 20
  expect game.end_week().food.eaten.size == 14
  expect game.end_week().food.eaten.size == 6
}

test "the weather is the seed's forecast, in every year" {
  var game = Game(1)
  for week in 0..3 * 52 {
    expect game.weather() == forecast(1, week)
    wait(edit game, 1)
  }
}

test "spoiled food and peelings go on the heap, and begin to rot that week" {
  var game = mild_game(), expected = copy game.heap
  game.larder.add(:spinach, 50)
  expect game.end_week().food.spoiled.size == 36
  expected.add(36 + 3)
  expected.pass_week(:mild)
  expect game.heap == expected
}

type Move = work(Job) | wait(weeks: u8)

// Counts the same portions twice: by the beds' own records, and by where they ended up.
fn expect_all_accounted_for(game: Game) {
  plantings = all_plantings(game)
  records = game.larder.past + [game.larder.this_week]
  held =
    game.larder.stored + records.flat_map(record => record.eaten + record.given + record.spoiled)
  for crop in Crop.all {
    grown = plantings.filter(planting => planting.crop == crop)
    expect grown.sum(planting => planting.picked) == count_of(held, crop)
    expect grown.sum(planting => planting.rotted)
      == game.unpicked.filter(lost => lost.crop == crop).sum(lost => lost.portions)
  }
}

test "whatever the player does, every portion that ripened is accounted for" (
  seed: u32,
  moves: List<Move>,
) {
  var game = Game(seed)
  for move in moves {
    match move {
      :work(job) => _ = game.work(job) catch _ { 0 }
      :wait(weeks) => wait(edit game, weeks % 16)
    }
  }

  expect_all_accounted_for(game)
}

test "after years of busy weekends, every portion that ripened is accounted for" {
  game = busy_game(u32(each(0..10)), 5 * 52)
  expect game.larder.past.count(record => not record.is_bare()) > 52
  expect_all_accounted_for(game)
}

test "even the eighth year of neglected potatoes has something to pick when it's called ripe" {
  var game = Game(0)
  for year in 0..8 {
    wait_until(edit game, year * 52 + if year < 7 { 13 } else { 7 })
    _ = game.work(:sow(3, :potato))
  }

  wait(edit game, 16)
  expect game.end_week().news == [(3, :first_ripe(:potato))]
  expect game.work(:harvest(3)) == 1 and game.bed(3).planting is none
}

test "a week can pass under other weather than the forecast's" {
  var game = mild_game()
  _ = game.pass_week(:deep_freeze, :cold)
  expect game.bed(2).history.last()?.ending == :frozen and game.hours_left == 3
}

test "the plan is the same whatever weather the later weeks will really have" (
  seed: u32,
  weeks: u8,
) {
  var game = planned_game(seed, weeks), other = copy game
  other.seed = seed_where(twin => forecast(twin, game.week()) == game.weather(), from: seed +% 1)
  expect typed(edit other, "plan") == typed(edit game, "plan")
}

test "a plan like this very year is the same in two games that have had the same weather so far" {
  var game = planned_game(u32(each(0..8)), each(0, 3, 7)), other = copy game
  so_far = List.filled_by(game.week() + 1, week => week)
  other.seed = seed_where(
    twin => so_far.all(week => forecast(twin, week) == forecast(game.seed, week)),
    from: game.seed + 1,
  )
  expect typed(edit other, "plan like 1") == typed(edit game, "plan like 1")
}
