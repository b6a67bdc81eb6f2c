import ./helpers { all_plantings, busy_game, planned_game, seed_where, typed, wait }

// Its first three weeks are mild, so each has four hours.
fn mild_game() -> Game {
  Game(seed_where(seed => [0, 1, 2].all(week => forecast(seed, week) == :mild)))
}

test "the last gardener left leeks, which feed nobody until they're picked" {
  var game = mild_game()
  expect game.bed(1).ripe() == 60 and game.end_week().food.is_bare()
  expect game.work(:harvest(1)) == 20
  expect game.end_week().food.eaten.size == 14
  expect game.end_week().food.eaten.size == 6
}

type Move = work(Job) | wait(weeks: u8)

// Counts the same portions twice: by the beds' own records, and by where they ended up.
fn expect_all_accounted_for(game: Game) {
  plantings = all_plantings(game)
  records = game.larder.past + [game.larder.this_week]
  held =
    game.larder.stored + records.flat_map(record => record.eaten + record.given + record.spoiled)
  for crop in Crop.all {
    grown = plantings.filter(planting => planting.crop == crop)
    expect grown.sum(planting => planting.picked) == count_of(held, crop)
    expect grown.sum(planting => planting.rotted)
      == game.unpicked.filter(lost => lost.crop == crop).sum(lost => lost.portions)
  }
}

test "whatever the player does, every portion that ripened is accounted for" (
  seed: u32,
  moves: List<Move>,
) {
  var game = Game(seed)
  for move in moves {
    match move {
      :work(job) => _ = game.work(job) catch _ { 0 }
      :wait(weeks) => wait(edit game, weeks % 16)
    }
  }

  expect_all_accounted_for(game)
}

test "after years of busy weekends, every portion that ripened is accounted for" {
  game = busy_game(u32(each(0..10)), 5 * 52)
  expect game.larder.past.count(record => not record.is_bare()) > 52
  expect_all_accounted_for(game)
}

test "the plan is the same whatever weather the later weeks will really have" (
  seed: u32,
  weeks: u8,
) {
  var game = planned_game(seed, weeks), other = copy game
  other.seed = seed_where(twin => forecast(twin, game.week()) == game.weather(), from: seed +% 1)
  expect typed(edit other, "plan") == typed(edit game, "plan")
}

test "a plan like this very year is the same in two games that have had the same weather so far" {
  var game = planned_game(u32(each(0..8)), each(0, 3, 7)), other = copy game
  so_far = List.filled_by(game.week() + 1, week => week)
  other.seed = seed_where(
    twin => so_far.all(week => forecast(twin, week) == forecast(game.seed, week)),
    from: game.seed + 1,
  )
  expect typed(edit other, "plan like 1") == typed(edit game, "plan like 1")
}
