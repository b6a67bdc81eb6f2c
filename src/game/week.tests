import ../helpers { wait, wait_until }

test "the weather is the seed's forecast, in every year" {
  var game = Game(1)
  for week in 0..3 * 52 {
    expect game.weather() == forecast(1, week)
    wait(edit game, 1)
  }
}

test "spoiled food and peelings go on the heap, and begin to rot that week" {
  var game = mild_game(), expected = copy game.heap
  game.larder.add(:spinach, 50)
  expect game.end_week().food.spoiled.size == 36
  expected.add(36 + 3)
  expected.pass_week(:mild)
  expect game.heap == expected
}

test "even the eighth year of neglected potatoes has something to pick when it's called ripe" {
  var game = Game(0)
  for year in 0..8 {
    wait_until(edit game, year * 52 + if year < 7 { 13 } else { 7 })
    _ = game.work(:sow(3, :potato))
  }

  wait(edit game, 16)
  expect game.end_week().news == [(3, :first_ripe(:potato))]
  expect game.work(:harvest(3)) == 1 and game.bed(3).planting is none
}

test "a week can pass under other weather than the forecast's" {
  var game = mild_game()
  _ = game.pass_week(:deep_freeze, :cold)
  expect game.bed(2).history.last()?.ending == :frozen and game.hours_left == 3
}
