import ../helpers { wait }

test "a weekend's hours run out, and don't carry over" {
  var game = mild_game()
  for number in 3..=6 { _ = game.work(:sow(number, :pea)) }
  expect game.work(:sow(7, :pea)) fails :no_time(1)
  wait(edit game, 2)
  expect game.hours_left == 4
}

test "each job that makes no sense is refused with its reason" {
  var game = mild_game()
  expect game.work(:sow(1, :pea)) fails :bed_in_use(1)
  expect game.work(:sow(3, :tomato)) fails :out_of_season(:tomato)
  expect game.work(:weed(3)) fails :no_weeds(3)
  expect game.work(:harvest(3)) fails :bed_empty(3)
  expect game.work(:clear(3)) fails :bed_empty(3)
  expect game.work(:harvest(2)) fails :nothing_ripe(2)
  expect game.work(:preserve(:leek)) fails :cannot_preserve(:leek)
  expect game.work(:preserve(:pea)) fails :none_fresh(:pea)
  expect game.work(:give(:pea, none)) fails :none_fresh(:pea)
  expect game.work(:give(:pea, 1)) fails :none_stored(:pea)
  for _ in 0..2 { _ = game.work(:compost(3)) }
  expect game.work(:compost(3)) fails :no_compost
}

test "a generous gift earns an hour of help the next weekend" {
  count = each(14, 15)
  var game = mild_game()
  _ = game.work(:harvest(1))
  expect game.work(:give(:leek, count)) == count
  wait(edit game, 1)
  expect game.hours_left == if count == 15 { 5 } else { 4 }
  wait(edit game, 1)
  expect game.hours_left == 4
}

test "an hour preserves twenty portions, however many are fresh" {
  var game = mild_game()
  game.larder.add(:tomato, 45)
  expect List.filled_by(3, _ => game.work(:preserve(:tomato))) == [20, 20, 5]
  expect game.hours_left == 1
}

test "a gift takes no time, and is of no more than there is" {
  var game = mild_game()
  for _ in 0..3 { _ = game.work(:harvest(1)) }
  _ = game.work(:sow(3, :pea))
  expect game.hours_left == 0 and game.work(:give(:leek, Int.max_value())) == 60
}

test "giving all that's fresh leaves the preserves, even those that will spoil sooner" {
  var game = mild_game()
  game.larder.add(:carrot, 300)
  _ = game.larder.preserve(:carrot, 300)
  wait(edit game, 18)
  game.larder.add(:carrot, 20)
  expect game.work(:give(:carrot, none)) == 20
  expect game.fresh_portions(:carrot) == 0 and game.larder.stored.size == 48
}

test "an overgrown bed takes two hours to sow" {
  var game = mild_game()
  expect game.hours_for(:sow(3, :radish)) == 1
  wait(edit game, 30)
  expect game.hours_for(:sow(3, :radish)) == 2
}

test "weeding and sowing take two hours from the week that the cover reaches 60%" {
  var covers = Set<Int>()
  for seed in 0..20 {
    var game = Game(u32(seed))
    for _ in 0..30 {
      cover = game.bed(3).soil.weed_cover
      covers.add(cover)
      hours = if cover < 60 { 1 } else { 2 }
      expect game.hours_for(:weed(3)) == hours and game.hours_for(:sow(3, :radish)) == hours
      wait(edit game, 1)
    }
  }

  expect covers.has(59) and covers.has(60)
}

test "a job of two hours can't be begun in the weekend's last" {
  var game = mild_game()
  wait(edit game, 30)
  game.hours_left = 3
  _ = game.work(:weed(3))
  expect game.work(:weed(4)) fails :no_time(2)
  expect game.hours_left == 1
}

test "a cleared bed's plant and its ripe portions go on the heap" {
  var game = mild_game(), expected = copy game.heap
  expect game.work(:clear(1)) == 60
  expected.add(60 + 10)
  expect game.heap == expected
  expect game.unpicked == [Unpicked { week: 0, crop: :leek, portions: 60 }]
}
