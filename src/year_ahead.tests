import ./helpers { typed }

// The jobs that the gardener would do this weekend, in seed 1's garden after these lines.
fn jobs_after(lines: Str) -> List<Job> {
  var game = Game(1)
  _ = typed(edit game, lines)
  weather = game.weather()
  work_weekend(edit game, weather).jobs
}

test "this week has its own weather, and then weeks 5 to 34 are mild and the rest are frost" {
  now = each(0, 20, 60)
  for week in now..=now + 52 {
    expected: Weather = if week == now {
      :wet
    } else if 5 <= week % 52 + 1 <= 34 {
      :mild
    } else {
      :frost
    }

    expect supposed_weather(week, now, :wet) == expected
  }
}

test "the gardener feeds the family, and then sows what's due until the hours are gone" {
  expect jobs_after("plan pea 6 1; plan pea 5 1; plan radish 5 1; plan onion 4 1; plan onion 7 1")
    == [:harvest(1), :sow(4, :onion), :sow(5, :radish), :sow(6, :pea)]
  expect jobs_after("sow pea 3 4 5; plan onion 7 1") == [:harvest(1)]
}

test "the gardener picks a bed clean to make room, but never clears one" {
  expect jobs_after("plan onion 1 1; plan onion 2 1")
    == [:harvest(1), :harvest(1), :harvest(1), :sow(1, :onion)]
}

test "the gardener picks a crop that has no more weeks left than it keeps" {
  expect jobs_after("harvest 1; next") == []
  expect jobs_after("harvest 1; next; next") == [:harvest(1), :harvest(1)]
}

test "the gardener preserves what would spoil" {
  expect jobs_after("clear 1 2; sow radish 3 4; next 4; harvest 3 4; next") == [:preserve(:radish)]
}

test "the gardener's year has 52 weeks, and a gift made today earns an hour in the next" {
  var game = Game(1)
  _ = typed(edit game, "harvest 1; give leek 15")
  for number in 3..=8 { _ = game.pencil_in(number, :pea, 2) }
  year = imagine(game, week => supposed_weather(week, 0, :mild))
  expect year.weekends.size == 52 and year.after.week() == 52
  expect year.weekends[1].jobs == [:harvest(1), :sow(3, :pea), :sow(4, :pea)]
  expect year.weekends[2].jobs == [:sow(5, :pea), :sow(6, :pea)]
}
