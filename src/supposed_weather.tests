import ./helpers { wait }

test "this week has its own weather, and then weeks 5 to 34 are mild and the rest are frost" {
  now = each(0, 20, 60)
  for week in now..=now + 52 {
    expected: Weather = if week == now {
      :wet
    } else if 5 <= week % 52 + 1 <= 34 {
      :mild
    } else {
      :frost
    }

    expect SupposedWeather { now, weather_now: :wet }.in_week(week) == expected
  }
}

test "each year's record has just the weather that the player has had in it" (seed: u32) {
  var game = Game(seed), seen = List<Weather>()
  for _ in 0..=2 * 52 {
    seen.push(game.weather())
    for index, weeks in seen.chunks(52) { expect weather_record(game, index + 1).weeks == weeks }
    wait(edit game, 1)
  }
}
