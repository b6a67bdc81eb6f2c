import ./commands
import ./crops { Crop }
import ./helpers { planned_game, supposing, typed }
import ./notebook

// The jobs that the gardener would do this weekend, in seed 1's garden after these lines.
fn jobs_after(lines: Str) -> List<Job> {
  var game = Game(1)
  _ = typed(edit game, lines)
  weather = game.weather()
  work_weekend(edit game, weather).jobs
}

test "the gardener feeds the family, and then sows what's due until the hours are gone" {
  expect jobs_after("plan pea 6 1; plan pea 5 1; plan radish 5 1; plan onion 4 1; plan onion 7 1")
    == [:harvest(1), :sow(4, :onion), :sow(5, :radish), :sow(6, :pea)]
  expect jobs_after("sow pea 3 4 5; plan onion 7 1") == [:harvest(1)]
}

test "the gardener picks a bed clean to make room, but never clears one" {
  expect jobs_after("plan onion 1 1; plan onion 2 1")
    == [:harvest(1), :harvest(1), :harvest(1), :sow(1, :onion)]
}

test "the gardener picks a crop that has no more weeks left than it keeps" {
  expect jobs_after("harvest 1; next") == []
  expect jobs_after("harvest 1; next; next") == [:harvest(1), :harvest(1)]
}

test "the gardener doesn't sow what this week's frost would kill" {
  expect jobs_after("clear 1 2; next 7; plan potato 5 8; plan leek 6 8") == [:sow(6, :leek)]
}

test "the gardener preserves what would spoil" {
  expect jobs_after("clear 1 2; sow radish 3 4; next 4; harvest 3 4; next") == [:preserve(:radish)]
}

test "the gardener's year has 52 weeks, and a gift made today earns an hour in the next" {
  var game = Game(1)
  _ = typed(edit game, "harvest 1; give leek 15")
  for number in 3..=8 { _ = game.pencil_in(number, :pea, 2) }
  year = imagine(game, SupposedWeather { now: 0, weather_now: :mild })
  expect year.weekends.size == 52 and year.after.week() == 52
  expect year.weekends[1].jobs == [:harvest(1), :sow(3, :pea), :sow(4, :pea)]
  expect year.weekends[2].jobs == [:sow(5, :pea), :sow(6, :pea)]
}

// What a player reads in one of the garden page's rows about a ripe crop.
data RipeRow { bed: Int, weeks_left: Int, keeps: Int }

fn ripe_row(row: Str) -> RipeRow? {
  [bed, name, _, "ripe,", left, ..] = row.words().list() else return none
  RipeRow {
    bed: try bed.to_int(),
    weeks_left: try left.to_int(),
    keeps: fresh_weeks(try Crop.from_name(name)),
  }
}

// The lines that a player would try, in order, going by README.md's six rules and the page alone.
fn lines_to_try(page: Str) -> List<Text> {
  rows = page.lines()[2..10]
  warnings = page.replace("\n  ", " ")
    .lines()
    .filter_map(line => line.strip_prefix("! ").map(rest => Text(rest)))
  ripe = rows.filter_map(row => ripe_row(row)).sorted_by(row => (row.weeks_left, row.bed))
  var lines = List<Text>()
  if page.contains("Larder: empty.") { lines.append(ripe.map(row => "harvest {row.bed}")) }
  for warning in warnings {
    if warning.strip_prefix("It's time to ") is some(job) {
      lines.push(job.replace(" in bed", "").trim_suffix("."))
    }
  }

  for warning in warnings {
    food = warning.strip_prefix("More than you can eat will spoil: ") else continue
    for word in food.words() {
      if word.to_int() is none { lines.push("preserve {word[..word.size - 1]}") }
    }
  }

  for row in ripe {
    is_named = warnings.any(
      warning => not warning.starts_with("Weeds") and warning.contains("in bed {row.bed}")
    )
    if is_named or row.weeks_left <= row.keeps { lines.push("harvest {row.bed}") }
  }

  for index, row in rows {
    cover =
      row.words().filter_map(word => word.strip_suffix("%")?.to_int()).last() else panic("a cover")
    if cover >= 30 { lines.push("weed {index + 1}") }
  }

  for index, row in rows {
    if row.contains("low N") or row.contains("low K") { lines.push("compost {index + 1}") }
  }

  lines
}

// Types lines until one is accepted, and returns it.
fn first_accepted(edit game: Game) -> Text? {
  hours = game.hours_left
  for line in lines_to_try(typed(edit game, "look")) {
    _ = typed(edit game, line)
    if game.hours_left < hours { return line }
  }

  none
}

test "given the real weather, the gardener's year is the one that a player gets by the six rules" (
  seed: u32,
  weeks: u8,
) {
  var game = planned_game(seed, weeks)
  year = imagine(game, supposing(game.week(), week => weather.forecast(seed, week)))
  for weekend in year.weekends {
    for job in weekend.jobs {
      expect commands.parse(first_accepted(edit game) else "look") == :work([job])
    }

    expect first_accepted(edit game) is none
    _ = typed(edit game, "next")
  }

  expect game == year.after
}

// The row of a notebook's page that charts the table.
fn notebook_row(game: Game, year: Int) -> Text { notebook.page(game, year).lines()[3] }

// Plays the gardener's jobs under these skies, which begin with this week's.
fn expect_rows_come_true(take game: Game, command: Str, skies: [Weather]) {
  var rows = List.filled_by(8, index => "Bed {index + 1}  ")
  before = copy game
  shown = typed(edit game, command)
  expect game == before and shown.lines().all(line => line.size <= 80)
  now = game.week()
  for offset, weekend in imagine(game, supposing(now, week => skies[week - now])).weekends {
    ripe = game.beds.map(bed => bed.ripe())
    for job in weekend.jobs { _ = game.work(job) }
    for index, bed in game.beds {
      rows[index].add(if ripe[index] > 0 { "*" } else if bed.planting is none { "." } else { "-" })
    }

    _ = game.pass_week(skies[offset], skies[offset + 1])
  }

  two_years = notebook_row(game, now / 52 + 1) + notebook_row(game, now / 52 + 2)
  expect shown.lines()[2..11].join("\n") == rows.join("\n") + "\nTable  {two_years[now % 52..]}"
}

test "doing the gardener's jobs in usual weather gives the very rows that the plan showed" (
  seed: u32,
  weeks: u8,
) {
  game = planned_game(seed, weeks)
  now = game.week()
  skies: List<Weather> = [game.weather()] + List.filled_by(52, later => {
    if 5 <= (now + 1 + later) % 52 + 1 <= 34 { Weather.mild } else { Weather.frost }
  })

  expect_rows_come_true(game, "plan", skies)
}

test "the plan's rows come true in the weather of each year that has begun" (seed: u32, weeks: u8) {
  game = planned_game(seed, weeks)
  now = game.week()
  for year in 1..=now / 52 + 1 {
    var skies: List<Weather> = [game.weather()], number = now % 52 + 1
    for _ in 0..52 {
      number = if number == 52 { 1 } else { number + 1 }
      week = (year - 1) * 52 + number - 1
      usual: Weather = if 5 <= number <= 34 { :mild } else { :frost }
      skies.push(if week <= now { weather.forecast(seed, week) } else { usual })
    }

    expect_rows_come_true(game, "plan like {year}", skies)
  }
}
