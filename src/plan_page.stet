// The page that shows how the year ahead would go.
import ./bed { BedNumber }
import ./bed_stories { bed_entry, life_story }
import ./calendar { Week, week_of_year, weeks_per_year }
import ./crops { Crop, habit }
import ./game { Game, WeatherRecord }
import ./larder { FoodRecord }
import ./plan { Entry }
import ./weather { Weather, kills }
import ./wording { short_date, wrapped }
import ./year_ahead { Weekend, Year, imagine, supposed_weather }
import ./year_chart { gap_listing, month_row, table_row }

fn bed_row(weekends: [Weekend], number: BedNumber) -> Text {
  marks = weekends.map(weekend => {
    if weekend.was_ripe[number - 1] {
      "*"
    } else if weekend.is_planted[number - 1] {
      "-"
    } else {
      "."
    }
  })

  marks.join("")
}

// The weeks from `now` on in which the crop could be sown, to be bearing in the week `wanted`.
// That week's own weather doesn't matter, since picking comes first. The skies begin with `now`.
fn weeks_to_sow(crop: Crop, wanted: Week, now: Week, skies: [Weather]) -> List<Week> {
  claim every sown in result {
    now <= sown < wanted
      and every offset in sown - now..wanted - now { not kills(skies[offset], crop.hardiness) }
  }

  growth = habit(crop)
  var weeks = List<Week>()
  for week in max(now, wanted - growth.lifespan() + 1)..wanted - growth.ripens + 1 {
    if not crop.can_be_sown(week_of_year(week)) { continue }
    if not skies[week - now..wanted - now].any(sky => kills(sky, crop.hardiness)) {
      weeks.push(week)
    }
  }

  weeks
}

// Such as "radish in weeks 6-8". No crop bears for as long as it's out of season, so its sowing
// weeks are always one run.
fn suggestion(crop: Crop, wanted: Week, now: Week, skies: [Weather]) -> Text? {
  weeks = weeks_to_sow(crop, wanted, now, skies)
  (first, last) = (week_of_year(try weeks.first()), week_of_year(try weeks.last()))
  "{crop.name} in {calendar.describe_weeks(first, last)}"
}

// What to sow for the first bare week that a sowing could still reach. The records begin with
// `now`.
fn advice(records: [FoodRecord], now: Week, skies: [Weather]) -> Text? {
  for offset, meals in records {
    if not meals.is_bare() { continue }
    suggestions = Crop.all.filter_map(crop => suggestion(crop, now + offset, now, skies))
    if not suggestions.is_empty() {
      return wrapped("To fill week {week_of_year(now + offset)}, try: {suggestions.join(", ")}.")
    }
  }

  none
}

fn was_sown(entry: Entry, year: Year) -> Bool {
  year.weekends.any(weekend => weekend.jobs.has(:sow(entry.bed, entry.crop)))
}

// The skies begin with `now`, which is after the week of an entry that's overdue.
fn why_unsown(entry: Entry, now: Week, skies: [Weather]) -> Text {
  is_held_up = skies[max(entry.week - now, 0)..].all(sky => kills(sky, entry.crop.hardiness))
  if is_held_up { "held up by frost" } else { "no room or time" }
}

// The bed's crops from today's on, and then its entries that weren't sown.
fn stories_ahead(game: Game, year: Year, number: BedNumber, skies: [Weather]) -> List<Text> {
  already_gone = game.bed(number).history.size
  var stories = year.after.bed(number).lives()[already_gone..].map(life => life_story(life))
  for entry in game.plan.entries {
    if entry.bed == number and not was_sown(entry, year) {
      week = week_of_year(entry.week)
      reason = why_unsown(entry, game.week(), skies)
      stories.push("{entry.crop.name} (penciled in for week {week}): {reason}")
    }
  }

  if stories.is_empty() { stories.push("fallow") }
  stories
}

fn supposition(like: WeatherRecord?) -> Text {
  source = like.map(record => "year {record.year}'s") else "usual"
  var text = "This supposes {source} weather, and that you keep up with the work."
  if like is some(record) and record.weeks.size < weeks_per_year {
    rest = calendar.describe_weeks(record.weeks.size + 1, weeks_per_year)
    text.add("\nThat year isn't over, so usual weather stands in for {rest}.")
  }

  text
}

// It's told this week's weather, and any year's to try, so that it has no need to ask the forecast.
pub fn page(game: Game, weather_now: Weather, like: WeatherRecord?) -> Text {
  // The real weather of later weeks can have no effect on the page.
  claim never uses weather.forecast

  // The page's weather kills no suggested sowing before the week that it's meant to fill.
  claim every weeks_to_sow(crop, wanted, _, _) returned weeks {
    every sown in weeks {
      every week in sown..wanted {
        not kills(supposed_weather(week, game.week(), weather_now, like), crop.hardiness)
      }
    }
  }

  now = game.week()
  year = imagine(game, week => supposed_weather(week, now, weather_now, like))
  records = year.after.larder.past[now..]
  skies =
    List.filled_by(records.size, later => supposed_weather(now + later, now, weather_now, like))
  var lines: List<Text> = ["== Plan from {short_date(now)} ==", "       {month_row(now)}"]
  for number in 1..=8 { lines.push("Bed {number}  {bed_row(year.weekends, number)}") }
  lines.append([
    "Table  {table_row(records)}",
    "(Beds: * ripe, - growing. Table: # full, + something, . bare)",
    supposition(like),
    "",
    gap_listing(records, now),
  ])
  if advice(records, now, skies) is some(line) { lines.push(line) }
  lines.push("")
  for number in 1..=8 {
    lines.append(bed_entry(number, stories_ahead(game, year, number, skies)))
  }

  lines.join("\n")
}
