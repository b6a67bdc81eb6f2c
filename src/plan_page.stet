// The page that shows how the year ahead would go.
import ./bed { BedNumber }
import ./bed_stories { bed_entry, life_story }
import ./calendar { Week, week_of_year, weeks_per_year }
import ./crops { Crop, habit }
import ./game { Game }
import ./plan { Entry }
import ./supposed_weather { SupposedWeather, WeatherRecord }
import ./weather { kills }
import ./wording { short_date, wrapped }
import ./year_ahead { Weekend, Year, imagine }
import ./year_chart { gap_listing, month_row, table_row }

fn bed_row(weekends: [Weekend], number: BedNumber) -> Text {
  marks = weekends.map(weekend => {
    if weekend.was_ripe[number - 1] {
      "*"
    } else if weekend.is_planted[number - 1] {
      "-"
    } else {
      "."
    }
  })

  marks.join("")
}

// The weeks from now on in which the crop could be sown, to be bearing in the week `wanted`. That
// week's own weather doesn't matter, since picking comes first.
fn weeks_to_sow(crop: Crop, wanted: Week, supposed: SupposedWeather) -> List<Week> {
  claim every sown in result {
    supposed.now <= sown < wanted
      and every week in sown..wanted { not kills(supposed.in_week(week), crop.hardiness) }
  }

  growth = habit(crop)
  var weeks = List<Week>()
  for sown in max(supposed.now, wanted - growth.lifespan() + 1)..wanted - growth.ripens + 1 {
    if crop.can_be_sown(week_of_year(sown)) and survives(crop, sown, wanted, supposed) {
      weeks.push(sown)
    }
  }

  weeks
}

fn survives(crop: Crop, sown: Week, until: Week, supposed: SupposedWeather) -> Bool {
  for week in sown..until {
    if kills(supposed.in_week(week), crop.hardiness) { return false }
  }

  true
}

// Such as "radish in weeks 6-8". No crop bears for as long as it's out of season, so its sowing
// weeks are always one run.
fn suggestion(crop: Crop, wanted: Week, supposed: SupposedWeather) -> Text? {
  weeks = weeks_to_sow(crop, wanted, supposed)
  (first, last) = (week_of_year(try weeks.first()), week_of_year(try weeks.last()))
  "{crop.name} in {calendar.describe_weeks(first, last)}"
}

// What to sow for the first of the bare weeks that a sowing could still reach.
fn advice(bare_weeks: [Week], supposed: SupposedWeather) -> Text? {
  for week in bare_weeks {
    suggestions = Crop.all.filter_map(crop => suggestion(crop, week, supposed))
    if not suggestions.is_empty() {
      return wrapped("To fill week {week_of_year(week)}, try: {suggestions.join(", ")}.")
    }
  }

  none
}

fn was_sown(entry: Entry, year: Year) -> Bool {
  year.weekends.any(weekend => weekend.jobs.has(:sow(entry.bed, entry.crop)))
}

// Whether the weather would kill the entry's crop on each of the plan's weekends from its week on.
fn is_held_up(entry: Entry, supposed: SupposedWeather) -> Bool {
  for week in max(entry.week, supposed.now)..supposed.now + weeks_per_year {
    if not kills(supposed.in_week(week), entry.crop.hardiness) { return false }
  }

  true
}

// The bed's crops from today's on, and then its entries that weren't sown.
fn stories_ahead(
  game: Game,
  year: Year,
  number: BedNumber,
  supposed: SupposedWeather,
) -> List<Text> {
  already_gone = game.bed(number).history.size
  var stories = year.after.bed(number).lives()[already_gone..].map(life => life_story(life))
  for entry in game.plan.entries {
    if entry.bed == number and not was_sown(entry, year) {
      week = week_of_year(entry.week)
      reason = if is_held_up(entry, supposed) { "held up by frost" } else { "no room or time" }
      stories.push("{entry.crop.name} (penciled in for week {week}): {reason}")
    }
  }

  if stories.is_empty() { stories.push("fallow") }
  stories
}

fn supposition(like: WeatherRecord?) -> Text {
  source = like.map(record => "year {record.year}'s") else "usual"
  var text = "This supposes {source} weather, and that you keep up with the work."
  if like is some(record) and record.weeks.size < weeks_per_year {
    rest = calendar.describe_weeks(record.weeks.size + 1, weeks_per_year)
    text.add("\nThat year isn't over, so usual weather stands in for {rest}.")
  }

  text
}

pub fn page(game: Game, supposed: SupposedWeather) -> Text {
  require supposed.now == game.week()

  // The real weather of later weeks can have no effect on the page.
  claim never uses weather.forecast

  // The page's weather kills no suggested sowing before the week that it's meant to fill.
  claim every weeks_to_sow(crop, wanted, _) returned weeks {
    every sown in weeks {
      every week in sown..wanted { not kills(supposed.in_week(week), crop.hardiness) }
    }
  }

  now = game.week()
  year = imagine(game, supposed)
  records = year.after.larder.past[now..]
  var lines: List<Text> = ["== Plan from {short_date(now)} ==", "       {month_row(now)}"]
  for number in 1..=8 { lines.push("Bed {number}  {bed_row(year.weekends, number)}") }
  lines.append([
    "Table  {table_row(records)}",
    "(Beds: * ripe, - growing. Table: # full, + something, . bare)",
    supposition(supposed.like),
    "",
    gap_listing(records, now),
  ])
  if advice(year.after.larder.bare_weeks_from(now), supposed) is some(line) { lines.push(line) }
  lines.push("")
  for number in 1..=8 {
    lines.append(bed_entry(number, stories_ahead(game, year, number, supposed)))
  }

  lines.join("\n")
}
