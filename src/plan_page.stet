// The page that shows how the year ahead would go.
import ./advice { Advice }
import ./bed { BedNumber }
import ./bed_stories { bed_entry, life_story }
import ./calendar { week_of_year, weeks_per_year }
import ./game { Game }
import ./supposed_weather { SupposedWeather, WeatherRecord }
import ./weather { kills }
import ./wording { short_date, wrapped }
import ./year_ahead { Weekend, Year, imagine }
import ./year_chart { gap_listing, month_row, table_row }

fn bed_row(weekends: [Weekend], number: BedNumber) -> Text {
  marks = weekends.map(weekend => {
    if weekend.was_ripe[number - 1] {
      "*"
    } else if weekend.is_planted[number - 1] {
      "-"
    } else {
      "."
    }
  })

  marks.join("")
}

// Such as "To fill week 12, try: radish in weeks 6-8, spinach in weeks 2-6."
fn advice_line(found: Advice) -> Text {
  sowings = found.suggestions.map(suggestion => {
    weeks = calendar.describe_weeks(week_of_year(suggestion.first), week_of_year(suggestion.last))
    "{suggestion.crop.name} in {weeks}"
  })

  wrapped("To fill week {week_of_year(found.bare_week)}, try: {sowings.join(", ")}.")
}

// The bed's crops from today's on, and then its entries that weren't sown.
fn stories_ahead(
  game: Game,
  year: Year,
  number: BedNumber,
  supposed: SupposedWeather,
) -> List<Text> {
  already_gone = game.bed(number).history.size
  var stories = year.after.bed(number).lives()[already_gone..].map(life => life_story(life))
  for entry in game.plan.entries {
    if entry.bed == number and not year.has_sown(entry) {
      week = week_of_year(entry.week)
      reason = if advice.is_held_up(entry, supposed) {
        "held up by frost"
      } else {
        "no room or time"
      }

      stories.push("{entry.crop.name} (penciled in for week {week}): {reason}")
    }
  }

  if stories.is_empty() { stories.push("fallow") }
  stories
}

fn supposition(like: WeatherRecord?) -> Text {
  source = like.map(record => "year {record.year}'s") else "usual"
  var text = "This supposes {source} weather, and that you keep up with the work."
  if like is some(record) and record.weeks.size < weeks_per_year {
    rest = calendar.describe_weeks(record.weeks.size + 1, weeks_per_year)
    text.add("\nThat year isn't over, so usual weather stands in for {rest}.")
  }

  text
}

pub fn page(game: Game, supposed: SupposedWeather) -> Text {
  require supposed.now == game.week()

  // The real weather of later weeks can have no effect on the page.
  claim never uses weather.forecast

  // The page's weather kills no suggested sowing before the week that it's meant to fill.
  claim every advice.weeks_to_sow(crop, wanted, _) returned weeks {
    every sown in weeks {
      every week in sown..wanted { not kills(supposed.in_week(week), crop.hardiness) }
    }
  }

  now = game.week()
  year = imagine(game, supposed)
  records = year.after.larder.past[now..]
  var lines: List<Text> = ["== Plan from {short_date(now)} ==", "       {month_row(now)}"]
  for number in 1..=8 { lines.push("Bed {number}  {bed_row(year.weekends, number)}") }
  lines.append([
    "Table  {table_row(records)}",
    "(Beds: * ripe, - growing. Table: # full, + something, . bare)",
    supposition(supposed.like),
    "",
    gap_listing(records, now),
  ])
  bare_weeks = year.after.larder.bare_weeks_from(now)
  if advice.to_fill(bare_weeks, supposed) is some(found) { lines.push(advice_line(found)) }
  lines.push("")
  for number in 1..=8 {
    lines.append(bed_entry(number, stories_ahead(game, year, number, supposed)))
  }

  lines.join("\n")
}
