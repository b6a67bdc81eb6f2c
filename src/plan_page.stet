// The page that shows how the year ahead would go.
import ./game { BedNumber, Game }
import ./notebook
import ./plan { Entry }
import ./calendar
import ./weather { Weather }
import ./wording { life_story, short_date }
import ./year_ahead { Weekend, Year, imagine, supposed_weather }

fn bed_row(weekends: [Weekend], number: BedNumber) -> Text {
  marks = weekends.map(weekend => {
    if weekend.was_ripe[number - 1] {
      "*"
    } else if weekend.is_planted[number - 1] {
      "-"
    } else {
      "."
    }
  })

  marks.join("")
}

fn was_sown(entry: Entry, year: Year) -> Bool {
  year.weekends.any(weekend => weekend.jobs.has(:sow(entry.bed, entry.crop)))
}

// The bed's crops from today's on, and then its entries that weren't sown.
fn bed_stories(game: Game, year: Year, number: BedNumber) -> List<Text> {
  bed = year.after.bed(number)
  ended = bed.history[game.bed(number).history.size..]
  var stories = ended.map(past => life_story(past.planting, past.ending))
  if bed.planting is some(planting) { stories.push(life_story(planting, none)) }
  for entry in game.plan.entries {
    if entry.bed == number and not was_sown(entry, year) {
      week = calendar.week_of_year(entry.week)
      stories.push("{entry.crop.name} (penciled in for week {week}): no room or time")
    }
  }

  if stories.is_empty() { stories.push("fallow") }
  stories
}

// It's told this week's weather, so that it has no need to ask the forecast.
pub fn page(game: Game, weather_now: Weather) -> Text {
  now = game.week()
  year = imagine(game, week => supposed_weather(week, now, weather_now))
  pages = year.after.larder.past[now..]
  var lines: List<Text> = ["== Plan from {short_date(now)} ==", "       {notebook.month_row(now)}"]
  for number in 1..=8 { lines.push("Bed {number}  {bed_row(year.weekends, number)}") }
  lines.append([
    "Table  {notebook.table_row(pages)}",
    "(Beds: * ripe, - growing. Table: # full, + something, . bare)",
    "This supposes usual weather, and that you keep up with the work.",
    "",
    notebook.gap_listing(pages, now),
    "",
  ])
  for number in 1..=8 {
    lines.append(notebook.bed_entry(number, bed_stories(game, year, number)))
  }

  lines.join("\n")
}
