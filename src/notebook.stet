// The annual notebook: a year's gaps, its gluts, and what each bed has grown.
import unicode
import ./bed { Bed, Planting }
import ./bed_stories { bed_entry, life_story }
import ./calendar { weeks_per_year }
import ./crops { Crop, habit }
import ./game { Count, Game }
import ./larder { FoodRecord, appetite, count_of }
import ./wording { listing, weeks }
import ./year_chart { gap_listing, month_row, table_row }

// A crop is a glut if this many portions of it were given away or composted in the year.
const glut_size = 15

// The records of the year's weeks that have ended.
fn ended_weeks(game: Game, year: Count) -> [FoodRecord] {
  first = (year - 1) * weeks_per_year
  game.larder.past[first..min(first + weeks_per_year, game.week())]
}

pub fn has_begun(game: Game, year: Count) -> Bool { year <= calendar.year_of(game.week()) }

// The year's score, in which lower is better.
pub fn bare_weeks(game: Game, year: Count) -> Size {
  require has_begun(game, year)
  claim result == game.larder.past[(year - 1) * 52..min(year * 52, game.larder.past.size)].count(
    record => record.eaten.size == 0
  )

  ended_weeks(game, year).count(record => record.is_bare())
}

// What became of one crop in one year. `unpicked` rotted in the beds, and was composted too.
data Account {
  crop: Crop,
  opening: Int,
  picked: Int,
  eaten: Int,
  given: Int,
  spoiled: Int,
  unpicked: Int,
}

fn account(game: Game, year: Count, crop: Crop) -> Account {
  require has_begun(game, year)

  // What this year's page shows as stored is what the larder really holds.
  claim if year == calendar.year_of(game.week()) {
    result.stored() == count_of(game.larder.stored, crop)
  }

  earlier = game.larder.past[..(year - 1) * weeks_per_year]
  var records = copy ended_weeks(game, year)
  if year == calendar.year_of(game.week()) { records.push(game.larder.this_week) }
  prove if year == calendar.year_of(game.week()) {
    earlier + records == game.larder.past + [game.larder.this_week]
  }

  prove if year == calendar.year_of(game.week()) {
    earlier.sum(record => larder.gain(record, crop))
        + records.sum(record => larder.gain(record, crop))
      == count_of(game.larder.stored, crop)
  }

  prove records.sum(record => larder.gain(record, crop))
    == records.sum(record => record.picked.count(picked => picked == crop))
      - records.sum(record => count_of(record.eaten, crop))
      - records.sum(record => count_of(record.given, crop))
      - records.sum(record => count_of(record.spoiled, crop))
  unpicked = game.unpicked.filter(lost => lost.crop == crop and calendar.year_of(lost.week) == year)
  Account {
    crop,
    opening: earlier.sum(record => larder.gain(record, crop)),
    picked: records.sum(record => record.picked.count(picked => picked == crop)),
    eaten: records.sum(record => count_of(record.eaten, crop)),
    given: records.sum(record => count_of(record.given, crop)),
    spoiled: records.sum(record => count_of(record.spoiled, crop)),
    unpicked: unpicked.sum(lost => lost.portions),
  }
}

fn Account.stored(self) -> Int { @opening + @picked - @eaten - @given - @spoiled }

fn Account.surplus(self) -> Int { @given + @spoiled + @unpicked }

fn Account.figures(self) -> List<Int> {
  [@opening, @picked, @eaten, @given, @spoiled, @stored(), @unpicked]
}

fn ledger(accounts: [Account]) -> Text {
  headings: List<Text> = ["Carried", "Picked", "Eaten", "Given", "Spoiled", "Stored", "Unpicked"]
  var rows: List<List<Text>> = [["Portions"] + headings]
  for entry in accounts {
    rows.push([entry.crop.name] + entry.figures().map(figure => "{figure}"))
  }

  totals = List.filled_by(headings.size, at => "{accounts.sum(entry => entry.figures()[at])}")
  rows.push(["in all"] + totals)
  unicode.format_table(rows, [unicode.Align.left] + headings.map(_ => unicode.Align.right))
    + "(What spoiled, and what rotted unpicked, went on the compost heap.)"
}

// The latest year in which the crop has stood in its bed.
fn last_year_of(planting: Planting) -> Int {
  calendar.year_of(planting.sown + min(planting.age, habit(planting.crop).lifespan() - 1))
}

// Whether the crop stood in its bed during the year.
fn grew_in(planting: Planting, year: Count) -> Bool {
  calendar.year_of(planting.sown) <= year <= last_year_of(planting)
}

// The year's crops in full, and then the three years before it by name, to help with rotation.
fn bed_history(number: Int, bed: Bed, year: Count) -> List<Text> {
  var stories =
    bed.lives().filter(life => grew_in(life.planting, year)).map(life => life_story(life))
  if stories.is_empty() { stories.push("fallow") }
  earlier = bed.history
    .map(past => past.planting)
    .filter(planting => year - 3 <= last_year_of(planting) < year)
  if not earlier.is_empty() {
    stories.push(
      "before that: " + earlier.reversed().map(planting => planting.crop.name).join(", ")
    )
  }

  bed_entry(number, stories)
}

pub fn page(game: Game, year: Count) -> Text {
  require has_begun(game, year)

  start = (year - 1) * weeks_per_year
  records = ended_weeks(game, year)
  full = records.count(record => record.eaten.size == appetite)
  so_far = if records.size < weeks_per_year { " so far" } else { "" }
  accounts = Crop.all
    .map(crop => account(game, year, crop))
    .filter(entry => entry.figures().any(figure => figure > 0))
  gluts =
    accounts.filter(entry => entry.surplus() >= glut_size).sorted_by(entry => -entry.surplus())
  var lines: List<Text> = [
    "== Notebook for year {year}{so_far} ==",
    "The table was bare for {bare_weeks(game, year)} of {weeks(records.size)}, and full for {full}.",
    month_row(start),
    table_row(records),
    "(# full, + something, . bare)",
    "",
    gap_listing(records, start),
    listing("Gluts", gluts.map(entry => "{entry.crop.name} ({entry.surplus()} too many)")),
    "",
    ledger(accounts),
    "",
  ]
  for index, bed in game.beds { lines.append(bed_history(index + 1, bed, year)) }
  if year > 1 {
    scores = List.filled_by(year, index => "{bare_weeks(game, index + 1)}")
    lines.append(["", listing("Bare weeks, year by year", scores)])
  }

  lines.join("\n")
}
