// The pages that show the garden as it is now.
import unicode
import ./bed { Bed, BedNumber, Planting }
import ./bed_stories { life_story }
import ./calendar
import ./crops { Crop, Family, habit }
import ./game { Game }
import ./kitchen
import ./larder { appetite }
import ./plan { Entry }
import ./soil { Level, Soil, enough, is_low, seeding_cover }
import ./weather { Weather }
import ./wording { date, hours, notable_loss, portions, tally, weeks, wrapped }

// The warning about weeds begins at this cover, which leaves at least a weekend to pull them.
const flowering_cover = seeding_cover - 10

fn progress(planting: Planting) -> Text {
  to_wait = habit(planting.crop).ripens - planting.age
  if to_wait > 0 { return "ripe in {weeks(to_wait)}" }
  "{planting.ripe} ripe, {weeks(planting.weeks_left())} left"
}

fn troubles(soil: Soil) -> Text {
  var found = List<Text>()
  if is_low(soil.nitrogen) { found.push("low N") }
  if is_low(soil.potash) { found.push("low K") }
  worst = Family.all.max_by(family => soil.pests_of(family)) else panic("there are families")
  if soil.loss_to_pests(worst) >= notable_loss { found.push(worst.pest) }
  found.join(", ")
}

fn bed_row(number: BedNumber, bed: Bed) -> List<Text> {
  cells: List<Text> = if bed.planting is some(planting) {
    [planting.crop.name, progress(planting), "{planting.health()}%"]
  } else {
    ["-", bed.history.last().map(past => "was {past.planting.crop.name}") else "", ""]
  }

  ["{number}"] + cells + ["{bed.soil.weed_cover}%", troubles(bed.soil)]
}

fn crop_warning(number: BedNumber, bed: Bed, weather: Weather) -> Text? {
  // No ripe food is lost without a warning.
  claim if bed.loss_in_week(weather) > 0 { result is not none }

  waste = try bed.coming_waste(weather)
  what = "{waste.crop.name} in bed {number}"
  match waste.ending {
    some(:frozen) => "This week's {weather.title} will kill the {what}."
    some(_) if waste.portions == 0 => none
    some(_) => "It's the last weekend to pick the {what}."
    none => "The {what} needs picking: {waste.portions} will rot this week."
  }
}

// A bed's warning, or the lack of one, says just what the week then does. This is only here to be
// proved, since a claim can't let the week pass by itself.
pub fn warning_comes_true(number: BedNumber, take bed: Bed, weather: Weather) -> Bool {
  claim result

  warning = crop_warning(number, bed, weather)
  waste = bed.pass_week(weather) else return warning is none
  plant = "{waste.crop.name} in bed {number}"
  match waste.ending {
    none => warning == "The {plant} needs picking: {waste.portions} will rot this week."
    some(:frozen) => warning == "This week's {weather.title} will kill the {plant}."
    some(_) if waste.portions > 0 => warning == "It's the last weekend to pick the {plant}."
    some(_) => warning is none
  }
}

fn sowing_warning(entry: Entry) -> Text { "It's time to sow {entry.crop.name} in bed {entry.bed}." }

// What the player will lose or miss if this week passes with nothing more done.
pub fn warnings(game: Game) -> List<Text> {
  // No bed's warning is left out.
  claim every index in 0..8 {
    if crop_warning(index + 1, game.beds[index], game.weather()) is some(warning) {
      result.has(warning)
    }
  }

  // Nor is any due entry's.
  claim every entry in game.plan.entries {
    if entry.is_due(game.week(), game.weather()) { result.has(sowing_warning(entry)) }
  }

  var found = List<Text>()
  if game.larder.stored.is_empty() and game.beds.any(bed => bed.ripe() > 0) {
    found.push("The table will be bare this week unless you harvest something.")
  }

  for index, bed in game.beds {
    if crop_warning(index + 1, bed, game.weather()) is some(warning) { found.push(warning) }
  }

  flowering = game.numbers_where(bed => flowering_cover <= bed.soil.weed_cover < seeding_cover)
  if game.weather().is_growing and not flowering.is_empty() {
    numbers = flowering.map(number => "{number}").join(", ")
    found.push(
      "Weeds are about to set seed in bed{if flowering.size > 1 { "s" } else { "" }} {numbers}."
    )
  }

  spoiling = game.larder.outlook().spoiling_this_week
  if not spoiling.is_empty() {
    found.push("More than you can eat will spoil: {tally(spoiling)}.")
  }

  found + game.plan.due(game.week(), game.weather()).map(entry => sowing_warning(entry))
}

fn stock(game: Game) -> Text {
  if game.larder.stored.is_empty() { return "empty" }
  "{portions(game.larder.stored.size)}, food for {weeks(game.larder.outlook().weeks_fed)}"
}

pub fn garden(game: Game) -> Text {
  var rows: List<List<Text>> = [["Bed", "Crop", "", "Health", "Weeds", "Soil"]]
  for index, bed in game.beds { rows.push(bed_row(index + 1, bed)) }
  var lines: List<Text> = [
    "== {date(game.week())}: {game.weather().title}, {hours(game.hours_left)} to work ==",
    unicode.format_table(rows, [:right, :left, :left, :right, :right]).trim_end(),
    "Larder: {stock(game)}. Compost: {game.heap.barrows().with_noun("barrow", "barrows")}.",
  ]

  if game.has_help() {
    lines.push("This weekend has an extra hour, with a neighbor's help.")
  }

  in_season = Crop.all.filter(crop => crop.can_be_sown(calendar.week_of_year(game.week())))
  if not in_season.is_empty() and game.beds.any(bed => bed.planting is none) {
    lines.push(wrapped("To sow now: {in_season.map(crop => crop.name).join(", ")}."))
  }

  for warning in warnings(game) { lines.push(wrapped("! {warning}")) }
  lines.join("\n")
}

// The player sees each level on a scale of 0 to 100.
fn reading(level: Level) -> Text { "{level / 10}" }

pub fn soil_survey(game: Game) -> Text {
  var rows: List<List<Text>> = [
    ["Bed"] + List.filled_by(game.beds.size, index => "{index + 1}"),
    ["Nitrogen (N)"] + game.beds.map(bed => reading(bed.soil.nitrogen)),
    ["Potash (K)"] + game.beds.map(bed => reading(bed.soil.potash)),
    ["Weed seeds"] + game.beds.map(bed => reading(bed.soil.weed_seeds)),
  ]
  for family in Family.all {
    losses = game.beds.map(bed => "{bed.soil.loss_to_pests(family)}%")
    rows.push(["{family.pest} ({family.name})"] + losses)
  }

  unicode.format_table(rows, [unicode.Align.left] + game.beds.map(_ => unicode.Align.right))
    + "Levels go up to 100, and crops go hungry below {reading(enough)}.\n"
    + "Each pest's row is the share of a host crop that it would take today."
}

pub fn bed_page(number: BedNumber, bed: Bed) -> Text {
  soil = bed.soil
  pests = Family.all
    .filter(family => soil.loss_to_pests(family) > 1)
    .map(family => "{family.pest} {soil.loss_to_pests(family)}%")
  var lines: List<Text> = [
    "Bed {number}: " + (bed.planting.map(now => "{now.crop.name}, {progress(now)}.") else "empty."),
    "Nitrogen {reading(soil.nitrogen)}, potash {reading(soil.potash)}, "
      + "weed seeds {reading(soil.weed_seeds)}. Weeds cover {soil.weed_cover}%.",
    "Pests: {if pests.is_empty() { "only traces" } else { pests.join(", ") }}.",
  ]
  for life in bed.lives() { lines.push("- {life_story(life)}") }
  lines.map(line => wrapped(line)).join("\n")
}

pub fn larder_page(game: Game) -> Text {
  if game.larder.stored.is_empty() { return "The larder is empty." }
  var rows: List<List<Text>> = [["Food", "Portions", "Good for"]]
  in_turn = game.larder.stored.sorted_by(portion => portion.good_through)
  for shelf in in_turn.chunks_by(portion => portion) {
    life = shelf[0].good_through - game.week() + 1
    rows.push([kitchen.ingredient(shelf[0]), "{shelf.size}", weeks(life)])
  }

  unicode.format_table(rows, [:left, :right])
    + "In all, {stock(game)}.\nThe family eats up to {appetite} a week, from the top of this list."
}
