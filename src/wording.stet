// Phrases that several of the game's pages share.
import unicode/wrapping
import ./bed { Ending, Planting, Setback }
import ./calendar { Week }
import ./larder { Portion, count_of, crops_in }

const page_width = 79.0

// A setback that costs less than this percentage isn't worth a mention.
pub const notable_loss = 10

pub fn weeks(count: Int) -> Text { count.with_noun("week", "weeks") }

pub fn hours(count: Int) -> Text { count.with_noun("hour", "hours") }

pub fn portions(count: Int) -> Text { count.with_noun("portion", "portions") }

pub fn date(week: Week) -> Text {
  number = calendar.week_of_year(week)
  "Year {calendar.year_of(week)}, week {number} ({calendar.month_of(number).title})"
}

// Such as "year 2, week 9".
pub fn short_date(week: Week) -> Text {
  "year {calendar.year_of(week)}, week {calendar.week_of_year(week)}"
}

// Breaks a long line, and indents what follows the break.
pub fn wrapped(line: Str, indent: Str = "  ") -> Text {
  width = page_width - F64(indent.size)
  wrapping.at_spaces(line, width, piece => F64(piece.size)).join("\n{indent}")
}

// Such as "Gaps: week 4, week 9." or "Gaps: none."
pub fn listing(title: Str, items: [Text]) -> Text {
  wrapped("{title}: {if items.is_empty() { "none" } else { items.join(", ") }}.")
}

// Such as "12 kale, 3 leek".
pub fn tally(food: [Portion]) -> Text {
  crops_in(food).map(crop => "{count_of(food, crop)} {crop.name}").join(", ")
}

// Such as "lost 12% to weeds, 30% to clubroot".
pub fn setbacks(planting: Planting) -> Text? {
  notable = Setback.all.filter(setback => planting.loss(setback) >= notable_loss)
  if notable.is_empty() { return none }
  losses = notable.map(setback => {
    cause = if setback == :pests { planting.crop.family.pest } else { setback.name }
    "{planting.loss(setback)}% to {cause}"
  })

  "lost " + losses.join(", ")
}

// One line of a bed's history. A crop that's still growing has no ending.
pub fn life_story(planting: Planting, ending: Ending?) -> Text {
  sown = if planting.sown < 0 { "inherited" } else { "sown {short_date(planting.sown)}" }
  var facts: List<Text> = ["{planting.picked} picked"]
  if planting.rotted > 0 { facts.push("{planting.rotted} rotted") }
  if setbacks(planting) is some(losses) { facts.push(losses) }
  match ending {
    none => facts.push("still growing")
    some(:frozen) => facts.push("killed by frost")
    some(:cleared) => facts.push("pulled up")
    some(:finished) => {}
  }

  "{planting.crop.name} ({sown}): {facts.join("; ")}"
}

expect date(60) == "Year 2, week 9 (May)"
expect wrapped("ab ".repeat(27).trim()) == "ab ".repeat(26).trim() + "\n  ab"
