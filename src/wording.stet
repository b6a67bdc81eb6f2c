// Phrases that several of the game's pages share.
import unicode/wrapping
import ./calendar { Week }
import ./larder { Portion, count_of, crops_in }

const page_width = 79.0

// A setback that costs less than this percentage isn't worth a mention.
pub const notable_loss = 10

pub fn weeks(count: Int) -> Text { count.with_noun("week", "weeks") }

pub fn hours(count: Int) -> Text { count.with_noun("hour", "hours") }

pub fn portions(count: Int) -> Text { count.with_noun("portion", "portions") }

pub fn date(week: Week) -> Text {
  number = calendar.week_of_year(week)
  "Year {calendar.year_of(week)}, week {number} ({calendar.month_of(number).title})"
}

// Such as "year 2, week 9".
pub fn short_date(week: Week) -> Text {
  "year {calendar.year_of(week)}, week {calendar.week_of_year(week)}"
}

// Breaks a long line, and indents what follows the break.
pub fn wrapped(line: Str, indent: Str = "  ") -> Text {
  width = page_width - F64(indent.size)
  wrapping.at_spaces(line, width, piece => F64(piece.size)).join("\n{indent}")
}

// Such as "Gaps: week 4, week 9." or "Gaps: none."
pub fn listing(title: Str, items: [Text]) -> Text {
  wrapped("{title}: {if items.is_empty() { "none" } else { items.join(", ") }}.")
}

// Such as "12 kale, 3 leek".
pub fn tally(food: [Portion]) -> Text {
  crops_in(food).map(crop => "{count_of(food, crop)} {crop.name}").join(", ")
}

expect date(60) == "Year 2, week 9 (May)"
expect wrapped("ab ".repeat(27).trim()) == "ab ".repeat(26).trim() + "\n  ab"
