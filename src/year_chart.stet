// The chart of a year at the table, and its gaps, which the notebook and the plan both show.
import ./calendar { Week, describe_span, week_of_year, weeks_per_year }
import ./larder { FoodRecord, appetite }
import ./wording { listing }

// Each month's name over its first week, in a row of 52 weeks.
pub fn month_row(start: Week) -> Text {
  var row = ""
  for column in 0..weeks_per_year {
    week = week_of_year(start + column)
    month = calendar.month_of(week)
    if month.first_week == week { row = row.pad_end(column) + month.title[..3] }
  }

  row
}

fn mark(record: FoodRecord) -> Str {
  if record.is_bare() { "." } else if record.eaten.size < appetite { "+" } else { "#" }
}

pub fn table_row(records: [FoodRecord]) -> Text { records.map(record => mark(record)).join("") }

// A run of bare weeks. A year's end splits one in two.
data Gap { first: Week, last: Week }

// The records begin with the week `start`.
fn gaps(records: [FoodRecord], start: Week) -> List<Gap> {
  var found = List<Gap>()
  for index, record in records {
    if not record.is_bare() { continue }
    week = start + index
    if edit found.last() is some(gap) and gap.last == week - 1 and week_of_year(week) != 1 {
      gap.last = week
    } else {
      found.push(Gap { first: week, last: week })
    }
  }

  found
}

pub fn gap_listing(records: [FoodRecord], start: Week) -> Text {
  spans =
    gaps(records, start).map(gap => describe_span(week_of_year(gap.first), week_of_year(gap.last)))
  listing("Gaps", spans)
}
