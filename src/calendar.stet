// The garden's year begins with the first weekend of March, so that each harvest shares a year
// with the winter that it has to last through.

pub const weeks_per_year = 52

// Weeks since the game began, from 0. What the last gardener sowed has a negative week.
pub type Week = Int

pub type WeekOfYear = Int where 1 <= it <= weeks_per_year

pub table Month | title: Str  | first_week: WeekOfYear {
  march         | "March"     | 1
  april         | "April"     | 5
  may           | "May"       | 9
  june          | "June"      | 14
  july          | "July"      | 18
  august        | "August"    | 22
  september     | "September" | 27
  october       | "October"   | 31
  november      | "November"  | 35
  december      | "December"  | 40
  january       | "January"   | 44
  february      | "February"  | 48
}

pub fn year_of(week: Week) -> Int { week.floor_div(weeks_per_year) + 1 }

pub fn week_of_year(week: Week) -> WeekOfYear { week.floor_mod(weeks_per_year) + 1 }

// The next time that a week of the year comes, which may be now.
pub fn next_time(wanted: WeekOfYear, now: Week) -> Week {
  now + (wanted - week_of_year(now)).floor_mod(weeks_per_year)
}

pub fn month_of(week: WeekOfYear) -> Month {
  Month.all.last_where(month => month.first_week <= week) else panic("March begins in week 1")
}

// Such as "weeks 5-16".
pub fn describe_weeks(first: WeekOfYear, last: WeekOfYear) -> Text {
  if first == last { "week {first}" } else { "weeks {first}-{last}" }
}

// Such as "weeks 5-16 (April to June)".
pub fn describe_span(first: WeekOfYear, last: WeekOfYear) -> Text {
  weeks = describe_weeks(first, last)
  (from, to) = (month_of(first), month_of(last))
  if from == to { "{weeks} ({from.title})" } else { "{weeks} ({from.title} to {to.title})" }
}

expect year_of(-1) == 0 and year_of(0) == 1 and year_of(51) == 1 and year_of(52) == 2
expect week_of_year(-1) == 52 and week_of_year(0) == 1 and week_of_year(52) == 1
expect next_time(3, 2) == 2 and next_time(52, 2) == 51 and next_time(2, 2) == 53
expect describe_span(4, 4) == "week 4 (March)"
expect describe_span(48, 52) == "weeks 48-52 (February)"
expect describe_span(5, 16) == "weeks 5-16 (April to June)"
