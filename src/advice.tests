import ./almanac
import ./helpers { supposing }

fn mild_from(now: Week) -> SupposedWeather { supposing(now, _ => :mild) }

test "bare weeks that no sowing can reach are passed over, and may leave no advice" {
  expect to_fill([0, 3], mild_from(0)) is none
  expect to_fill([0, 3, 4, 5], mild_from(0))
    == Advice { bare_week: 4, suggestions: [Suggestion { crop: :radish, first: 0, last: 0 }] }
  expect to_fill([47, 52], mild_from(37)) is none
}

test "with no frost, a suggestion has just the weeks that the almanac's columns allow" {
  row = almanac.overview().lines()[each(1..=17)].words().map(word => Text(word))
  crop = Crop.from_name(row[0]) else panic("the row is a crop's")
  [from, to, ripens, bears] = "{row[2]}-{row[3]}-{row[4]}".split('-')
      .filter_map(word => word.to_int())
    else panic("four numbers")
  for now in 0..52 {
    mild = mild_from(now)
    for wanted in now..now + 52 {
      weeks = List.filled_by(52, offset => now + offset).filter(week => {
        from <= week % 52 + 1 <= to and week + ripens <= wanted < week + ripens + bears
      })

      expect weeks_to_sow(crop, wanted, mild) == weeks
      for at in 1..weeks.size { expect weeks[at] % 52 == weeks[at - 1] % 52 + 1 }
    }
  }
}
