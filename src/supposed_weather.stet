// The weather that a plan supposes, since it mustn't know what the real weather will be.
import ./calendar { Week, WeekOfYear, weeks_per_year }
import ./game { Count, Game }
import ./weather { Weather, forecast }

// `now` is the week in which the plan is made. Later weeks are usual, or like a recorded year's.
pub data SupposedWeather { now: Week, weather_now: Weather, like: WeatherRecord? = none }

pub fn SupposedWeather.new(game: Game, like_year: Count?) -> SupposedWeather {
  like = like_year.map(year => weather_record(game, year))
  SupposedWeather { now: game.week(), weather_now: game.weather(), like }
}

// The record of a year that isn't over stops at `now`, and usual weather stands in for the rest.
pub fn SupposedWeather.in_week(self, week: Week) -> Weather {
  // This week keeps its own weather, and any other takes that of the recorded week with its number.
  claim if week == @now {
    result == @weather_now
  } else if @like is some(record) and week.floor_mod(52) < record.weeks.size {
    result == record.weeks[week.floor_mod(52)]
  }

  if week == @now { return @weather_now }
  number = calendar.week_of_year(week)
  @like?.weeks.get(number - 1) else usual_weather(number)
}

table usual_weather(week: WeekOfYear) -> Weather {
  5..=34 => :mild
  _      => :frost
}

// A year's weather from its week 1 on, as far as the player has had it.
pub data WeatherRecord { year: Count, weeks: List<Weather> }

// It comes from the seed, so a saved game needs no record of it.
fn weather_record(game: Game, year: Count) -> WeatherRecord {
  require year <= calendar.year_of(game.week())
  claim result.year == year
    and (year - 1) * 52 + result.weeks.size == min(year * 52, game.week() + 1)
  claim every index in 0..result.weeks.size {
    result.weeks[index] == forecast(game.seed, (year - 1) * 52 + index)
  }

  // Even for a year that isn't over, it never looks past this week.
  claim before forecast(_, week) { week <= game.week() }

  first = (year - 1) * weeks_per_year
  weeks_had = min(game.week() - first + 1, weeks_per_year)
  WeatherRecord {
    year,
    weeks: List.filled_by(weeks_had, index => forecast(game.seed, first + index)),
  }
}
