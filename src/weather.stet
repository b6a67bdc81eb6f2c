// Each week's weather, which depends only on the game's seed.
import random
import ./calendar { Week, WeekOfYear }
import ./crops { Hardiness }

pub type Percent = Int where 0 <= it <= 100

// `hours` is how long the player can work that weekend, and `thirst` is how much plants suffer.
pub table Weather | title: Str    | hours: Size | is_growing: Bool | thirst: Percent {
  deep_freeze     | "deep freeze" | 1           | false            | 0
  frost           | "frost"       | 2           | false            | 0
  cold            | "cold"        | 3           | false            | 0
  wet             | "wet"         | 2           | true             | 0
  mild            | "mild"        | 4           | true             | 0
  warm            | "warm"        | 4           | true             | 0
  drought         | "drought"     | 4           | true             | 50
}

claim every weather: Weather {
  weather.is_growing == (weather is not :cold | :frost | :deep_freeze)
    and weather.hours == match weather {
      :deep_freeze => 1
      :wet | :frost => 2
      :cold => 3
      else => 4
    }
}

pub table kills(weather: Weather, hardiness: Hardiness) -> Bool {
  :deep_freeze | :tender or :hardy => true
  :frost       | :tender           => true
  _            | _                 => false
}

type Roll = Int where 0 <= it < 100

table climate(week: WeekOfYear, roll: Roll) -> Weather {
  1..=4   | 0..=24  => :frost
  1..=4   | 25..=59 => :cold
  1..=4   | _       => :mild
  5..=8   | 0..=14  => :frost
  9..=12  | 0..=5   => :frost
  5..=12  | 80..=99 => :wet
  5..=12  | _       => :mild
  13..=17 | 0..=39  => :mild
  18..=26 | 0..=21  => :drought
  13..=26 | 85..=99 => :wet
  13..=26 | _       => :warm
  27..=30 | 0..=19  => :warm
  31..=34 | 0..=19  => :frost
  27..=34 | 75..=99 => :wet
  27..=34 | _       => :mild
  35..=39 | 80..=99 => :mild
  40..=51 | 0..=3   => :deep_freeze
  _       | 0..=39  => :frost
  _       | _       => :cold
}

// What the almanac says about each hardiness.
claim every weather: Weather {
  kills(weather, :tender) == (weather is :frost | :deep_freeze)
    and kills(weather, :hardy) == (weather is :deep_freeze)
    and not kills(weather, :tough)
}

// What the help says about frost.
claim every week: WeekOfYear {
  every roll: Roll {
    (not 13 <= week <= 30 or not kills(climate(week, roll), :tender))
      and (40 <= week <= 51 or not kills(climate(week, roll), :hardy))
  }
}

pub fn forecast(seed: u32, week: Week) -> Weather {
  var rng = random.stream(seed, week)
  climate(calendar.week_of_year(week), rng.below(100))
}

test "ten years bring every kind of weather, and two seeds differ" {
  decade = List.filled_by(520, week => forecast(1, week))
  expect decade.has(each(Weather.all))
  expect decade != List.filled_by(520, week => forecast(2, week))
}

test "some winters have a deep freeze, but most don't" {
  winters = List.filled_by(200, year => List.filled_by(52, week => forecast(1, year * 52 + week)))
  expect 50 <= winters.count(winter => winter.has(:deep_freeze)) < 100
}
