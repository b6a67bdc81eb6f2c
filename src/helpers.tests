import random
import ./bed { BedNumber, Planting }
import ./calendar { Week }
import ./commands
import ./crops { Crop }
import ./game { Game, Job }
import ./session
import ./supposed_weather { SupposedWeather, WeatherRecord }
import ./weather { Weather }

// Types the lines that semicolons divide, and returns the reply to the last.
pub fn typed(edit game: Game, lines: Str) -> Text {
  var text = ""
  for line in lines.split(';') { text = session.reply(edit game, commands.parse(line)) }
  text
}

// The plan for a new garden, once these lines have been typed.
pub fn plan_after(seed: u32, lines: Str) -> Text {
  var game = Game(seed)
  typed(edit game, "{lines}; plan")
}

// Lets weeks pass with no work done, whatever the news or the warnings.
pub fn wait(edit game: Game, weeks: Int) {
  for _ in 0..weeks { _ = game.end_week() }
}

pub fn wait_until(edit game: Game, week: Week) { wait(edit game, week - game.week()) }

// The first seed that's wanted, counting from `from` and going round after the last.
pub fn seed_where(is_wanted: fn(u32) -> Bool, from: u32 = 0) -> u32 {
  var seed = from
  while not is_wanted(seed) { seed +%= 1 }
  seed
}

// Supposes any weather at all for the week `now` and the 52 after it.
pub fn supposing(now: Week, weather_in: fn(Week) -> Weather) -> SupposedWeather {
  weeks = List.filled_by(52, index => weather_in(calendar.next_time(index + 1, now + 1)))
  SupposedWeather { now, weather_now: weather_in(now), like: WeatherRecord { year: 1, weeks } }
}

// Every crop that the garden has had, whether it has ended or still stands.
pub fn all_plantings(game: Game) -> List<Planting> {
  game.beds.flat_map(bed => bed.history.map(past => past.planting))
    + game.beds.filter_map(bed => bed.planting)
}

// Most random jobs are refused, so this player keeps trying until the hours are gone.
pub fn busy_weekend(edit game: Game, edit rng: random.Rng) {
  for _ in 0..40 {
    number = BedNumber(rng.between(1, 8))
    crop = Crop.all[rng.below(Crop.all.size)]
    job: Job = match rng.below(100) {
      0..=24 => :sow(number, crop)
      25..=59 => :harvest(number)
      60..=89 => :preserve(crop)
      90..=92 => :weed(number)
      93..=95 => :compost(number)
      96..=98 => :give(crop, rng.between(1, 30))
      else => :clear(number)
    }

    _ = game.work(job) catch _ { 0 }
  }
}

pub fn busy_game(seed: u32, weeks: Int) -> Game {
  var game = Game(seed), rng = random.new(seed)
  for _ in 0..weeks {
    busy_weekend(edit game, edit rng)
    wait(edit game, 1)
  }

  game
}

// A busy game, partway through a weekend, with up to 30 entries.
pub fn planned_game(seed: u32, weeks: Int) -> Game {
  var game = busy_game(seed, weeks), rng = random.stream(seed, weeks)
  if rng.below(2) == 0 { _ = typed(edit game, "harvest") }
  for _ in 0..rng.below(31) {
    crop = Crop.all[rng.below(Crop.all.size)]
    (first, last) = crops.sowing_weeks(crop)
    _ = typed(edit game, "plan {crop.name} {rng.between(1, 8)} {rng.between(first, last)}")
  }

  game
}
