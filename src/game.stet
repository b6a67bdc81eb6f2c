// The whole game: what the player may do in a weekend, and what happens in the week that follows.
part game/jobs

import bytes { Bytes }
import random
import ./bed { Bed, BedNumber, Waste }
import ./calendar { Week, WeekOfYear }
import ./compost { CompostHeap }
import ./crops { Crop, Family, preserve_for }
import ./larder { Larder, FoodRecord, count_of }
import ./plan { Entry, Plan }
import ./soil { Soil, seeding_cover }
import ./weather { Weather, forecast }

// A neighbor who's given this many portions in a week helps for an hour the next weekend.
pub const generous_gift = 15

const scraps_per_plant = 10

pub type Count = Int where it >= 1

// Ripe portions that were never picked, and went from a bed to the compost heap.
pub data Unpicked { week: Week, crop: Crop, portions: Size }

pub type Game {
  pub readonly seed: u32,
  pub readonly beds: [Bed; 8],
  pub readonly larder: Larder,
  pub readonly heap: CompostHeap,
  pub readonly unpicked: List<Unpicked> = [],
  pub readonly hours_left: Size,
  pub readonly plan: Plan = Plan(),
}

pub Game is Bytes { is_saved = true }

// A bed in which the last gardener sowed a crop some weeks ago.
fn leave_crop(edit bed: Bed, crop: Crop, weeks_ago: Size) {
  bed.sow(crop, -weeks_ago)
  for _ in 0..weeks_ago { _ = bed.pass_week(:cold) }
}

pub fn Game.new(seed: u32) -> Game {
  claim result.larder == Larder() and result.hours_left == result.weather().hours

  var rng = random.new(seed)
  var beds = [Bed(Soil.inherited(edit rng)); 8]
  for edit bed in beds[1..] { bed = Bed(Soil.inherited(edit rng)) }
  leave_crop(edit beds[0], :leek, 37)
  leave_crop(edit beds[1], :broccoli, 34)
  Game {
    seed,
    beds,
    larder: Larder(),
    heap: CompostHeap.inherited(),
    hours_left: forecast(seed, 0).hours,
  }
}

pub fn Game.week(self) -> Size { @larder.week() }

// The weather of the week that this weekend begins.
pub fn Game.weather(self) -> Weather { forecast(@seed, @week()) }

pub fn Game.bed(self, number: BedNumber) -> read Bed { @beds[number - 1] }

pub fn Game.numbers_where(self, is_wanted: fn(Bed) -> Bool) -> List<BedNumber> {
  var numbers = List<BedNumber>()
  for index, bed in @beds {
    if is_wanted(bed) { numbers.push(index + 1) }
  }

  numbers
}

pub fn Game.fresh_portions(self, crop: Crop) -> Size {
  @larder.stored.count(portion => portion.is_fresh(crop))
}

pub fn Game.has_help(self) -> Bool {
  claim result == (@week() > 0 and @larder.past[@week() - 1].given.size >= 15)

  @larder.past.last() is some(record) and record.given.size >= generous_gift
}

fn Game.compost_waste(edit self, week: Week, waste: Waste) {
  @heap.add(waste.portions + if waste.ending is none { 0 } else { scraps_per_plant })
  if waste.portions > 0 {
    @unpicked.push(Unpicked { week, crop: waste.crop, portions: waste.portions })
  }
}

// What a bed has sent to the heap in all its life: a scrap for each portion, and 10 for each plant.
spec fn scraps_from(bed: Bed) -> Int { bed.rotted() + 10 * bed.history.size }

spec fn scraps_from_all(beds: [Bed]) -> Int { beds.sum(bed => scraps_from(bed)) }

// What the notebook should gain, now that a bed has changed from `before` to `after`.
spec fn newly_unpicked(before: Bed, after: Bed, week: Week) -> List<Unpicked> {
  planting = before.planting else return []
  portions = Size.of(after.rotted() - before.rotted()) else return []
  if portions == 0 { [] } else { [Unpicked { week, crop: planting.crop, portions }] }
}

// All but the entries is the same: the hours, the beds, the food, the heap and every record.
pub spec fn Game.differs_only_in_plan(self, other: Game) -> Bool {
  identical(self, Game { ..other, plan: @plan })
}

// Makes an entry for the next time that the week comes, and returns it.
pub fn Game.pencil_in(edit self, number: BedNumber, crop: Crop, week: WeekOfYear) -> Entry {
  claim @differs_only_in_plan(old self)
  claim succeeds == (crops.sowing_weeks(crop).0 <= week <= crops.sowing_weeks(crop).1)
  claim if fails { @plan == old @plan }
  claim if succeeds {
    @week() <= result.week < @week() + 52
      and result.week % 52 + 1 == week
      and result.bed == number
      and result.crop == crop
  }

  claim if succeeds {
    is_permutation(
      @plan.entries,
      (old @plan.entries).filter(entry => entry.bed != number or entry.crop != crop) + [result],
    )
  }

  if not crop.can_be_sown(week) { fail Refusal.out_of_season(crop) }
  entry = Entry { week: calendar.next_time(week, @week()), bed: number, crop }
  @plan.add(entry)
  entry
}

// Returns whether there was such an entry.
pub fn Game.rub_out(edit self, number: BedNumber, crop: Crop) -> Bool {
  claim @differs_only_in_plan(old self)
  claim @plan.entries
    == (old @plan.entries).filter(entry => entry.bed != number or entry.crop != crop)

  @plan.rub_out(number, crop)
}

pub type BedNews = first_ripe(Crop) | wasted(Waste)

pub data WeekReport { week: Week, food: FoodRecord, news: List<(BedNumber, BedNews)> }

spec fn larder_after_week(before: Larder) -> Larder {
  var after = before
  _ = after.end_week()
  after
}

spec fn bed_after_week(before: Bed, weather: Weather) -> Bed {
  var after = before
  _ = after.pass_week(weather)
  after
}

// Lets a week of this weather pass, and begins the next weekend. It never asks the forecast, so it
// serves for an imagined week as well as a real one.
pub fn Game.pass_week(edit self, weather: Weather, next_weather: Weather) -> WeekReport {
  // The week goes on record, with nothing added to its harvest. It's bare just if nothing was
  // stored.
  claim @larder.past == old @larder.past + [result.food]
  claim result.food.picked == old @larder.this_week.picked and @larder.this_week.picked.is_empty()
  claim result.food.is_bare() == (old @larder.stored).is_empty()

  // Only the player gives food away. All that was stored is eaten, spoils or is still there.
  claim result.food.given == old @larder.this_week.given and @larder.this_week.given.is_empty()
  claim is_permutation(old @larder.stored, result.food.eaten + result.food.spoiled + @larder.stored)

  // The larder has one week's meals, and each bed one week of the weather.
  claim @larder == larder_after_week(old @larder)
  claim every index in 0..8 { @beds[index] == bed_after_week((old @beds)[index], weather) }

  claim @seed == old @seed and result.week == (old self).week()

  // What spoiled, the peelings, and all that rotted or died in a bed reach the heap.
  claim @heap.scraps() - (old @heap).scraps()
    == result.food.spoiled.size
      + result.food.eaten.size / 4
      + scraps_from_all(@beds)
      - scraps_from_all(old @beds)

  // A tenth of what hasn't yet rotted does so, but only in growing weather.
  claim @heap.rotted_scraps() - (old @heap).rotted_scraps()
    == if weather.is_growing {
      (@heap.scraps() - (old @heap).rotted_scraps()).ceil_div(10)
    } else {
      0
    }

  // The notebook gains just what rotted in the beds.
  claim @unpicked
    == old @unpicked + range_list(0, 8)
      .flat_map(index => newly_unpicked((old @beds)[index], @beds[index], result.week))

  // A pest multiplies only in a bed where its host is growing.
  claim every index in 0..8 {
    every family: Family {
      @beds[index].soil.pests_of(family) <= (old @beds)[index].soil.pests_of(family)
        or (old @beds)[index].hosts(family)
    }
  }

  // An entry is dropped just when its season has ended.
  claim @plan.entries == (old @plan.entries).filter(entry => @week() <= entry.season_end())

  // Hours can't be saved up.
  claim @hours_left == next_weather.hours + Int(@has_help())

  week = @week()
  var news = List<(BedNumber, BedNews)>()
  for number in 1..9 {
    invariant every index in 0..8 {
      @beds[index]
        == if index < number - 1 {
          bed_after_week((old @beds)[index], weather)
        } else {
          (old @beds)[index]
        }
    }

    invariant @heap.scraps() - (old @heap).scraps()
      == scraps_from_all(@beds) - scraps_from_all(old @beds)
    invariant @unpicked
      == old @unpicked + range_list(0, number - 1)
        .flat_map(index => newly_unpicked((old @beds)[index], @beds[index], week))

    if @beds[number - 1].pass_week(weather) is some(waste) {
      @compost_waste(week, waste)
      news.push((number, :wasted(waste)))
    }

    if @bed(number).planting is some(planting) and planting.has_just_ripened() {
      news.push((number, :first_ripe(planting.crop)))
    }
  }

  food = @larder.end_week()
  peelings = food.eaten.size / 4
  @heap.add(food.spoiled.size + peelings)
  @heap.pass_week(weather)
  @plan.drop_missed(@week())
  @hours_left = next_weather.hours + Int(@has_help())
  WeekReport { week, food, news }
}

pub fn Game.end_week(edit self) -> WeekReport {
  // Just one week passes, with the weather that was forecast, and nothing else changes.
  claim Game.pass_week.calls.size == 1 and @week() == (old self).week() + 1
  claim before Game.pass_week(state, weather, _) {
    identical(state, old self) and weather == (old self).weather()
  }

  claim any Game.pass_week(after, _, next_weather) returned report {
    identical(self, after) and next_weather == @weather() and result == report
  }

  @pass_week(@weather(), forecast(@seed, @week() + 1))
}
