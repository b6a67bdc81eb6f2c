// The whole state of a game. Only this module can change it, and each way to do so has a part.
part game/new_garden, game/jobs, game/entries, game/week

import bytes { Bytes }
import random
import ./bed { Bed, BedNumber, Waste }
import ./calendar { Week, WeekOfYear }
import ./compost { CompostHeap }
import ./crops { Crop, Family, preserve_for }
import ./larder { FoodRecord, Larder, count_of }
import ./plan { Entry, Plan }
import ./soil { Soil, seeding_cover }
import ./weather { Weather, forecast }

// A neighbor who's given this many portions in a week helps for an hour the next weekend.
pub const generous_gift = 15

const scraps_per_plant = 10

pub type Count = Int where it >= 1

// Ripe portions that were never picked, and went from a bed to the compost heap.
pub data Unpicked { week: Week, crop: Crop, portions: Size }

pub type Game {
  pub readonly seed: u32,
  pub readonly beds: [Bed; 8],
  pub readonly larder: Larder,
  pub readonly heap: CompostHeap,
  pub readonly unpicked: List<Unpicked> = [],
  pub readonly hours_left: Size,
  pub readonly plan: Plan = Plan(),
}

pub Game is Bytes { is_saved = true }

pub fn Game.week(self) -> Size { @larder.week() }

// The weather of the week that this weekend begins.
pub fn Game.weather(self) -> Weather { forecast(@seed, @week()) }

pub fn Game.bed(self, number: BedNumber) -> read Bed { @beds[number - 1] }

pub fn Game.numbers_where(self, is_wanted: fn(Bed) -> Bool) -> List<BedNumber> {
  var numbers = List<BedNumber>()
  for index, bed in @beds {
    if is_wanted(bed) { numbers.push(index + 1) }
  }

  numbers
}

pub fn Game.fresh_portions(self, crop: Crop) -> Size {
  @larder.stored.count(portion => portion.is_fresh(crop))
}

pub fn Game.has_help(self) -> Bool {
  claim result == (@week() > 0 and @larder.past[@week() - 1].given.size >= 15)

  @larder.past.last() is some(record) and record.given.size >= generous_gift
}

fn Game.compost_waste(edit self, week: Week, waste: Waste) {
  @heap.add(waste.portions + if waste.ending is none { 0 } else { scraps_per_plant })
  if waste.portions > 0 {
    @unpicked.push(Unpicked { week, crop: waste.crop, portions: waste.portions })
  }
}

// What a bed has sent to the heap in all its life: a scrap for each portion, and 10 for each plant.
spec fn scraps_from(bed: Bed) -> Int { bed.rotted() + 10 * bed.history.size }

// What the notebook should gain, now that a bed has changed from `before` to `after`.
spec fn newly_unpicked(before: Bed, after: Bed, week: Week) -> List<Unpicked> {
  planting = before.planting else return []
  portions = Size.of(after.rotted() - before.rotted()) else return []
  if portions == 0 { [] } else { [Unpicked { week, crop: planting.crop, portions }] }
}
