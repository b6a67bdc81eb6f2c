// The whole game: what the player may do in a weekend, and what happens in the week that follows.
part game/jobs, game/week

import bytes { Bytes }
import random
import ./bed { Bed, BedNumber, Waste }
import ./calendar { Week, WeekOfYear }
import ./compost { CompostHeap }
import ./crops { Crop, Family, preserve_for }
import ./larder { Larder, FoodRecord, count_of }
import ./plan { Entry, Plan }
import ./soil { Soil, seeding_cover }
import ./weather { Weather, forecast }

// A neighbor who's given this many portions in a week helps for an hour the next weekend.
pub const generous_gift = 15

const scraps_per_plant = 10

pub type Count = Int where it >= 1

// Ripe portions that were never picked, and went from a bed to the compost heap.
pub data Unpicked { week: Week, crop: Crop, portions: Size }

pub type Game {
  pub readonly seed: u32,
  pub readonly beds: [Bed; 8],
  pub readonly larder: Larder,
  pub readonly heap: CompostHeap,
  pub readonly unpicked: List<Unpicked> = [],
  pub readonly hours_left: Size,
  pub readonly plan: Plan = Plan(),
}

pub Game is Bytes { is_saved = true }

// A bed in which the last gardener sowed a crop some weeks ago.
fn leave_crop(edit bed: Bed, crop: Crop, weeks_ago: Size) {
  bed.sow(crop, -weeks_ago)
  for _ in 0..weeks_ago { _ = bed.pass_week(:cold) }
}

pub fn Game.new(seed: u32) -> Game {
  claim result.larder == Larder() and result.hours_left == result.weather().hours

  var rng = random.new(seed)
  var beds = [Bed(Soil.inherited(edit rng)); 8]
  for edit bed in beds[1..] { bed = Bed(Soil.inherited(edit rng)) }
  leave_crop(edit beds[0], :leek, 37)
  leave_crop(edit beds[1], :broccoli, 34)
  Game {
    seed,
    beds,
    larder: Larder(),
    heap: CompostHeap.inherited(),
    hours_left: forecast(seed, 0).hours,
  }
}

pub fn Game.week(self) -> Size { @larder.week() }

// The weather of the week that this weekend begins.
pub fn Game.weather(self) -> Weather { forecast(@seed, @week()) }

pub fn Game.bed(self, number: BedNumber) -> read Bed { @beds[number - 1] }

pub fn Game.numbers_where(self, is_wanted: fn(Bed) -> Bool) -> List<BedNumber> {
  var numbers = List<BedNumber>()
  for index, bed in @beds {
    if is_wanted(bed) { numbers.push(index + 1) }
  }

  numbers
}

pub fn Game.fresh_portions(self, crop: Crop) -> Size {
  @larder.stored.count(portion => portion.is_fresh(crop))
}

pub fn Game.has_help(self) -> Bool {
  claim result == (@week() > 0 and @larder.past[@week() - 1].given.size >= 15)

  @larder.past.last() is some(record) and record.given.size >= generous_gift
}

fn Game.compost_waste(edit self, week: Week, waste: Waste) {
  @heap.add(waste.portions + if waste.ending is none { 0 } else { scraps_per_plant })
  if waste.portions > 0 {
    @unpicked.push(Unpicked { week, crop: waste.crop, portions: waste.portions })
  }
}

// What a bed has sent to the heap in all its life: a scrap for each portion, and 10 for each plant.
spec fn scraps_from(bed: Bed) -> Int { bed.rotted() + 10 * bed.history.size }

// What the notebook should gain, now that a bed has changed from `before` to `after`.
spec fn newly_unpicked(before: Bed, after: Bed, week: Week) -> List<Unpicked> {
  planting = before.planting else return []
  portions = Size.of(after.rotted() - before.rotted()) else return []
  if portions == 0 { [] } else { [Unpicked { week, crop: planting.crop, portions }] }
}

// All but the entries is the same: the hours, the beds, the food, the heap and every record.
pub spec fn Game.differs_only_in_plan(self, other: Game) -> Bool {
  identical(self, Game { ..other, plan: @plan })
}

// Makes an entry for the next time that the week comes, and returns it.
pub fn Game.pencil_in(edit self, number: BedNumber, crop: Crop, week: WeekOfYear) -> Entry {
  claim @differs_only_in_plan(old self)
  claim succeeds == (crops.sowing_weeks(crop).0 <= week <= crops.sowing_weeks(crop).1)
  claim if fails { @plan == old @plan }
  claim if succeeds {
    @week() <= result.week < @week() + 52
      and result.week % 52 + 1 == week
      and result.bed == number
      and result.crop == crop
  }

  claim if succeeds {
    is_permutation(
      @plan.entries,
      (old @plan.entries).filter(entry => entry.bed != number or entry.crop != crop) + [result],
    )
  }

  if not crop.can_be_sown(week) { fail Refusal.out_of_season(crop) }
  entry = Entry { week: calendar.next_time(week, @week()), bed: number, crop }
  @plan.add(entry)
  entry
}

// Returns whether there was such an entry.
pub fn Game.rub_out(edit self, number: BedNumber, crop: Crop) -> Bool {
  claim @differs_only_in_plan(old self)
  claim @plan.entries
    == (old @plan.entries).filter(entry => entry.bed != number or entry.crop != crop)

  @plan.rub_out(number, crop)
}
