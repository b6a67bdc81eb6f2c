// The whole game: what the player may do in a weekend, and what happens in the week that follows.
import bytes { Bytes }
import random
import ./bed { Bed, BedNumber, Waste }
import ./calendar { Week, WeekOfYear }
import ./compost { CompostHeap }
import ./crops { Crop, Family, preserve_for }
import ./larder { Larder, FoodRecord, count_of }
import ./plan { Entry, Plan }
import ./soil { Soil, seeding_cover }
import ./weather { Weather, forecast }

// The portions that an hour's work picks, and preserves.
pub const basket_size = 20
pub const batch_size = 20

// A neighbor who's given this many portions in a week helps for an hour the next weekend.
pub const generous_gift = 15

const scraps_per_plant = 10

pub type Count = Int where it >= 1

pub type Job =
  | sow(BedNumber, Crop)
  | weed(BedNumber)
  | compost(BedNumber)
  | harvest(BedNumber)
  | clear(BedNumber)
  | preserve(Crop)
  | give(Crop, Count?)  // none gives all that's fresh

pub type Refusal =
  | bed_in_use(BedNumber)
  | out_of_season(Crop)
  | no_weeds(BedNumber)
  | no_compost
  | bed_empty(BedNumber)
  | nothing_ripe(BedNumber)
  | cannot_preserve(Crop)
  | none_fresh(Crop)
  | none_stored(Crop)
  | no_time(needed: Size)

// Ripe portions that were never picked, and went from a bed to the compost heap.
pub data Unpicked { week: Week, crop: Crop, portions: Size }

pub type Game {
  pub readonly seed: u32,
  pub readonly beds: [Bed; 8],
  pub readonly larder: Larder,
  pub readonly heap: CompostHeap,
  pub readonly unpicked: List<Unpicked> = [],
  pub readonly hours_left: Size,
  pub readonly plan: Plan = Plan(),
}

pub Game is Bytes { is_saved = true }

// A bed in which the last gardener sowed a crop some weeks ago.
fn leave_crop(edit bed: Bed, crop: Crop, weeks_ago: Size) {
  bed.sow(crop, -weeks_ago)
  for _ in 0..weeks_ago { _ = bed.pass_week(:cold) }
}

pub fn Game.new(seed: u32) -> Game {
  claim result.larder == Larder() and result.hours_left == result.weather().hours

  var rng = random.new(seed)
  var beds = [Bed(Soil.inherited(edit rng)); 8]
  for edit bed in beds[1..] { bed = Bed(Soil.inherited(edit rng)) }
  leave_crop(edit beds[0], :leek, 37)
  leave_crop(edit beds[1], :broccoli, 34)
  Game {
    seed,
    beds,
    larder: Larder(),
    heap: CompostHeap.inherited(),
    hours_left: forecast(seed, 0).hours,
  }
}

pub fn Game.week(self) -> Size { @larder.week() }

// The weather of the week that this weekend begins.
pub fn Game.weather(self) -> Weather { forecast(@seed, @week()) }

pub fn Game.bed(self, number: BedNumber) -> read Bed { @beds[number - 1] }

pub fn Game.numbers_where(self, is_wanted: fn(Bed) -> Bool) -> List<BedNumber> {
  var numbers = List<BedNumber>()
  for index, bed in @beds {
    if is_wanted(bed) { numbers.push(index + 1) }
  }

  numbers
}

pub fn Game.fresh_portions(self, crop: Crop) -> Size {
  @larder.stored.count(portion => portion.is_fresh(crop))
}

pub fn Game.has_help(self) -> Bool {
  claim result == (@week() > 0 and @larder.past[@week() - 1].given.size >= 15)

  @larder.past.last() is some(record) and record.given.size >= generous_gift
}

pub fn Game.hours_for(self, job: Job) -> Size {
  claim result <= 2 and (result == 0) == (job is :give(_, _))
  claim (result == 2)
    == (job is :sow(number, _) | :weed(number) and @bed(number).soil.weed_cover >= 60)

  match job {
    :sow(number, _) | :weed(number) => if @bed(number).soil.weed_cover >= seeding_cover {
      2
    } else {
      1
    }
    :compost(_) | :harvest(_) | :clear(_) | :preserve(_) => 1
    :give(_, _) => 0
  }
}

spec fn Game.is_possible(self, job: Job) -> Bool {
  match job {
    :sow(number, crop) => {
      (first, last) = crops.sowing_weeks(crop)
      @beds[number - 1].planting is none and first <= @larder.past.size % 52 + 1 <= last
    }
    :weed(number) => @beds[number - 1].soil.weed_cover > 0
    :compost(_) => @heap.rotted_scraps() >= 60
    :harvest(number) => @beds[number - 1].planting is some(planting) and planting.ripe > 0
    :clear(number) => @beds[number - 1].planting is not none
    :preserve(crop) => preserve_for(crop) is not none and @has_fresh(crop)
    :give(crop, none) => @has_fresh(crop)
    :give(crop, some(_)) => @larder.stored.any(portion => portion.crop == crop)
  }
}

spec fn Game.has_fresh(self, crop: Crop) -> Bool {
  @larder.stored.any(portion => portion.crop == crop and portion.preserve is none)
}

pub fn Game.refusal(self, job: Job) -> Refusal? {
  // A job is refused only if it can't be done, or if there isn't time for it.
  claim (result is none) == (@is_possible(job) and @hours_for(job) <= @hours_left)

  match job {
    :sow(number, _) if @bed(number).planting is not none => :bed_in_use(number)
    :sow(_, crop) if not crop.can_be_sown(calendar.week_of_year(@week())) => :out_of_season(crop)
    :weed(number) if @bed(number).soil.weed_cover == 0 => :no_weeds(number)
    :compost(_) if @heap.barrows() == 0 => :no_compost
    :harvest(number) | :clear(number) if @bed(number).planting is none => :bed_empty(number)
    :harvest(number) if @bed(number).ripe() == 0 => :nothing_ripe(number)
    :preserve(crop) if preserve_for(crop) is none => :cannot_preserve(crop)
    :preserve(crop) | :give(crop, none) if @fresh_portions(crop) == 0 => :none_fresh(crop)
    :give(crop, _) if count_of(@larder.stored, crop) == 0 => :none_stored(crop)
    _ if @hours_for(job) > @hours_left => :no_time(@hours_for(job))
    else => none
  }
}

fn Game.compost_waste(edit self, week: Week, waste: Waste) {
  @heap.add(waste.portions + if waste.ending is none { 0 } else { scraps_per_plant })
  if waste.portions > 0 {
    @unpicked.push(Unpicked { week, crop: waste.crop, portions: waste.portions })
  }
}

fn Game.compost_weeds(edit self, number: BedNumber) {
  @heap.add(@bed(number).soil.weed_cover / 10)
  @beds[number - 1].weed()
}

fn Game.harvest(edit self, number: BedNumber) -> Size {
  crop = @bed(number).planting?.crop else panic("the bed has a crop")
  portions = min(@bed(number).ripe(), basket_size)
  if @beds[number - 1].pick(portions) is some(waste) { @compost_waste(@week(), waste) }
  @larder.add(crop, portions)
  portions
}

// The larder as a job that moved `count` portions should leave it. The larder's own claims say what
// each of these calls does.
spec fn larder_after(job: Job, before: Game, count: Size) -> Larder {
  var after = before.larder
  match job {
    :harvest(number) => if before.bed(number).planting is some(planting) {
      after.add(planting.crop, count)
    }
    :preserve(crop) => if preserve_for(crop) is not none { _ = after.preserve(crop, 20) }
    :give(crop, none) => _ = after.give_fresh(crop)
    :give(crop, some(_)) => _ = after.give(crop, count)
    :sow(_, _) | :weed(_) | :compost(_) | :clear(_) => {}
  }

  after
}

// The same for the beds, whose own claims say what these calls do.
spec fn beds_after(job: Job, before: Game, count: Size) -> [Bed; 8] {
  var after = before.beds
  match job {
    :sow(number, crop) => if after[number - 1].planting is none {
      after[number - 1].sow(crop, before.week())
    }
    :weed(number) => after[number - 1].weed()
    :compost(number) => after[number - 1].spread_compost()
    :harvest(number) => if 0 < count <= after[number - 1].ripe() {
      _ = after[number - 1].pick(count)
    }
    :clear(number) => if after[number - 1].planting is not none { _ = after[number - 1].clear() }
    :preserve(_) | :give(_, _) => {}
  }

  after
}

// What a bed has sent to the heap in all its life: a scrap for each portion, and 10 for each plant.
spec fn scraps_from(bed: Bed) -> Int { bed.rotted() + 10 * bed.history.size }

spec fn scraps_from_all(beds: [Bed]) -> Int { beds.sum(bed => scraps_from(bed)) }

// What the notebook should gain, now that a bed has changed from `before` to `after`.
spec fn newly_unpicked(before: Bed, after: Bed, week: Week) -> List<Unpicked> {
  planting = before.planting else return []
  portions = Size.of(after.rotted() - before.rotted()) else return []
  if portions == 0 { [] } else { [Unpicked { week, crop: planting.crop, portions }] }
}

// Does a job, and returns how many portions it picked, cleared, preserved or gave away.
pub fn Game.work(edit self, job: Job) -> Size {
  // A job that's refused changes nothing. Any other is paid for out of this weekend's hours.
  claim fails == ((old self).refusal(job) is not none)
  claim if fails { identical(self, old self) }
  claim if succeeds { @hours_left == old @hours_left - (old self).hours_for(job) }
  claim if succeeds and job is not :give(_, _) { @hours_left < old @hours_left }
  claim @larder.past == old @larder.past

  // Food enters the larder only by a harvest, and the bed loses just what the larder gains.
  claim if succeeds and job is :harvest(number) {
    (old self).bed(number).planting is some(planting)
      and @bed(number).ripe() == planting.ripe - result
      and @larder.this_week.picked
        == old @larder.this_week.picked + List.filled(result, planting.crop)
  } else {
    @larder.this_week.picked == old @larder.this_week.picked
  }

  // An hour picks or preserves 20 portions, or all that there are.
  claim if succeeds {
    result == match job {
      :harvest(number) => min((old self).bed(number).ripe(), 20)
      :clear(number) => (old self).bed(number).ripe()
      :preserve(crop) => min((old self).fresh_portions(crop), 20)
      :give(crop, none) => (old self).fresh_portions(crop)
      :give(crop, some(count)) => min(count, count_of(old @larder.stored, crop))
      :sow(_, _) | :weed(_) | :compost(_) => 0
    }
  }

  // A job does nothing else to the larder, the beds or the weather. Only a gift gives food away.
  claim if succeeds { @larder == larder_after(job, old self, result) }
  claim if succeeds { @beds == beds_after(job, old self, result) }
  claim @seed == old @seed
  claim job is :give(_, _) or @larder.this_week.given == old @larder.this_week.given

  // All that a job pulls up reaches the heap, and only a barrow of compost leaves it.
  claim if succeeds {
    @heap.scraps() - (old @heap).scraps() == match job {
      :sow(number, _) | :weed(number) => (old self).bed(number).soil.weed_cover / 10
      :harvest(number) | :clear(number) =>
        scraps_from(@bed(number)) - scraps_from((old self).bed(number))
      :compost(_) => -60
      :preserve(_) | :give(_, _) => 0
    }
  }

  // No job makes the heap rot.
  claim @heap.rotted_scraps()
    == (old @heap).rotted_scraps() - if succeeds and job is :compost(_) { 60 } else { 0 }

  // The notebook gains just what was ripe in a bed that's cleared.
  claim if job is :clear(number) {
    @unpicked == old @unpicked + newly_unpicked((old self).bed(number), @bed(number), @week())
  } else {
    @unpicked == old @unpicked
  }

  // A sowing rubs out this year's entry for its bed and crop. No job touches any other.
  claim if succeeds and job is :sow(number, crop) {
    @plan.entries == (old @plan.entries).filter(entry => {
      entry.bed != number or entry.crop != crop or entry.week.floor_div(52) != @week() / 52
    })
  } else {
    @plan == old @plan
  }

  // No job adds to a pest.
  claim every index in 0..8 {
    every family: Family {
      @beds[index].soil.pests_of(family) == (old @beds)[index].soil.pests_of(family)
    }
  }

  if @refusal(job) is some(reason) { fail reason }
  @hours_left -= @hours_for(job)
  match job {
    :sow(number, crop) => {
      @compost_weeds(number)
      @beds[number - 1].sow(crop, @week())
      @plan.note_sowing(number, crop, @week())
    }
    :weed(number) => @compost_weeds(number)
    :compost(number) => {
      @heap.take_barrow()
      @beds[number - 1].spread_compost()
    }
    :harvest(number) => return @harvest(number)
    :clear(number) => {
      waste = @beds[number - 1].clear()
      @compost_waste(@week(), waste)
      return waste.portions
    }
    :preserve(crop) => return @larder.preserve(crop, batch_size)
    :give(crop, none) => return @larder.give_fresh(crop)
    :give(crop, some(count)) => return @larder.give(crop, min(count, @larder.stored.size))
  }

  0
}

// No job adds to what a bed will lose, so the page that began the weekend has warned of every loss.
// This is only here to be proved.
pub fn job_adds_no_loss(take game: Game, job: Job, number: BedNumber) -> Bool {
  claim result

  var idle = copy game.bed(number)
  _ = game.work(job) catch _ { 0 }
  var worked = copy game.bed(number)
  (worked.pass_week(game.weather())?.portions else 0)
    <= (idle.pass_week(game.weather())?.portions else 0)
}

// All but the entries is the same: the hours, the beds, the food, the heap and every record.
pub spec fn Game.differs_only_in_plan(self, other: Game) -> Bool {
  identical(self, Game { ..other, plan: @plan })
}

// Makes an entry for the next time that the week comes, and returns it.
pub fn Game.pencil_in(edit self, number: BedNumber, crop: Crop, week: WeekOfYear) -> Entry {
  claim @differs_only_in_plan(old self)
  claim succeeds == (crops.sowing_weeks(crop).0 <= week <= crops.sowing_weeks(crop).1)
  claim if fails { @plan == old @plan }
  claim if succeeds {
    @week() <= result.week < @week() + 52
      and result.week % 52 + 1 == week
      and result.bed == number
      and result.crop == crop
  }

  claim if succeeds {
    is_permutation(
      @plan.entries,
      (old @plan.entries).filter(entry => entry.bed != number or entry.crop != crop) + [result],
    )
  }

  if not crop.can_be_sown(week) { fail Refusal.out_of_season(crop) }
  entry = Entry { week: calendar.next_time(week, @week()), bed: number, crop }
  @plan.add(entry)
  entry
}

// Returns whether there was such an entry.
pub fn Game.rub_out(edit self, number: BedNumber, crop: Crop) -> Bool {
  claim @differs_only_in_plan(old self)
  claim @plan.entries
    == (old @plan.entries).filter(entry => entry.bed != number or entry.crop != crop)

  @plan.rub_out(number, crop)
}

pub type BedNews = first_ripe(Crop) | wasted(Waste)

pub data WeekReport { week: Week, food: FoodRecord, news: List<(BedNumber, BedNews)> }

spec fn larder_after_week(before: Larder) -> Larder {
  var after = before
  _ = after.end_week()
  after
}

spec fn bed_after_week(before: Bed, weather: Weather) -> Bed {
  var after = before
  _ = after.pass_week(weather)
  after
}

// Lets a week of this weather pass, and begins the next weekend. It never asks the forecast, so it
// serves for an imagined week as well as a real one.
pub fn Game.pass_week(edit self, weather: Weather, next_weather: Weather) -> WeekReport {
  // The week goes on record, with nothing added to its harvest. It's bare just if nothing was
  // stored.
  claim @larder.past == old @larder.past + [result.food]
  claim result.food.picked == old @larder.this_week.picked and @larder.this_week.picked.is_empty()
  claim result.food.is_bare() == (old @larder.stored).is_empty()

  // Only the player gives food away. All that was stored is eaten, spoils or is still there.
  claim result.food.given == old @larder.this_week.given and @larder.this_week.given.is_empty()
  claim is_permutation(old @larder.stored, result.food.eaten + result.food.spoiled + @larder.stored)

  // The larder has one week's meals, and each bed one week of the weather.
  claim @larder == larder_after_week(old @larder)
  claim every index in 0..8 { @beds[index] == bed_after_week((old @beds)[index], weather) }

  claim @seed == old @seed and result.week == (old self).week()

  // What spoiled, the peelings, and all that rotted or died in a bed reach the heap.
  claim @heap.scraps() - (old @heap).scraps()
    == result.food.spoiled.size
      + result.food.eaten.size / 4
      + scraps_from_all(@beds)
      - scraps_from_all(old @beds)

  // A tenth of what hasn't yet rotted does so, but only in growing weather.
  claim @heap.rotted_scraps() - (old @heap).rotted_scraps()
    == if weather.is_growing {
      (@heap.scraps() - (old @heap).rotted_scraps()).ceil_div(10)
    } else {
      0
    }

  // The notebook gains just what rotted in the beds.
  claim @unpicked
    == old @unpicked + range_list(0, 8)
      .flat_map(index => newly_unpicked((old @beds)[index], @beds[index], result.week))

  // A pest multiplies only in a bed where its host is growing.
  claim every index in 0..8 {
    every family: Family {
      @beds[index].soil.pests_of(family) <= (old @beds)[index].soil.pests_of(family)
        or (old @beds)[index].hosts(family)
    }
  }

  // An entry is dropped just when its season has ended.
  claim @plan.entries == (old @plan.entries).filter(entry => @week() <= entry.season_end())

  // Hours can't be saved up.
  claim @hours_left == next_weather.hours + Int(@has_help())

  week = @week()
  var news = List<(BedNumber, BedNews)>()
  for number in 1..9 {
    invariant every index in 0..8 {
      @beds[index]
        == if index < number - 1 {
          bed_after_week((old @beds)[index], weather)
        } else {
          (old @beds)[index]
        }
    }

    invariant @heap.scraps() - (old @heap).scraps()
      == scraps_from_all(@beds) - scraps_from_all(old @beds)
    invariant @unpicked
      == old @unpicked + range_list(0, number - 1)
        .flat_map(index => newly_unpicked((old @beds)[index], @beds[index], week))

    if @beds[number - 1].pass_week(weather) is some(waste) {
      @compost_waste(week, waste)
      news.push((number, :wasted(waste)))
    }

    if @bed(number).planting is some(planting) and planting.has_just_ripened() {
      news.push((number, :first_ripe(planting.crop)))
    }
  }

  food = @larder.end_week()
  peelings = food.eaten.size / 4
  @heap.add(food.spoiled.size + peelings)
  @heap.pass_week(weather)
  @plan.drop_missed(@week())
  @hours_left = next_weather.hours + Int(@has_help())
  WeekReport { week, food, news }
}

pub fn Game.end_week(edit self) -> WeekReport {
  // Just one week passes, with the weather that was forecast, and nothing else changes.
  claim Game.pass_week.calls.size == 1 and @week() == (old self).week() + 1
  claim before Game.pass_week(state, weather, _) {
    identical(state, old self) and weather == (old self).weather()
  }

  claim any Game.pass_week(after, _, next_weather) returned report {
    identical(self, after) and next_weather == @weather() and result == report
  }

  @pass_week(@weather(), forecast(@seed, @week() + 1))
}
