// One bed: its soil, what grows in it now, and all that has grown in it before.
import bytes { Bytes }
import ./calendar { Week }
import ./crops { Crop, Family, habit }
import ./soil { Soil }
import ./weather { Percent, Weather, kills }

// A plant that bears every week holds this many flushes. Older ones rot.
const flushes_held = 3

pub type Setback = hunger | weeds | pests | drought

// One crop's life in one bed.
pub type Planting {
  pub readonly crop: Crop,
  pub readonly sown: Week,
  pub readonly age: Size = 0,
  pub readonly ripened: Size = 0,
  pub readonly ripe: Size = 0,
  pub readonly picked: Size = 0,
  pub readonly rotted: Size = 0,
  growing_weeks: Size = 0,
  losses: [Size; 4] = [0; 4],  // for each setback, the sum of the percentages lost in those weeks
  flushes: List<Size> = [],  // the size of each so far. An older saved game may lack the first ones
}
  claim @ripened == @ripe + @picked + @rotted

pub Planting is Bytes

// The share of the crop that this setback has cost so far.
pub fn Planting.loss(self, setback: Setback) -> Percent {
  if @growing_weeks == 0 { return 0 }
  Percent.of(@losses[Int(setback)] / @growing_weeks) else panic("an average of percentages")
}

// The share of a perfect crop that's left after every setback.
pub fn Planting.health(self) -> Percent {
  var health: Percent = 100
  for setback in Setback.all { health = health * (100 - @loss(setback)) / 100 }
  health
}

// Whether any more will ripen.
pub fn Planting.has_more_to_come(self) -> Bool {
  @age < habit(@crop).ripens + habit(@crop).flushes - 1
}

pub fn Planting.has_just_ripened(self) -> Bool { @age == habit(@crop).ripens }

// The weeks until it dies of age, counting this one.
pub fn Planting.weeks_left(self) -> Int { habit(@crop).lifespan() - @age }

fn Planting.suffer(edit self, soil: Soil, weather: Weather) {
  @growing_weeks += 1
  for setback in Setback.all {
    @losses[Int(setback)] += match setback {
      :hunger => soil.loss_to_hunger(@crop)
      :weeds => soil.loss_to_weeds()
      :pests => soil.loss_to_pests(@crop.family)
      :drought => weather.thirst
    }
  }
}

// Lets all but `kept` of the ripe portions rot, and returns how many did.
fn Planting.rot(edit self, kept: Size) -> Size {
  lost = max(@ripe - kept, 0)
  @ripe -= lost
  @rotted += lost
  lost
}

// How many of the ripe portions will rot if the plant lives through this week. The next flush is
// one of those that it holds, so that flush's size makes no difference.
pub fn Planting.about_to_rot(self) -> Size {
  is_flush_due = @has_more_to_come() and @age + 1 >= habit(@crop).ripens
  if not is_flush_due or @flushes.size < flushes_held - 1 { return 0 }
  max(@ripe - @flushes.last_items(flushes_held - 1).sum(), 0)
}

// Ages the plant by a week, and returns how many portions rotted on it.
fn Planting.grow(edit self, soil: Soil, weather: Weather) -> Size {
  is_bearing = @has_more_to_come()
  @age += 1
  if not is_bearing { return 0 }
  if weather.is_growing { @suffer(soil, weather) }
  if @age < habit(@crop).ripens { return 0 }

  flush = max((habit(@crop).portions * @health()).ceil_div(100), 1)
  @flushes.push(flush)
  @ripe += flush
  @ripened += flush
  if @flushes.size < flushes_held { return 0 }
  @rot(@flushes.last_items(flushes_held).sum())
}

pub type Ending = finished | frozen | cleared

pub data PastPlanting { planting: Planting, ending: Ending }

// What went from a bed to the compost heap: ripe portions, and perhaps the plant itself.
pub data Waste { crop: Crop, portions: Size, ending: Ending? }

pub type BedNumber = Int where 1 <= it <= 8

pub type Bed {
  pub readonly soil: Soil,
  pub readonly planting: Planting? = none,
  pub readonly history: List<PastPlanting> = [],
}
  // Whatever is done to a bed, a pest multiplies only if its host was growing there.
  claim every method {
    every family: Family {
      @soil.pests_of(family) <= (old self).soil.pests_of(family) or (old self).hosts(family)
    }
  }
  // Nothing ripe is left behind on a plant that has gone.
  claim every past in @history { past.planting.ripe == 0 }

pub Bed is Bytes

pub fn Bed.new(soil: Soil) -> Bed { Bed { soil } }

pub spec fn Bed.hosts(self, family: Family) -> Bool {
  @planting is some(planting) and planting.crop.family == family
}

// All the portions that have ever rotted here, by the plants' own records.
pub spec fn Bed.rotted(self) -> Int {
  @history.sum(past => past.planting.rotted) + (@planting?.rotted else 0)
}

pub fn Bed.ripe(self) -> Size { @planting?.ripe else 0 }

// A crop that a bed has had. One that's still growing has no ending.
pub data Life { planting: read Planting, ending: Ending? }

// The crops in the bed's history, and then any that's growing now.
pub fn Bed.lives(self) -> List<Life> {
  var lives = List<Life>()
  for past in @history {
    lives.push(Life { planting: past.planting, ending: past.ending })
  }

  if @planting is some(planting) { lives.push(Life { planting, ending: none }) }
  lives
}

pub fn Bed.weed(edit self) {
  claim self == Bed { ..old self, soil: (old @soil).weeded() }

  @soil.pull_weeds()
}

pub fn Bed.spread_compost(edit self) {
  claim self == Bed { ..old self, soil: (old @soil).composted() }

  @soil.spread_compost()
}

pub fn Bed.sow(edit self, crop: Crop, week: Week) {
  require @planting is none
  claim @planting == Planting { crop, sown: week }
  claim @soil == (old @soil).weeded() and @history == old @history

  @soil.pull_weeds()
  @planting = Planting { crop, sown: week }
}

fn Bed.uproot(edit self, ending: Ending) -> Waste {
  var planting = @planting.take() else panic("the bed has a crop")
  waste = Waste { crop: planting.crop, portions: planting.rot(0), ending }
  @history.push(PastPlanting { planting, ending })
  waste
}

// The bed is empty, and its history has one more entry than it had before.
spec fn Bed.has_ended(self, before: Bed, planting: Planting, ending: Ending) -> Bool {
  @planting is none and @history == before.history + [PastPlanting { planting, ending }]
}

pub fn Bed.clear(edit self) -> Waste {
  require @planting is not none
  claim @soil == old @soil
  claim old @planting is some(was)
    and result == Waste { crop: was.crop, portions: was.ripe, ending: :cleared }
    and @has_ended(old self, Planting { ..was, ripe: 0, rotted: was.rotted + was.ripe }, :cleared)

  @uproot(:cleared)
}

// Takes ripe portions, and pulls up the plant if that's the last of them.
pub fn Bed.pick(edit self, portions: Size) -> Waste? {
  require 0 < portions <= @ripe()
  claim @ripe() == (old self).ripe() - portions
  claim @soil == old @soil
  claim if old @planting is some(was) {
    picked = Planting { ..was, ripe: was.ripe - portions, picked: was.picked + portions }
    if picked.ripe == 0 and not was.has_more_to_come() {
      @has_ended(old self, picked, :finished)
        and result == Waste { crop: was.crop, portions: 0, ending: :finished }
    } else {
      @planting == picked and @history == old @history and result is none
    }
  }

  // Each portion that's picked is one fewer for the week to take, until none is at risk.
  claim every weather: Weather {
    @at_risk(weather) == max((old self).at_risk(weather) - portions, 0)
  }

  edit planting = @planting else panic("the bed has a crop")
  planting.ripe -= portions
  planting.picked += portions
  if planting.ripe > 0 or planting.has_more_to_come() { return none }
  @uproot(:finished)
}

spec fn soil_after_week(before: Soil, crop: Crop?, weather: Weather) -> Soil {
  var after = before
  after.pass_week(crop, weather)
  after
}

// The same plant, with nothing picked from it. It ripens nothing before its time.
spec fn Planting.grew_from(self, was: Planting) -> Bool {
  @crop == was.crop
    and @sown == was.sown
    and @picked == was.picked
    and was.ripened <= @ripened <= was.ripened + habit(@crop).portions
    and (@ripened == was.ripened
      or habit(@crop).ripens <= @age < habit(@crop).ripens + habit(@crop).flushes)
}

// The portions that the bed will lose if a week passes with nothing more done.
pub spec fn Bed.loss_in_week(self, weather: Weather) -> Size {
  var after = self
  waste = after.pass_week(weather)
  waste?.portions else 0
}

// What this week will send to the heap, by weather, age or rot, if nothing more is done.
pub fn Bed.coming_waste(self, weather: Weather) -> Waste? {
  planting = try @planting
  crop = planting.crop
  if kills(weather, crop.hardiness) {
    Waste { crop, portions: planting.ripe, ending: :frozen }
  } else if planting.weeks_left() <= 1 {
    Waste { crop, portions: planting.ripe, ending: :finished }
  } else {
    portions = planting.about_to_rot()
    if portions == 0 { none } else { Waste { crop, portions, ending: none } }
  }
}

// The ripe portions that this week would take.
pub fn Bed.at_risk(self, weather: Weather) -> Size { @coming_waste(weather)?.portions else 0 }

pub fn Bed.pass_week(edit self, weather: Weather) -> Waste? {
  claim @soil == soil_after_week(old @soil, (old @planting)?.crop, weather)

  // A plant lives a week longer, unless frost or age kills it, and then it goes into the history.
  claim if old @planting is some(was) {
    is_frozen = kills(weather, was.crop.hardiness)
    if is_frozen or was.age + 1 >= habit(was.crop).lifespan() {
      @history.last() is some(past)
        and past.planting.grew_from(was)
        and @has_ended(old self, past.planting, if is_frozen { :frozen } else { :finished })
    } else {
      @planting is some(now)
        and now.grew_from(was)
        and now.age == was.age + 1
        and @history == old @history
    }
  } else {
    @planting is none and @history == old @history
  }

  // However poor the soil, there's something new to pick in each week that a plant should bear.
  claim if old @planting is some(was) and @planting is some(now) {
    growth = habit(now.crop)
    if growth.ripens <= now.age < growth.ripens + growth.flushes {
      0 < now.ripened - was.ripened <= now.ripe
    }
  }

  // The waste is exactly what rotted, and the plant itself if it died.
  claim @rotted() == (old self).rotted() + (result?.portions else 0)
  claim @history.size == old @history.size + Int(result is some(waste) and waste.ending is not none)
  claim if result is some(waste) { waste.crop == (old @planting)?.crop }

  // The loss is known beforehand: all that's ripe if the plant dies, or else what's about to rot.
  claim result == (old self).coming_waste(weather)
  claim (result?.portions else 0) == (old self).at_risk(weather)
  claim if old @planting is some(was) {
    (result?.portions else 0) == if @planting is none { was.ripe } else { was.about_to_rot() }
  }

  @soil.pass_week(@planting?.crop, weather)
  edit planting = @planting else return none
  if kills(weather, planting.crop.hardiness) { return @uproot(:frozen) }

  portions = planting.grow(@soil, weather)
  if planting.age >= habit(planting.crop).lifespan() { return @uproot(:finished) }
  if portions == 0 { none } else { Waste { crop: planting.crop, portions, ending: none } }
}
