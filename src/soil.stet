// What a bed remembers from one crop to the next: its nutrients, weed seeds and pests.
import bytes { Bytes }
import random
import ./crops { Appetite, Crop, Family }
import ./weather { Percent, Weather }

const max_level = 1000
const max_pests = 10_000

// A crop goes hungry when a nutrient that it needs is below this level.
pub const enough = 500

// A nutrient is called low once a hungry crop would clearly suffer.
const low_level = enough - 100

// The weeds set seed when they cover this much of the bed.
pub const seeding_cover = 60

const nutrients_per_barrow = 150

pub type Level = Int where 0 <= it <= max_level

pub fn is_low(level: Level) -> Bool { level < low_level }

// A pest never dies out altogether.
pub type Pests = Int where 1 <= it <= max_pests

pub type Soil {
  pub readonly nitrogen: Level,
  pub readonly potash: Level,
  pub readonly weed_seeds: Level,
  pub readonly weed_cover: Percent = 0,
  pests: [Pests; 7],  // by the position of the host family
}

pub Soil is Bytes

// The soil as the last gardener left it, with one family grown too often.
pub fn Soil.inherited(edit rng: random.Rng) -> Soil {
  var pests: [Pests; 7] = [1; 7]
  for edit level in pests { level = rng.between(100, 200) }
  pests[rng.below(pests.size)] = rng.between(400, 1500)
  Soil {
    nitrogen: rng.between(400, 700),
    potash: rng.between(400, 700),
    weed_seeds: rng.between(100, 500),
    pests,
  }
}

pub fn Soil.pests_of(self, family: Family) -> Pests { @pests[Int(family)] }

// Soil holds only so much, and can't give what it hasn't got.
fn changed(level: Level, by: Int) -> Level { (level + by).clamp(0, max_level) }

pub spec fn Soil.weeded(self) -> Soil { Soil { ..self, weed_cover: 0 } }

// A barrow adds 15 to each nutrient, on the player's scale of 0 to 100.
pub spec fn Soil.composted(self) -> Soil {
  Soil { ..self, nitrogen: min(@nitrogen + 150, 1000), potash: min(@potash + 150, 1000) }
}

pub fn Soil.spread_compost(edit self) {
  @nitrogen = changed(@nitrogen, nutrients_per_barrow)
  @potash = changed(@potash, nutrients_per_barrow)
}

pub fn Soil.pull_weeds(edit self) { @weed_cover = 0 }

fn next_pests(pests: Pests, is_fed: Bool) -> Pests {
  if is_fed { min(pests + (pests * 8).ceil_div(100), max_pests) } else { pests - pests / 80 }
}

pub fn Soil.pass_week(edit self, crop: Crop?, weather: Weather) {
  // A pest multiplies only while its host grows here, and then it does, until the soil is full.
  claim every family: Family {
    (@pests_of(family) > (old self).pests_of(family))
      == (crop?.family == family and weather.is_growing and (old self).pests_of(family) < max_pests)
  }

  // It grows by 8%, rounded up, and otherwise shrinks by 1.25%, rounded down.
  claim every family: Family {
    was = (old self).pests_of(family)
    @pests_of(family)
      == if crop?.family == family and weather.is_growing {
        min((was * 108).ceil_div(100), 10_000)
      } else {
        was - was * 125 / 10_000
      }
  }

  // Crops feed and weeds grow only in growing weather.
  claim if not weather.is_growing {
    self == Soil { ..old self, weed_cover: @weed_cover, pests: @pests }
      and @weed_cover <= old @weed_cover
  }

  // A crop takes its appetite from each nutrient, and the ground gives one back.
  claim if weather.is_growing {
    @nitrogen == (old @nitrogen - (crop?.nitrogen else 0) + 1).clamp(0, 1000)
      and @potash == (old @potash - (crop?.potash else 0) + 1).clamp(0, 1000)
  }

  // Weeds set seed just at 60% cover or more.
  claim (@weed_seeds > old @weed_seeds)
    == (weather.is_growing and @weed_cover >= 60 and old @weed_seeds < max_level)

  host = if weather.is_growing and crop is some(growing) { some(Int(growing.family)) } else { none }
  for index in 0..@pests.size { @pests[index] = next_pests(@pests[index], host == index) }

  if not weather.is_growing {
    @weed_cover = max(@weed_cover - 1, 0)
    return
  }

  // The ground gives up a little of each nutrient by itself.
  @nitrogen = changed(@nitrogen, 1 - (crop?.nitrogen else 0))
  @potash = changed(@potash, 1 - (crop?.potash else 0))
  @weed_cover = min(@weed_cover + 2 + @weed_seeds / 150, 100)
  @weed_seeds =
    changed(@weed_seeds, if @weed_cover >= seeding_cover { 15 } else { -@weed_seeds / 80 })
}

fn shortfall(level: Level, appetite: Appetite) -> Percent {
  max(enough - level, 0) * max(appetite, 0) / 60
}

// These three say how much of its growth a crop loses in a week here.
pub fn Soil.loss_to_hunger(self, crop: Crop) -> Percent {
  max(shortfall(@nitrogen, crop.nitrogen), shortfall(@potash, crop.potash))
}

pub fn Soil.loss_to_weeds(self) -> Percent { max(@weed_cover - 20, 0) }

pub fn Soil.loss_to_pests(self, family: Family) -> Percent { @pests_of(family) * 80 / max_pests }
