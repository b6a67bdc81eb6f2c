fn plain_soil() -> Soil {
  Soil { nitrogen: 500, potash: 500, weed_seeds: 300, pests: [150; 7] }
}

// Grows the crop for twenty weeks, and leaves the bed empty for the rest of the year.
fn Soil.pass_year(edit self, crop: Crop?) {
  for _ in 0..20 { @pass_week(crop, :mild) }
  for _ in 0..32 { @pass_week(none, :cold) }
}

test "a favorite crop brings trouble years later" {
  var soil = plain_soil(), losses = List<Int>()
  for _ in 0..5 {
    losses.push(soil.loss_to_pests(:nightshade))
    soil.pass_year(Crop.potato)
  }

  expect losses == [1, 3, 12, 39, 53]
  expect soil.loss_to_pests(:brassica) == 0
}

test "a crop with only a few growing weeks a year brings trouble slowly, or never" {
  // A radish is ripe after 4 weeks, and over after 7.
  (weeks, first_bad_year) = each((4, none), (7, none), (8, some(14)), (10, some(6)))
  var soil = plain_soil(), bad_years = List<Int>()
  for year in 1..=100 {
    for _ in 0..weeks { soil.pass_week(Crop.radish, :mild) }
    if soil.loss_to_pests(:brassica) >= 10 { bad_years.push(year) }
    for _ in weeks..52 { soil.pass_week(none, :cold) }
  }

  expect bad_years.first() == first_bad_year
}

test "a rotation of four families keeps every pest down" {
  var soil = plain_soil()
  for _ in 0..10 {
    for crop in [Crop.potato, Crop.pea, Crop.cabbage, Crop.onion] {
      expect soil.loss_to_pests(crop.family) <= 1
      soil.pass_year(crop)
    }
  }
}

test "two crops of one family feed the same pest" {
  var soil = plain_soil()
  soil.pass_week(Crop.radish, :mild)
  soil.pass_week(Crop.kale, :mild)
  expect soil.pests_of(:brassica) == 175 and soil.pests_of(:allium) == 148
}

test "cabbages use nitrogen, and peas and compost put it back" {
  var soil = plain_soil()
  soil.pass_year(Crop.cabbage)
  expect soil.nitrogen == 340 and soil.potash == 440
  expect soil.loss_to_hunger(:cabbage) == 24 and soil.loss_to_hunger(:pea) == 3
  soil.pass_year(Crop.pea)
  expect soil.nitrogen == 480 and soil.potash == 400
  soil.spread_compost()
  expect soil.nitrogen == 630 and soil.potash == 550
  expect soil.loss_to_hunger(:cabbage) == 0
}

test "weeds that go to seed are worse next year, and pulled ones are fewer" {
  var neglected = plain_soil(), tended = plain_soil()
  for week in 0..30 {
    neglected.pass_week(none, :mild)
    tended.pass_week(none, :mild)
    if week % 10 == 9 { tended.pull_weeds() }
  }

  expect neglected.weed_seeds > 300 and neglected.loss_to_weeds() == 78
  expect tended.weed_seeds < 300 and tended.loss_to_weeds() == 0
}

test "weeds take over even the cleanest bed if it's left alone" {
  var soil = Soil { ..plain_soil(), weed_seeds: 0 }
  for week in 0..3 * 52 { soil.pass_week(none, weather.forecast(1, week)) }
  expect soil.weed_seeds > 0
}

test "weeds cost 1% for each point of cover above 20%" {
  (cover, loss) = each((0, 0), (20, 0), (21, 1), (100, 80))
  expect Soil { ..plain_soil(), weed_cover: Percent(cover) }.loss_to_weeds() == loss
}

test "more weed seeds make weeds grow faster" {
  (seeds, cover) = each((0, 2), (149, 2), (150, 3), (1000, 8))
  var soil = Soil { ..plain_soil(), weed_seeds: Level(seeds) }
  soil.pass_week(none, :mild)
  expect soil.weed_cover == cover
}

test "a pest takes at most 80% of a crop" {
  var soil = plain_soil()
  for _ in 0..200 { soil.pass_week(Crop.kale, :mild) }
  expect soil.loss_to_pests(:brassica) == 80
}

test "an empty bed slowly regains both nutrients" {
  var soil = plain_soil()
  soil.pass_year(none)
  expect soil.nitrogen == 520 and soil.potash == 520
}

test "the last gardener encouraged just one pest" (seed: u32) {
  var rng = random.new(seed)
  soil = Soil.inherited(edit rng)
  expect soil.pests.count(level => level >= 400) == 1
  expect soil.pests.count(level => level <= 200) == 6
}

test "each pest costs its own family, and no other" {
  host = each(Family.all)
  var soil = Soil { ..plain_soil(), pests: [1; 7] }
  soil.pests[Int(host)] = 5000
  for family in Family.all {
    expect soil.loss_to_pests(family) == if family == host { 40 } else { 0 }
  }
}

test "a new garden's nutrients run from 40 to 70, and its weed seeds from 10 to 50" {
  var rng = random.new(1)
  soils = List.filled_by(5000, _ => Soil.inherited(edit rng))
  (nitrogen, potash) = (soils.map(soil => soil.nitrogen), soils.map(soil => soil.potash))
  seeds = soils.map(soil => soil.weed_seeds)
  expect nitrogen.min() == 400 and nitrogen.max() == 700
  expect potash.min() == 400 and potash.max() == 700
  expect seeds.min() == 100 and seeds.max() == 500
}
