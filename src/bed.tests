import random

// Nothing holds a crop back in cold weather, so these tests see perfect yields.
fn bed_of(crop: Crop) -> Bed {
  var rng = random.new(1)
  var bed = Bed(Soil.inherited(edit rng))
  bed.sow(crop, 0)
  bed
}

fn Bed.pass_weeks(edit self, weeks: Int, weather: Weather) -> List<Waste> {
  var wastes = List<Waste>()
  for _ in 0..weeks {
    if @pass_week(weather) is some(waste) { wastes.push(waste) }
  }

  wastes
}

test "radishes ripen in four weeks, stand for three, and then rot" {
  var bed = bed_of(:radish)
  expect bed.pass_weeks(3, :cold).is_empty() and bed.ripe() == 0
  expect bed.pass_weeks(1, :cold).is_empty() and bed.ripe() == 20
  expect bed.pass_weeks(2, :cold).is_empty() and bed.ripe() == 20
  expect bed.pass_week(:cold) == Waste { crop: :radish, portions: 20, ending: :finished }
  expect bed.planting is none
}

test "picking the last portion frees the bed" {
  var bed = bed_of(:radish)
  _ = bed.pass_weeks(4, :cold)
  expect bed.pick(15) is none
  expect bed.pick(5) == Waste { crop: :radish, portions: 0, ending: :finished }
  expect bed.planting is none and bed.history[0].planting.picked == 20
}

test "a zucchini holds three weeks of fruit, and bears again once it's picked" {
  var bed = bed_of(:zucchini)
  expect bed.pass_weeks(9, :cold).is_empty() and bed.ripe() == 42
  expect bed.pass_week(:cold) == Waste { crop: :zucchini, portions: 14, ending: none }
  expect bed.pick(42) is none
  expect bed.pass_week(:cold) is none and bed.ripe() == 14
}

test "each portion that's picked is one less that will rot" {
  (picked, lost) = each((1, 13), (13, 1), (14, 0), (42, 0))
  var bed = bed_of(:zucchini)
  _ = bed.pass_weeks(9, :cold)
  _ = bed.pick(picked)
  expect bed.planting?.about_to_rot() == lost
  expect (bed.pass_week(each(Weather.cold, :drought))?.portions else 0) == lost
}

test "every crop gives what the almanac says, and what isn't picked is reported as waste" {
  crop = each(Crop.all)
  var bed = bed_of(crop)
  wastes = bed.pass_weeks(habit(crop).lifespan(), :cold)
  expect bed.planting is none
  expect wastes.sum(waste => waste.portions) == habit(crop).flushes * habit(crop).portions
}

test "frost kills by hardiness" {
  var beans = bed_of(:bean), peas = bed_of(:pea), leeks = bed_of(:leek)
  expect beans.pass_week(:frost)?.ending == :frozen
  expect peas.pass_week(:frost) is none
  expect peas.pass_week(:deep_freeze)?.ending == :frozen
  expect leeks.pass_week(:deep_freeze) is none
}

test "weeds and drought cost part of the crop" {
  var tended = bed_of(:carrot), weedy = bed_of(:carrot), parched = bed_of(:carrot)
  for _ in 0..13 {
    _ = tended.pass_week(:mild)
    _ = weedy.pass_week(:mild)
    _ = parched.pass_week(:drought)
    tended.weed()
    parched.weed()
  }

  expect parched.ripe() < weedy.ripe() < tended.ripe()
  expect parched.planting?.loss(:drought) == 50
}

test "each setback takes its average share of the growing weeks, one after another" {
  // Years of cabbages leave the soil hungry, weedy and full of clubroot.
  var bed = bed_of(:cabbage)
  for _ in 0..2 {
    _ = bed.pass_weeks(30, :mild)
    bed.sow(:cabbage, 0)
  }

  var hunger = 0, weeds = 0, pests = 0
  for week in 0..20 {
    // Four of the weeks are cold, which leaves sixteen to average over.
    weather: Weather = if week < 4 { :cold } else if week < 8 { :drought } else { :mild }
    _ = bed.pass_week(weather)
    if weather == :cold { continue }
    hunger += bed.soil.loss_to_hunger(:cabbage)
    weeds += bed.soil.loss_to_weeds()
    pests += bed.soil.loss_to_pests(:brassica)
  }

  shares = [hunger / 16, weeds / 16, pests / 16, 4 * 50 / 16]
  expect shares.all(share => share > 0) and shares.sum() > 100
  expect Setback.all.map(setback => bed.planting?.loss(setback) else 0) == shares
  var left = 100
  for share in shares { left = left * (100 - share) / 100 }
  expect bed.ripe() == (80 * left).ceil_div(100)
}

test "a drought still costs a crop that has begun to bear" {
  var bed = bed_of(:zucchini)
  _ = bed.pass_weeks(7, :cold)
  _ = bed.pass_week(:drought)
  expect bed.ripe() == 14 + 7
}

test "the weather doesn't hasten a crop or delay it" {
  crop = each(Crop.all)
  weather = each(Weather.cold, :wet, :warm, :drought)
  var bed = bed_of(crop)
  _ = bed.pass_weeks(habit(crop).ripens - 1, weather)
  expect bed.ripe() == 0
  _ = bed.pass_week(weather)
  expect bed.ripe() > 0
}

test "a zucchini holds its first three weeks of fruit, even as a drought shrinks them" {
  var bed = bed_of(:zucchini)
  _ = bed.pass_weeks(8, :cold)
  expect bed.pass_week(:drought) is none
  expect bed.ripe() == 14 + 14 + 7
}

test "a portion rots just when a third flush has ripened after it, if the oldest are picked first" (
  seed: u32,
) {
  var rng = random.new(seed)
  for crop in Crop.all {
    // For each ripe portion, oldest first, the plant's age when it ripened.
    var bed = bed_of(crop), ripened_at = List<Int>()
    for age in 1..habit(crop).lifespan() {
      was = bed.planting else break
      waste = bed.pass_week([Weather.cold, :mild, :drought][rng.below(3)])
      now = bed.planting else panic("it's too young to die")
      flush = now.ripened - was.ripened
      ripened_at.grow_by(flush, age)
      too_old = if flush > 0 { ripened_at.count(at => at <= age - 3) } else { 0 }
      ripened_at.remove_range(0, too_old)
      expect (waste?.portions else 0) == too_old and now.ripe == ripened_at.size
      expect was.about_to_rot() == too_old

      if now.ripe > 0 and rng.below(4) == 0 {
        picked = rng.between(1, now.ripe)
        _ = bed.pick(picked)
        ripened_at.remove_range(0, picked)
      }
    }
  }
}
