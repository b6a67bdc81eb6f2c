// The week that follows a weekend: the meals, and the weather's work on the beds and the heap.
part of game

pub type BedNews = first_ripe(Crop) | wasted(Waste)

pub data WeekReport { week: Week, food: FoodRecord, news: List<(BedNumber, BedNews)> }

pub fn Game.end_week(edit self) -> WeekReport {
  // Just one week passes, with the weather that was forecast, and nothing else changes.
  claim Game.pass_week.calls.size == 1 and @week() == (old self).week() + 1
  claim before Game.pass_week(state, weather, _) {
    identical(state, old self) and weather == (old self).weather()
  }

  claim any Game.pass_week(after, _, next_weather) returned report {
    identical(self, after) and next_weather == @weather() and result == report
  }

  @pass_week(@weather(), forecast(@seed, @week() + 1))
}

// Lets a week of this weather pass, and begins the next weekend. It never asks the forecast, so it
// serves for an imagined week as well as a real one.
pub fn Game.pass_week(edit self, weather: Weather, next_weather: Weather) -> WeekReport {
  // The week goes on record, with nothing added to its harvest. It's bare just if nothing was
  // stored.
  claim @larder.past == old @larder.past + [result.food]
  claim result.food.picked == old @larder.this_week.picked and @larder.this_week.picked.is_empty()
  claim result.food.is_bare() == (old @larder.stored).is_empty()

  // Only the player gives food away. All that was stored is eaten, spoils or is still there.
  claim result.food.given == old @larder.this_week.given and @larder.this_week.given.is_empty()
  claim is_permutation(old @larder.stored, result.food.eaten + result.food.spoiled + @larder.stored)

  // The larder has one week's meals, and each bed one week of the weather.
  claim @larder == larder_after_week(old @larder)
  claim every index in 0..8 { @beds[index] == bed_after_week((old @beds)[index], weather) }

  claim @seed == old @seed and result.week == (old self).week()

  // What spoiled, the peelings, and all that rotted or died in a bed reach the heap.
  claim @heap.scraps() - (old @heap).scraps()
    == result.food.spoiled.size
      + result.food.eaten.size / 4
      + scraps_from_all(@beds)
      - scraps_from_all(old @beds)

  // A tenth of what hasn't yet rotted does so, but only in growing weather.
  claim @heap.rotted_scraps() - (old @heap).rotted_scraps()
    == if weather.is_growing {
      (@heap.scraps() - (old @heap).rotted_scraps()).ceil_div(10)
    } else {
      0
    }

  // The notebook gains just what rotted in the beds.
  claim @unpicked
    == old @unpicked + range_list(0, 8)
      .flat_map(index => newly_unpicked((old @beds)[index], @beds[index], result.week))

  // A pest multiplies only in a bed where its host is growing.
  claim every index in 0..8 {
    every family: Family {
      @beds[index].soil.pests_of(family) <= (old @beds)[index].soil.pests_of(family)
        or (old @beds)[index].hosts(family)
    }
  }

  // An entry is dropped just when its season has ended.
  claim @plan.entries == (old @plan.entries).filter(entry => @week() <= entry.season_end())

  // Hours can't be saved up.
  claim @hours_left == next_weather.hours + Int(@has_help())

  week = @week()
  var news = List<(BedNumber, BedNews)>()
  for number in 1..9 {
    invariant every index in 0..8 {
      @beds[index]
        == if index < number - 1 {
          bed_after_week((old @beds)[index], weather)
        } else {
          (old @beds)[index]
        }
    }

    invariant @heap.scraps() - (old @heap).scraps()
      == scraps_from_all(@beds) - scraps_from_all(old @beds)
    invariant @unpicked
      == old @unpicked + range_list(0, number - 1)
        .flat_map(index => newly_unpicked((old @beds)[index], @beds[index], week))

    if @beds[number - 1].pass_week(weather) is some(waste) {
      @compost_waste(week, waste)
      news.push((number, :wasted(waste)))
    }

    if @bed(number).planting is some(planting) and planting.has_just_ripened() {
      news.push((number, :first_ripe(planting.crop)))
    }
  }

  food = @larder.end_week()
  peelings = food.eaten.size / 4
  @heap.add(food.spoiled.size + peelings)
  @heap.pass_week(weather)
  @plan.drop_missed(@week())
  @hours_left = next_weather.hours + Int(@has_help())
  WeekReport { week, food, news }
}

spec fn larder_after_week(before: Larder) -> Larder {
  var after = before
  _ = after.end_week()
  after
}

spec fn bed_after_week(before: Bed, weather: Weather) -> Bed {
  var after = before
  _ = after.pass_week(weather)
  after
}

spec fn scraps_from_all(beds: [Bed]) -> Int { beds.sum(bed => scraps_from(bed)) }
