// The food that has been harvested, and a record of where each portion went. Only this module can
// change either, so the rules about food are all claimed here.
import bytes { Bytes }
import ./calendar { Week }
import ./crops { Crop, Preserve, fresh_weeks, preserve_for }

// The family eats this many portions a week, if it has them.
pub const appetite = 14

pub data Portion { crop: Crop, good_through: Week, preserve: Preserve? = none }

// What came into the larder in one week, and what left it.
pub data FoodRecord {
  picked: List<Crop> = [],
  eaten: List<Portion> = [],
  given: List<Portion> = [],
  spoiled: List<Portion> = [],  // and composted
}

pub fn FoodRecord.is_bare(self) -> Bool { @eaten.is_empty() }

pub type Larder {
  pub readonly stored: List<Portion> = [],
  pub readonly past: List<FoodRecord> = [],  // one for each week that has ended
  pub readonly this_week: FoodRecord = FoodRecord {},
}
  // Every portion that was ever picked is stored, eaten, given away or composted, and no other is.
  claim every crop in Crop.all {
    count_of(@stored, crop) == @past.sum(record => gain(record, crop)) + gain(@this_week, crop)
  }
  // All that's stored is still good.
  claim every portion in @stored { portion.good_through >= @past.size }
  // Nothing was ever eaten after it had spoiled, or composted while it had another week in it.
  claim every week, record in @past {
    record.eaten.all(portion => portion.good_through >= week)
      and record.spoiled.all(portion => portion.good_through <= week)
  }
  claim @this_week.eaten.is_empty() and @this_week.spoiled.is_empty()

pub Larder is Bytes

pub fn count_of(portions: [Portion], crop: Crop) -> Size {
  portions.count(portion => portion.crop == crop)
}

// In the almanac's order.
pub fn crops_in(food: [Portion]) -> List<Crop> { Crop.all.filter(crop => count_of(food, crop) > 0) }

// How many more portions of the crop the week left in the larder than it found there.
pub fn gain(record: FoodRecord, crop: Crop) -> Int {
  record.picked.count(picked => picked == crop)
    - count_of(record.eaten, crop)
    - count_of(record.given, crop)
    - count_of(record.spoiled, crop)
}

pub fn Larder.new() -> Larder { Larder {} }

pub fn Larder.week(self) -> Size { @past.size }

pub fn Larder.bare_weeks_from(self, first: Week) -> List<Week> {
  var weeks = List<Week>()
  for week in first..@week() {
    if @past[week].is_bare() { weeks.push(week) }
  }

  weeks
}

pub fn Larder.add(edit self, crop: Crop, count: Size) {
  claim @past == old @past
  claim @this_week.picked == old @this_week.picked + List.filled(count, crop)
  claim @this_week.given == old @this_week.given
  claim @stored
    == old @stored
      + List.filled(count, Portion { crop, good_through: @past.size + fresh_weeks(crop) - 1 })

  portion = Portion { crop, good_through: @week() + fresh_weeks(crop) - 1 }
  @stored.append(List.filled(count, portion))
  @this_week.picked.append(List.filled(count, crop))
}

// Removes up to `limit` of the portions that are wanted, choosing those that will spoil first.
fn take_soonest(
  edit stored: List<Portion>,
  limit: Size,
  is_wanted: fn(Portion) -> Bool,
) -> List<Portion> {
  claim every crop in Crop.all {
    count_of(old stored, crop) == count_of(stored, crop) + count_of(result, crop)
  }

  claim stored.count(is_wanted) == (old stored).count(is_wanted) - result.size
  claim result.size == min(limit, (old stored).count(is_wanted))
  claim is_permutation(old stored, stored + result)
  claim every taken in result {
    is_wanted(taken) and every kept in stored {
      not is_wanted(kept) or taken.good_through <= kept.good_through
    }
  }

  var taken = stored.filter(is_wanted)
  stored.retain(portion => not is_wanted(portion))
  taken.sort_by(portion => portion.good_through)
  stored.append(taken.split_off(min(limit, taken.size)))
  taken
}

pub fn Portion.is_fresh(self, crop: Crop) -> Bool { @crop == crop and @preserve is none }

// Preserves up to `limit` fresh portions, and returns how many.
pub fn Larder.preserve(edit self, crop: Crop, limit: Size) -> Size {
  require preserve_for(crop) is not none

  // The only dates that change are those of this crop's portions that are now preserved.
  claim every portion in @stored {
    (old @stored).has(portion)
      or (portion.crop == crop
        and portion.preserve == preserve_for(crop)
        and portion.preserve is some(kind)
        and portion.good_through == @past.size + kind.weeks - 1)
  }

  // Only fresh portions are preserved, so no preserve gets a second life.
  claim every portion in old @stored {
    portion.is_fresh(crop) or @stored.count_of(portion) >= (old @stored).count_of(portion)
  }

  // Nothing that went into the batch would have outlasted a fresh portion that didn't.
  claim every used in old @stored {
    if @stored.count_of(used) < (old @stored).count_of(used) {
      every kept in @stored {
        not kept.is_fresh(crop) or used.good_through <= kept.good_through
      }
    }
  }

  // Each portion in the batch gets the preserve's whole life, and no other portion is copied.
  claim every portion in @stored {
    if portion.crop == crop
        and portion.preserve == preserve_for(crop)
        and portion.preserve is some(kind)
        and portion.good_through == @past.size + kind.weeks - 1 {
      @stored.count_of(portion) == (old @stored).count_of(portion) + result
    } else {
      @stored.count_of(portion) <= (old @stored).count_of(portion)
    }
  }

  claim @past == old @past and @this_week == old @this_week
  claim result == min(limit, (old @stored).count(portion => portion.is_fresh(crop)))
  claim @stored.count(portion => portion.is_fresh(crop))
    == (old @stored).count(portion => portion.is_fresh(crop)) - result

  preserve = preserve_for(crop) else panic("the crop can be preserved")
  good_through = @week() + preserve.weeks - 1
  batch = take_soonest(edit @stored, limit, portion => portion.is_fresh(crop))
  jars = batch.map(portion => Portion { crop: portion.crop, good_through, preserve })
  prove every other in Crop.all { count_of(jars, other) == count_of(batch, other) }
  spec jar = Portion { crop, good_through, preserve }
  prove jars == List.filled(batch.size, jar)
  prove jars.count_of(jar) == batch.size and batch.count_of(jar) == 0
  prove every portion: Portion {
    (old @stored).count_of(portion) == @stored.count_of(portion) + batch.count_of(portion)
  }

  prove every portion: Portion { portion == jar or jars.count_of(portion) == 0 }
  prove every portion: Portion { portion.is_fresh(crop) or batch.count_of(portion) == 0 }
  @stored.append(jars)
  batch.size
}

// Gives away up to `limit` portions, and returns how many.
pub fn Larder.give(edit self, crop: Crop, limit: Size) -> Size {
  // Portions only move, each with the date that it had.
  claim is_permutation(old @stored + old @this_week.given, @stored + @this_week.given)

  // The gift is as large as was asked for, or all that there is, and it's what will spoil first.
  claim result == min(limit, count_of(old @stored, crop))
  claim (old @this_week.given).is_prefix_of(@this_week.given)
  claim @this_week.given.size == old @this_week.given.size + result
  claim every given in @this_week.given[old @this_week.given.size..] {
    given.crop == crop
      and every kept in @stored { kept.crop != crop or given.good_through <= kept.good_through }
  }

  claim @past == old @past and @this_week.picked == old @this_week.picked

  gift = take_soonest(edit @stored, limit, portion => portion.crop == crop)
  count = gift.size
  @this_week.given.append(gift)
  count
}

// Gives away all of the crop that's fresh, and returns how many portions that was.
pub fn Larder.give_fresh(edit self, crop: Crop) -> Size {
  claim @stored == (old @stored).filter(portion => not portion.is_fresh(crop))
  claim @this_week.given
    == old @this_week.given + (old @stored).filter(portion => portion.is_fresh(crop))
  claim result == old @stored.size - @stored.size
  claim @past == old @past and @this_week.picked == old @this_week.picked

  gift = @stored.filter(portion => portion.is_fresh(crop))
  @stored.retain(portion => not portion.is_fresh(crop))
  prove every other in Crop.all {
    count_of(old @stored, other) == count_of(@stored, other) + count_of(gift, other)
  }

  @this_week.given.extend(gift)
  gift.size
}

// Feeds the family, and composts whatever won't last until next week.
pub fn Larder.end_week(edit self) -> FoodRecord {
  claim @past == old @past + [result] and @this_week == FoodRecord {}
  claim result.picked == old @this_week.picked and result.given == old @this_week.given

  // The family goes short only if it has eaten all that there was.
  claim result.eaten.size == min(14, old @stored.size)

  // Nothing that was eaten would have outlasted anything that wasn't.
  claim every eaten in result.eaten {
    (every kept in @stored { eaten.good_through <= kept.good_through })
      and (every lost in result.spoiled { eaten.good_through <= lost.good_through })
  }

  // The very same portions are all still there, each with the date that it had.
  claim is_permutation(old @stored, result.eaten + result.spoiled + @stored)

  week = @week()
  var record = replace(edit @this_week, FoodRecord {})
  record.eaten = take_soonest(edit @stored, appetite, _ => true)
  record.spoiled = @stored.filter(portion => portion.good_through <= week)
  @stored.retain(portion => portion.good_through > week)
  @past.push(record)
  record
}

// What will happen if nothing more is picked, preserved or given away.
pub data Outlook { weeks_fed: Size, spoiling_this_week: List<Portion> }

pub fn Larder.outlook(self) -> Outlook {
  var left = @stored.sorted_by(portion => portion.good_through), weeks_fed: Size = 0
  spoiling_this_week =
    left[min(appetite, left.size)..].filter(portion => portion.good_through <= @week())
  while not left.is_empty() {
    left.remove_range(0, min(appetite, left.size))
    weeks_fed += 1
    left.retain(portion => portion.good_through >= @week() + weeks_fed)
  }

  Outlook { weeks_fed, spoiling_this_week }
}
