// The jobs of a weekend: what each costs, when it's refused, and what it does.
part of game

// The portions that an hour's work picks, and preserves.
pub const basket_size = 20
pub const batch_size = 20

pub type Job =
  | sow(BedNumber, Crop)
  | weed(BedNumber)
  | compost(BedNumber)
  | harvest(BedNumber)
  | clear(BedNumber)
  | preserve(Crop)
  | give(Crop, Count?)  // none gives all that's fresh

pub type Refusal =
  | bed_in_use(BedNumber)
  | out_of_season(Crop)
  | no_weeds(BedNumber)
  | no_compost
  | bed_empty(BedNumber)
  | nothing_ripe(BedNumber)
  | cannot_preserve(Crop)
  | none_fresh(Crop)
  | none_stored(Crop)
  | no_time(needed: Size)

pub fn Game.hours_for(self, job: Job) -> Size {
  claim result <= 2 and (result == 0) == (job is :give(_, _))
  claim (result == 2)
    == (job is :sow(number, _) | :weed(number) and @bed(number).soil.weed_cover >= 60)

  match job {
    :sow(number, _) | :weed(number) => if @bed(number).soil.weed_cover >= seeding_cover {
      2
    } else {
      1
    }
    :compost(_) | :harvest(_) | :clear(_) | :preserve(_) => 1
    :give(_, _) => 0
  }
}

pub fn Game.refusal(self, job: Job) -> Refusal? {
  // A job is refused only if it can't be done, or if there isn't time for it.
  claim (result is none) == (@is_possible(job) and @hours_for(job) <= @hours_left)

  match job {
    :sow(number, _) if @bed(number).planting is not none => :bed_in_use(number)
    :sow(_, crop) if not crop.can_be_sown(calendar.week_of_year(@week())) => :out_of_season(crop)
    :weed(number) if @bed(number).soil.weed_cover == 0 => :no_weeds(number)
    :compost(_) if @heap.barrows() == 0 => :no_compost
    :harvest(number) | :clear(number) if @bed(number).planting is none => :bed_empty(number)
    :harvest(number) if @bed(number).ripe() == 0 => :nothing_ripe(number)
    :preserve(crop) if preserve_for(crop) is none => :cannot_preserve(crop)
    :preserve(crop) | :give(crop, none) if @fresh_portions(crop) == 0 => :none_fresh(crop)
    :give(crop, _) if count_of(@larder.stored, crop) == 0 => :none_stored(crop)
    _ if @hours_for(job) > @hours_left => :no_time(@hours_for(job))
    else => none
  }
}

spec fn Game.is_possible(self, job: Job) -> Bool {
  match job {
    :sow(number, crop) => {
      (first, last) = crops.sowing_weeks(crop)
      @beds[number - 1].planting is none and first <= @larder.past.size % 52 + 1 <= last
    }
    :weed(number) => @beds[number - 1].soil.weed_cover > 0
    :compost(_) => @heap.rotted_scraps() >= 60
    :harvest(number) => @beds[number - 1].planting is some(planting) and planting.ripe > 0
    :clear(number) => @beds[number - 1].planting is not none
    :preserve(crop) => preserve_for(crop) is not none and @has_fresh(crop)
    :give(crop, none) => @has_fresh(crop)
    :give(crop, some(_)) => @larder.stored.any(portion => portion.crop == crop)
  }
}

spec fn Game.has_fresh(self, crop: Crop) -> Bool {
  @larder.stored.any(portion => portion.crop == crop and portion.preserve is none)
}

// Does a job, and returns how many portions it picked, cleared, preserved or gave away.
pub fn Game.work(edit self, job: Job) -> Size {
  // A job that's refused changes nothing. Any other is paid for out of this weekend's hours.
  claim fails == ((old self).refusal(job) is not none)
  claim if fails { identical(self, old self) }
  claim if succeeds { @hours_left == old @hours_left - (old self).hours_for(job) }
  claim if succeeds and job is not :give(_, _) { @hours_left < old @hours_left }
  claim @larder.past == old @larder.past

  // Food enters the larder only by a harvest, and the bed loses just what the larder gains.
  claim if succeeds and job is :harvest(number) {
    (old self).bed(number).planting is some(planting)
      and @bed(number).ripe() == planting.ripe - result
      and @larder.this_week.picked
        == old @larder.this_week.picked + List.filled(result, planting.crop)
  } else {
    @larder.this_week.picked == old @larder.this_week.picked
  }

  // An hour picks or preserves 20 portions, or all that there are.
  claim if succeeds {
    result == match job {
      :harvest(number) => min((old self).bed(number).ripe(), 20)
      :clear(number) => (old self).bed(number).ripe()
      :preserve(crop) => min((old self).fresh_portions(crop), 20)
      :give(crop, none) => (old self).fresh_portions(crop)
      :give(crop, some(count)) => min(count, count_of(old @larder.stored, crop))
      :sow(_, _) | :weed(_) | :compost(_) => 0
    }
  }

  // A job does nothing else to the larder, the beds or the weather. Only a gift gives food away.
  claim if succeeds { @larder == larder_after(job, old self, result) }
  claim if succeeds { @beds == beds_after(job, old self, result) }
  claim @seed == old @seed
  claim job is :give(_, _) or @larder.this_week.given == old @larder.this_week.given

  // All that a job pulls up reaches the heap, and only a barrow of compost leaves it.
  claim if succeeds {
    @heap.scraps() - (old @heap).scraps() == match job {
      :sow(number, _) | :weed(number) => (old self).bed(number).soil.weed_cover / 10
      :harvest(number) | :clear(number) =>
        scraps_from(@bed(number)) - scraps_from((old self).bed(number))
      :compost(_) => -60
      :preserve(_) | :give(_, _) => 0
    }
  }

  // No job makes the heap rot.
  claim @heap.rotted_scraps()
    == (old @heap).rotted_scraps() - if succeeds and job is :compost(_) { 60 } else { 0 }

  // The notebook gains just what was ripe in a bed that's cleared.
  claim if job is :clear(number) {
    @unpicked == old @unpicked + newly_unpicked((old self).bed(number), @bed(number), @week())
  } else {
    @unpicked == old @unpicked
  }

  // A sowing rubs out this year's entry for its bed and crop. No job touches any other.
  claim if succeeds and job is :sow(number, crop) {
    @plan.entries == (old @plan.entries).filter(entry => {
      entry.bed != number or entry.crop != crop or entry.week.floor_div(52) != @week() / 52
    })
  } else {
    @plan == old @plan
  }

  // No job adds to a pest.
  claim every index in 0..8 {
    every family: Family {
      @beds[index].soil.pests_of(family) == (old @beds)[index].soil.pests_of(family)
    }
  }

  if @refusal(job) is some(reason) { fail reason }
  @hours_left -= @hours_for(job)
  match job {
    :sow(number, crop) => {
      @compost_weeds(number)
      @beds[number - 1].sow(crop, @week())
      @plan.note_sowing(number, crop, @week())
    }
    :weed(number) => @compost_weeds(number)
    :compost(number) => {
      @heap.take_barrow()
      @beds[number - 1].spread_compost()
    }
    :harvest(number) => return @harvest(number)
    :clear(number) => {
      waste = @beds[number - 1].clear()
      @compost_waste(@week(), waste)
      return waste.portions
    }
    :preserve(crop) => return @larder.preserve(crop, batch_size)
    :give(crop, none) => return @larder.give_fresh(crop)
    :give(crop, some(count)) => return @larder.give(crop, min(count, @larder.stored.size))
  }

  0
}

fn Game.compost_weeds(edit self, number: BedNumber) {
  @heap.add(@bed(number).soil.weed_cover / 10)
  @beds[number - 1].weed()
}

fn Game.harvest(edit self, number: BedNumber) -> Size {
  crop = @bed(number).planting?.crop else panic("the bed has a crop")
  portions = min(@bed(number).ripe(), basket_size)
  if @beds[number - 1].pick(portions) is some(waste) { @compost_waste(@week(), waste) }
  @larder.add(crop, portions)
  portions
}

// The larder as a job that moved `count` portions should leave it. The larder's own claims say what
// each of these calls does.
spec fn larder_after(job: Job, before: Game, count: Size) -> Larder {
  var after = before.larder
  match job {
    :harvest(number) => if before.bed(number).planting is some(planting) {
      after.add(planting.crop, count)
    }
    :preserve(crop) => if preserve_for(crop) is not none { _ = after.preserve(crop, 20) }
    :give(crop, none) => _ = after.give_fresh(crop)
    :give(crop, some(_)) => _ = after.give(crop, count)
    :sow(_, _) | :weed(_) | :compost(_) | :clear(_) => {}
  }

  after
}

// The same for the beds, whose own claims say what these calls do.
spec fn beds_after(job: Job, before: Game, count: Size) -> [Bed; 8] {
  var after = before.beds
  match job {
    :sow(number, crop) => if after[number - 1].planting is none {
      after[number - 1].sow(crop, before.week())
    }
    :weed(number) => after[number - 1].weed()
    :compost(number) => after[number - 1].spread_compost()
    :harvest(number) => if 0 < count <= after[number - 1].ripe() {
      _ = after[number - 1].pick(count)
    }
    :clear(number) => if after[number - 1].planting is not none { _ = after[number - 1].clear() }
    :preserve(_) | :give(_, _) => {}
  }

  after
}

// No job adds to what a bed will lose, so the page that began the weekend has warned of every loss.
// This is only here to be proved.
pub fn job_adds_no_loss(take game: Game, job: Job, number: BedNumber) -> Bool {
  claim result

  var idle = copy game.bed(number)
  _ = game.work(job) catch _ { 0 }
  var worked = copy game.bed(number)
  (worked.pass_week(game.weather())?.portions else 0)
    <= (idle.pass_week(game.weather())?.portions else 0)
}
