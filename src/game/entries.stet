// Making and rubbing out the plan's entries, which changes nothing else in the game.
part of game

// Makes an entry for the next time that the week comes, and returns it.
pub fn Game.pencil_in(edit self, number: BedNumber, crop: Crop, week: WeekOfYear) -> Entry {
  claim @differs_only_in_plan(old self)
  claim succeeds == (crops.sowing_weeks(crop).0 <= week <= crops.sowing_weeks(crop).1)
  claim if fails { @plan == old @plan }
  claim if succeeds {
    @week() <= result.week < @week() + 52
      and result.week % 52 + 1 == week
      and result.bed == number
      and result.crop == crop
  }

  claim if succeeds {
    is_permutation(
      @plan.entries,
      (old @plan.entries).filter(entry => entry.bed != number or entry.crop != crop) + [result],
    )
  }

  if not crop.can_be_sown(week) { fail Refusal.out_of_season(crop) }
  entry = Entry { week: calendar.next_time(week, @week()), bed: number, crop }
  @plan.add(entry)
  entry
}

// Returns whether there was such an entry.
pub fn Game.rub_out(edit self, number: BedNumber, crop: Crop) -> Bool {
  claim @differs_only_in_plan(old self)
  claim @plan.entries
    == (old @plan.entries).filter(entry => entry.bed != number or entry.crop != crop)

  @plan.rub_out(number, crop)
}

// All but the entries is the same: the hours, the beds, the food, the heap and every record.
pub spec fn Game.differs_only_in_plan(self, other: Game) -> Bool {
  identical(self, Game { ..other, plan: @plan })
}
