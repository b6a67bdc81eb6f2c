// The sowings that the player has penciled in.
import bytes { Bytes }
import ./bed { BedNumber }
import ./calendar { Week }
import ./crops { Crop }
import ./weather { Weather, kills }

pub data Entry { week: Week, bed: BedNumber, crop: Crop }

pub fn Entry.is_for(self, bed: BedNumber, crop: Crop) -> Bool { @bed == bed and @crop == crop }

// Whether the week is the entry's own, or a later one in the same sowing season.
fn Entry.is_open(self, week: Week) -> Bool {
  @week <= week
    and calendar.year_of(week) == calendar.year_of(@week)
    and @crop.can_be_sown(calendar.week_of_year(week))
}

// The last week of the sowing season that the entry is in.
pub spec fn Entry.season_end(self) -> Int {
  @week.floor_div(52) * 52 + crops.sowing_weeks(@crop).1 - 1
}

pub spec fn Entry.is_due(self, week: Week, weather: Weather) -> Bool {
  @week <= week <= @season_end() and not kills(weather, @crop.hardiness)
}

pub type Plan { pub readonly entries: List<Entry> = [] }
  // Each entry's week is in season.
  claim every entry in @entries { entry.crop.can_be_sown(calendar.week_of_year(entry.week)) }
  // A bed has only one entry for each crop.
  // allow(slow-guard): so the test ends by the 137th entry, as there are 8 beds and 17 crops.
  claim every entry in @entries {
    @entries.count(other => other.is_for(entry.bed, entry.crop)) == 1
  }

pub Plan is Bytes

pub fn Plan.new() -> Plan { Plan {} }

// Returns whether there was such an entry.
pub fn Plan.rub_out(edit self, bed: BedNumber, crop: Crop) -> Bool {
  claim result == (old @entries).any(entry => entry.bed == bed and entry.crop == crop)
  claim @entries == (old @entries).filter(entry => entry.bed != bed or entry.crop != crop)

  was_there = @entries.any(entry => entry.is_for(bed, crop))
  @entries.retain(entry => not entry.is_for(bed, crop))
  was_there
}

// Takes the place of any entry for the same bed and crop, and keeps the entries in order.
pub fn Plan.add(edit self, added: Entry) {
  require added.crop.can_be_sown(calendar.week_of_year(added.week))
  claim is_permutation(
    @entries,
    (old @entries).filter(entry => entry.bed != added.bed or entry.crop != added.crop) + [added],
  )

  _ = @rub_out(added.bed, added.crop)
  @entries.push(added)
  @entries.sort_by(entry => (entry.week, entry.bed, Int(entry.crop)))
}

pub fn Plan.due(self, week: Week, weather: Weather) -> List<Entry> {
  claim result == @entries.filter(entry => entry.is_due(week, weather))

  @entries.filter(entry => entry.is_open(week) and not kills(weather, entry.crop.hardiness))
}

// A sowing fulfills that year's entry, even if it's early.
pub fn Plan.note_sowing(edit self, bed: BedNumber, crop: Crop, week: Week) {
  @entries.retain(
    entry => not entry.is_for(bed, crop) or calendar.year_of(entry.week) != calendar.year_of(week)
  )
}

// Drops the entries whose season ended before this week.
pub fn Plan.drop_missed(edit self, week: Week) {
  claim @entries == (old @entries).filter(entry => week <= entry.season_end())

  @entries.retain(entry => week < entry.week or entry.is_open(week))
}
