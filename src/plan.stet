// The sowings that the player has penciled in.
import bytes { Bytes }
import ./calendar { Week }
import ./crops { Crop }
import ./game { BedNumber }
import ./weather { Weather, kills }

pub data Entry { week: Week, bed: BedNumber, crop: Crop }

pub fn Entry.is_for(self, bed: BedNumber, crop: Crop) -> Bool { @bed == bed and @crop == crop }

// Whether the week is the entry's own, or a later one in the same sowing season.
fn Entry.is_open(self, week: Week) -> Bool {
  @week <= week
    and calendar.year_of(week) == calendar.year_of(@week)
    and @crop.can_be_sown(calendar.week_of_year(week))
}

// The entries are ordered by date, then bed, then the almanac.
pub type Plan { pub readonly entries: List<Entry> = [] }

pub Plan is Bytes

pub fn Plan.new() -> Plan { Plan {} }

// Returns whether there was such an entry.
pub fn Plan.rub_out(edit self, bed: BedNumber, crop: Crop) -> Bool {
  was_there = @entries.any(entry => entry.is_for(bed, crop))
  @entries.retain(entry => not entry.is_for(bed, crop))
  was_there
}

// Takes the place of any entry for the same bed and crop.
pub fn Plan.add(edit self, added: Entry) {
  _ = @rub_out(added.bed, added.crop)
  @entries.push(added)
  @entries.sort_by(entry => (entry.week, entry.bed, Int(entry.crop)))
}

pub fn Plan.due(self, week: Week, weather: Weather) -> List<Entry> {
  @entries.filter(entry => entry.is_open(week) and not kills(weather, entry.crop.hardiness))
}

// A sowing fulfills that year's entry, even if it's early.
pub fn Plan.note_sowing(edit self, bed: BedNumber, crop: Crop, week: Week) {
  @entries.retain(
    entry => not entry.is_for(bed, crop) or calendar.year_of(entry.week) != calendar.year_of(week)
  )
}

// Drops the entries whose season ended before this week.
pub fn Plan.drop_missed(edit self, week: Week) {
  @entries.retain(entry => week < entry.week or entry.is_open(week))
}
