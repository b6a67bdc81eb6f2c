// The sowings that the player has penciled in.
import bytes { Bytes }
import ./calendar { Week }
import ./crops { Crop }
import ./game { BedNumber }

pub data Entry { week: Week, bed: BedNumber, crop: Crop }

pub fn Entry.is_for(self, bed: BedNumber, crop: Crop) -> Bool { @bed == bed and @crop == crop }

// The entries are ordered by date, then bed, then the almanac.
pub type Plan { pub readonly entries: List<Entry> = [] }

pub Plan is Bytes

pub fn Plan.new() -> Plan { Plan {} }

// Returns whether there was such an entry.
pub fn Plan.rub_out(edit self, bed: BedNumber, crop: Crop) -> Bool {
  was_there = @entries.any(entry => entry.is_for(bed, crop))
  @entries.retain(entry => not entry.is_for(bed, crop))
  was_there
}

// Takes the place of any entry for the same bed and crop.
pub fn Plan.add(edit self, added: Entry) {
  _ = @rub_out(added.bed, added.crop)
  @entries.push(added)
  @entries.sort_by(entry => (entry.week, entry.bed, Int(entry.crop)))
}
