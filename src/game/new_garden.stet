// The garden as the last gardener left it.
part of game

pub fn Game.new(seed: u32) -> Game {
  claim result.larder == Larder() and result.hours_left == result.weather().hours

  var rng = random.new(seed)
  var beds = [Bed(Soil.inherited(edit rng)); 8]
  for edit bed in beds[1..] { bed = Bed(Soil.inherited(edit rng)) }
  leave_crop(edit beds[0], :leek, 37)
  leave_crop(edit beds[1], :broccoli, 34)
  Game {
    seed,
    beds,
    larder: Larder(),
    heap: CompostHeap.inherited(),
    hours_left: forecast(seed, 0).hours,
  }
}

// A bed in which the last gardener sowed a crop some weeks ago.
fn leave_crop(edit bed: Bed, crop: Crop, weeks_ago: Size) {
  bed.sow(crop, -weeks_ago)
  for _ in 0..weeks_ago { _ = bed.pass_week(:cold) }
}
