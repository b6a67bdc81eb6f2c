// The compost heap. Its amounts are in scraps, and a spoiled portion is one scrap.
import bytes { Bytes }
import ./weather { Weather }

const scraps_per_barrow = 60

pub type CompostHeap { fresh: Size, rotted: Size }

pub CompostHeap is Bytes

pub fn CompostHeap.inherited() -> CompostHeap {
  CompostHeap { fresh: scraps_per_barrow, rotted: 2 * scraps_per_barrow }
}

pub spec fn CompostHeap.scraps(self) -> Int { @fresh + @rotted }

pub spec fn CompostHeap.rotted_scraps(self) -> Int { @rotted }

pub fn CompostHeap.barrows(self) -> Size { @rotted / scraps_per_barrow }

pub fn CompostHeap.add(edit self, scraps: Size) { @fresh += scraps }

pub fn CompostHeap.take_barrow(edit self) {
  require @barrows() > 0

  @rotted -= scraps_per_barrow
}

pub fn CompostHeap.pass_week(edit self, weather: Weather) {
  claim @fresh + @rotted == old @fresh + old @rotted

  if not weather.is_growing { return }
  scraps = @fresh.ceil_div(10)
  @fresh -= scraps
  @rotted += scraps
}

test "scraps become compost, but not in the cold" {
  var heap = CompostHeap { fresh: 0, rotted: 0 }
  heap.add(120)
  for _ in 0..20 { heap.pass_week(:cold) }
  expect heap == CompostHeap { fresh: 120, rotted: 0 }
  for _ in 0..6 { heap.pass_week(:warm) }
  expect heap.barrows() == 0
  heap.pass_week(:warm)
  expect heap.barrows() == 1
}
