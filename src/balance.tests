// Plays whole games by fixed plans, to check that the rules reward what the brief says they should.
import ./bed { BedNumber }
import ./calendar
import ./crops { Crop, fresh_weeks, habit }
import ./game { Game, Job }
import ./helpers { wait }
import ./larder { appetite }
import ./notebook
import ./weather { kills }

// One bed's year: each crop, and the first week in which to sow it.
type Course = List<(Crop, Int)>

const varied: List<Course> = [
  [(:potato, 12), (:fava, 31)],
  [(:kale, 16)],
  [(:onion, 1), (:spinach, 22)],
  [(:pea, 1), (:broccoli, 16)],
  [(:squash, 13)],
  [(:radish, 1), (:parsnip, 9)],
  [(:carrot, 4), (:beet, 18)],
  [(:spinach, 4), (:leek, 12)],
]

const summer_only: List<Course> = [
  [(:tomato, 12)],
  [(:pea, 1)],
  [(:zucchini, 12)],
  [(:radish, 1)],
  [(:spinach, 1)],
  [(:carrot, 3)],
  [(:bean, 12)],
  [(:beet, 5)],
]

data Gardener {
  plan: List<Course>,
  rotates: Bool = true,
  weeds: Bool = true,
  composts: Bool = true,
}

fn Gardener.next_crop(self, game: Game, number: BedNumber) -> Crop? {
  year = calendar.year_of(game.week())
  week = calendar.week_of_year(game.week())
  course = @plan[(number + if @rotates { year } else { 1 }) % 8]
  sown = game.bed(number).history
    .map(past => past.planting)
    .filter(planting => calendar.year_of(planting.sown) == year)
  (crop, _) = try course.first_where(((crop, from)) => {
    from <= week and crop.can_be_sown(week) and not sown.any(planting => planting.crop == crop)
  })

  if kills(game.weather(), crop.hardiness) { none } else { crop }
}

// Every job that's worth doing, with the most pressing first.
fn Gardener.wishes(self, game: Game) -> List<Job> {
  var urgent = List<Job>(), routine = List<Job>(), spare = List<Job>()
  for portion in game.larder.outlook().spoiling_this_week.first_items(1) {
    routine.push(:preserve(portion.crop))
  }

  for index, bed in game.beds {
    number = BedNumber(index + 1)
    if bed.planting is some(planting) {
      weeks_left = habit(planting.crop).lifespan() - planting.age
      if game.larder.stored.size < appetite / 2 { urgent.push(:harvest(number)) }
      if weeks_left <= 3 or fresh_weeks(planting.crop) > 10 { routine.push(:harvest(number)) }
      if planting.has_more_to_come() and planting.ripe >= 15 { spare.push(:harvest(number)) }
      if @composts and min(bed.soil.nitrogen, bed.soil.potash) < 450 {
        spare.push(:compost(number))
      }
    } else if @next_crop(game, number) is some(crop) {
      urgent.push(:sow(number, crop))
    }

    if @weeds and bed.soil.weed_cover >= 35 { spare.push(:weed(number)) }
  }

  urgent + routine + spare
}

fn Gardener.play(self, seed: u32, years: Int) -> Game {
  var game = Game(seed)
  for _ in 0..years * 52 {
    while @wishes(game).first_where(job => game.refusal(job) is none) is some(job) {
      _ = game.work(job)
    }

    wait(edit game, 1)
  }

  game
}

// The bare weeks of each of six years, for each of four gardens.
fn Gardener.scores(self) -> List<List<Int>> {
  List.filled_by(4, seed => {
    game = @play(u32(seed), 6)
    List.filled_by(6, index => Int(notebook.bare_weeks(game, index + 1)))
  })
}

fn in_late_years(scores: [List<Int>]) -> Int { scores.sum(years => years[3..].sum()) }

test "a careful gardener can have a year with no bare week, but not every year" {
  scores = Gardener { plan: varied }.scores()
  expect scores.any(years => years.has(0)) and in_late_years(scores) > 12
}

test "growing the same crops in the same beds is harmless at first, and ruinous later" {
  rotated = Gardener { plan: varied }.scores()
  repeated = Gardener { plan: varied, rotates: false }.scores()
  expect repeated.sum(years => years[1]) <= rotated.sum(years => years[1]) + 4
  expect in_late_years(repeated) > 2 * in_late_years(rotated)
}

test "weeding, composting and planning for winter each pay" {
  careless = each(
    Gardener { plan: varied, weeds: false },
    Gardener { plan: varied, composts: false },
    Gardener { plan: summer_only },
  )
  expect 2 * in_late_years(careless.scores())
    > 3 * in_late_years(Gardener { plan: varied }.scores())
}
