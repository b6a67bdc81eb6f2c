// Plays the next 52 weeks on a copy of the game, as an imagined gardener would.
import ./bed { BedNumber }
import ./calendar { weeks_per_year }
import ./crops { fresh_weeks }
import ./game { Game, Job }
import ./larder { crops_in }
import ./plan { Entry }
import ./soil { is_low }
import ./supposed_weather { SupposedWeather }
import ./weather { Weather }

// The gardener weeds a bed from this cover on.
const weedy_cover = 30

// The beds that have a crop, beginning with the one that has the fewest weeks left.
fn planted_by_weeks_left(game: Game) -> List<BedNumber> {
  game.numbers_where(bed => bed.planting is not none).sorted_by(number => {
    game.bed(number).planting?.weeks_left() else panic("the bed has a crop")
  })
}

fn is_pressing(game: Game, number: BedNumber, weather: Weather, due: [Entry]) -> Bool {
  planting = game.bed(number).planting else return false
  game.bed(number).at_risk(weather) > 0
    or due.any(entry => entry.bed == number)
    or planting.weeks_left() <= fresh_weeks(planting.crop)
}

// The jobs that the gardener would like to do now, with the first choice first.
fn wishes(game: Game, weather: Weather) -> List<Job> {
  due = game.plan.due(game.week(), weather)
  planted = planted_by_weeks_left(game)
  var jobs = List<Job>()
  if game.larder.stored.is_empty() {
    for number in planted { jobs.push(:harvest(number)) }
  }

  for entry in due { jobs.push(:sow(entry.bed, entry.crop)) }
  for crop in crops_in(game.larder.outlook().spoiling_this_week) { jobs.push(:preserve(crop)) }

  for number in planted {
    if is_pressing(game, number, weather, due) { jobs.push(:harvest(number)) }
  }

  for number in game.numbers_where(bed => bed.soil.weed_cover >= weedy_cover) {
    jobs.push(:weed(number))
  }

  for number in game.numbers_where(bed => is_low(bed.soil.nitrogen) or is_low(bed.soil.potash)) {
    jobs.push(:compost(number))
  }

  jobs
}

fn next_job(game: Game, weather: Weather) -> Job? {
  wishes(game, weather).first_where(job => game.refusal(job) is none)
}

// For each bed, whether it had ripe food before the jobs, and whether it had a crop after them.
pub data Weekend { was_ripe: List<Bool>, jobs: List<Job>, is_planted: List<Bool> }

// These two are only for the claims, which can't edit a game by themselves.
fn after_job(take game: Game, job: Job) -> Game? {
  _ = game.work(job) catch _ { return none }
  game
}

fn after_week(take game: Game, weather: Weather, next_weather: Weather) -> Game {
  _ = game.pass_week(weather, next_weather)
  game
}

// The game after a player has done these jobs, or none if one of them is refused.
spec fn after_jobs(start: Game, jobs: [Job]) -> Game? {
  job = jobs.last() else return start
  after_job(try after_jobs(start, jobs[..jobs.size - 1]), job)
}

fn work_weekend(edit game: Game, weather: Weather) -> Weekend {
  claim after_jobs(old game, result.jobs) == game
  claim game.larder.past == old game.larder.past

  was_ripe = game.beds.map(bed => bed.ripe() > 0)
  var jobs = List<Job>()
  while next_job(game, weather) is some(job) {
    invariant after_jobs(old game, jobs) == game

    _ = game.work(job) catch _ { panic("the job isn't one that's refused") }
    jobs.push(job)
  }

  Weekend { was_ripe, jobs, is_planted: game.beds.map(bed => bed.planting is not none) }
}

// `after` is the game as the last of the weeks left it.
pub data Year { weekends: List<Weekend>, after: Game }

pub fn Year.has_sown(self, entry: Entry) -> Bool {
  @weekends.any(weekend => weekend.jobs.has(:sow(entry.bed, entry.crop)))
}

// The game after a player has done each weekend's jobs, and let its week pass.
spec fn after_weeks(start: Game, weekends: [Weekend], supposed: SupposedWeather) -> Game? {
  weekend = weekends.last() else return start
  before = try after_weeks(start, weekends[..weekends.size - 1], supposed)
  game = try after_jobs(before, weekend.jobs)
  after_week(game, supposed.in_week(game.week()), supposed.in_week(game.week() + 1))
}

pub fn imagine(take game: Game, supposed: SupposedWeather) -> Year {
  // A player who did the same jobs in that weather would have none refused, and end up just here.
  claim after_weeks(old game, result.weekends, supposed) == result.after
  claim result.weekends.size == 52 and result.after.week() == (old game).week() + 52

  var weekends = List<Weekend>()
  for _ in 0..weeks_per_year {
    invariant after_weeks(old game, weekends, supposed) == game

    weather = supposed.in_week(game.week())
    weekends.push(work_weekend(edit game, weather))
    _ = game.pass_week(weather, supposed.in_week(game.week() + 1))
  }

  Year { weekends, after: game }
}
