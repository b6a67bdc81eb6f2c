// Carries out the player's commands, and words the replies.
import unicode
import ./almanac
import ./bed { BedNumber }
import ./calendar
import ./commands { Command, Verb }
import ./crops { preserve_for, sowing_weeks }
import ./game { BedNews, Count, Game, Job, Refusal, WeekReport, generous_gift }
import ./harvest_order { ripe_beds_by_risk }
import ./kitchen
import ./larder { appetite }
import ./notebook
import ./plan { Entry }
import ./plan_page
import ./supposed_weather { SupposedWeather }
import ./views
import ./wording { hours, notable_loss, portions, short_date, tally, weeks, wrapped }
import ./weather

pub const welcome = """
  Eight Vegetable Beds

  Your family wants something homegrown to eat in every week of the year. You
  have eight beds, a few hours each weekend, and soil that remembers every crop.
  The last gardener left some leeks, so you might begin like this:

    harvest 1
    sow pea 3
    next

  Type help for all the commands, and almanac for the crops.
  """

fn help() -> Text {
  rows: List<List<Text>> = Verb.all.map(verb => [verb.usage, verb.purpose])
  unicode.format_table(rows, []) + """

    Name a bed or a crop twice to do the job twice. You can type n for next.
    A basket holds {game.basket_size} portions, and a batch {game.batch_size}. The family eats up to {appetite} a week.
    Give away {generous_gift} portions in a week, and a neighbor helps for an hour in the next.
    Frost can come until week 12 and from week 31, and a deep freeze in winter.
    A pest multiplies while its host family grows in a bed, so rotate your crops.
    """
}

fn explain(refusal: Refusal, game: Game) -> Text {
  match refusal {
    :bed_in_use(number) => "Bed {number} is in use. Harvest it to the end, or clear it."
    :out_of_season(crop) => {
      (first, last) = sowing_weeks(crop)
      "The time to sow {crop.name} is {calendar.describe_span(first, last)}."
    }
    :no_weeds(number) => "Bed {number} has no weeds."
    :no_compost => "No compost is ready. The heap rots only in growing weather."
    :bed_empty(number) => "Bed {number} is empty."
    :nothing_ripe(number) => "Nothing is ripe in bed {number}."
    :cannot_preserve(crop) => "There's no way to preserve {crop.name}."
    :none_fresh(crop) => "There's no fresh {crop.name} in the larder."
    :none_stored(crop) => "There's no {crop.name} in the larder."
    :no_time(needed) => "The next job would take {hours(needed)}, and you have {game.hours_left}."
  }
}

// Describes a job that has just been done, which moved `count` portions.
fn describe(job: Job, count: Size, game: Game) -> Text {
  match job {
    :sow(number, crop) => {
      ripens = calendar.week_of_year(game.week() + crops.habit(crop).ripens)
      has_pests = game.bed(number).soil.loss_to_pests(crop.family) >= notable_loss
      is_doomed = weather.kills(game.weather(), crop.hardiness)
      "You sow {crop.name} in bed {number}, to ripen in {calendar.describe_span(ripens, ripens)}."
        + (if has_pests { " The soil there is thick with {crop.family.pest}." } else { "" })
        + (if is_doomed { " But this week's {game.weather().title} will kill it." } else { "" })
    }
    :weed(number) => "You weed bed {number}."
    :compost(number) => "You spread compost on bed {number}."
    :harvest(number) => {
      bed = game.bed(number)
      crop = game.larder.this_week.picked.last() else panic("something was just picked")
      rest = if bed.planting is none { "which is now free" } else { "leaving {bed.ripe()}" }
      "You pick {count} {crop.name} from bed {number}, {rest}."
    }
    :clear(number) if count > 0 => "You clear bed {number}, and compost {count} that were ripe."
    :clear(number) => "You clear bed {number}."
    :preserve(crop) => {
      preserve = preserve_for(crop) else panic("the crop was just preserved")
      "You put up {portions(count)} of {preserve.name} {crop.name}, good for {weeks(preserve.weeks)}."
    }
    :give(crop, _) => {
      is_generous = game.larder.this_week.given.size >= generous_gift
      "You give away {count} {crop.name}."
        + if is_generous { " A neighbor will help next weekend." } else { "" }
    }
  }
}

// The game is as it was at the start, or just as a job or a week left it.
spec fn is_reached_by_play(start: Game, state: Game) -> Bool {
  identical(state, start)
    or (any Game.work(after, _) returned _ { identical(state, after) })
    or (any Game.end_week(after) returned _ { identical(state, after) })
}

fn rub_out_notice(entry: Entry) -> Text {
  "That rubs out the {entry.crop.name} penciled in for week {calendar.week_of_year(entry.week)}."
}

// Does a job, and returns the lines that tell of it.
fn do_job(edit game: Game, job: Job) -> List<Text> {
  // No entry for a later week is rubbed out without a word.
  claim every entry in old game.plan.entries {
    if entry.week > game.week() and not game.plan.entries.has(entry) {
      succeeds and result.has(rub_out_notice(entry))
    }
  }

  to_come = game.plan.entries.filter(entry => entry.week > game.week())
  count = game.work(job)
  var lines: List<Text> = [wrapped(describe(job, count, game))]
  for entry in to_come {
    if not game.plan.entries.has(entry) { lines.push(rub_out_notice(entry)) }
  }

  lines
}

// Does the jobs in order, and stops at one that's refused.
fn work(edit game: Game, jobs: [Job]) -> Text {
  var lines = List<Text>()
  for job in jobs {
    told = do_job(edit game, job) catch refusal {
      lines.push(explain(refusal, game))
      break
    }

    lines.append(told)
  }

  lines.push("({hours(game.hours_left)} left)")
  lines.join("\n")
}

fn describe_news(number: BedNumber, news: BedNews) -> Text {
  match news {
    :first_ripe(crop) => "The {crop.name} in bed {number} is ripe."
    :wasted(waste) => {
      plant = "The {waste.crop.name} in bed {number}"
      lost = if waste.portions == 0 { "" } else { ", with {waste.portions} unpicked" }
      match waste.ending {
        none => "{plant} needs picking: {waste.portions} rotted."
        some(:frozen) => "{plant} froze to death{lost}."
        some(:finished | :cleared) => "{plant} is over{lost}."
      }
    }
  }
}

fn describe_week(report: WeekReport) -> Text {
  eaten = report.food.eaten
  meals = if report.food.is_bare() {
    "The table was bare."
  } else {
    "You ate {if eaten.size < appetite { "only " } else { "" }}{portions(eaten.size)}: {kitchen.menu(eaten)}."
  }

  var lines: List<Text> = [wrapped("Week {calendar.week_of_year(report.week)}. {meals}")]
  if not report.food.spoiled.is_empty() {
    lines.push("  " + wrapped("Spoiled and composted: {tally(report.food.spoiled)}.", "    "))
  }

  for (number, news) in report.news { lines.push("  {describe_news(number, news)}") }
  lines.join("\n")
}

// Stops early at the end of the year, or when there's news or a warning.
fn pass_weeks(edit game: Game, count: Count) -> Text {
  var lines = List<Text>()
  for _ in 0..count {
    invariant identical(game, old game)
      or every index in 0..8 { game.beds[index].loss_in_week(game.weather()) == 0 }

    report = game.end_week()
    lines.push(describe_week(report))
    if calendar.week_of_year(game.week()) == 1 {
      lines.append(["", notebook.page(game, calendar.year_of(report.week))])
      break
    }

    if not report.news.is_empty() or not views.warnings(game).is_empty() { break }
  }

  (lines + ["", views.garden(game)]).join("\n")
}

pub fn reply(edit game: Game, command: Command) -> Text {
  // No job is done that the player didn't ask for, and time passes only when they say so.
  claim before Game.work(_, job) {
    match command {
      :work(jobs) => jobs.has(job)
      :harvest_all => job is :harvest(_)
      :look_ahead(_) => true  // on a copy, since the game itself is unchanged
      else => false
    }
  }

  claim if command is not :next(_) { Game.end_week never called }
  claim if command is :next(count) { old game.week() < game.week() <= old game.week() + count }

  // `next N` never goes on through a later weekend on which a bed stands to lose ripe food.
  claim before Game.end_week(state) {
    identical(state, old game) or every bed in state.beds { bed.loss_in_week(state.weather()) == 0 }
  }

  // Nor through one on which an entry is due.
  claim before Game.end_week(state) {
    identical(state, old game)
      or every entry in state.plan.entries { not entry.is_due(state.week(), state.weather()) }
  }

  // Nothing else changes the game, before, between or after those jobs and weeks.
  claim before Game.work(state, _) {
    command is :look_ahead(_) or is_reached_by_play(old game, state)
  }

  claim before Game.end_week(state) { is_reached_by_play(old game, state) }

  // Planning changes only the entries, and looking, even at the year ahead, changes nothing.
  claim match command {
    :work(_) | :harvest_all | :next(_) => is_reached_by_play(old game, game)
    :pencil_in(_, _, _) | :rub_out(_, _) => game.differs_only_in_plan(old game)
    else => identical(game, old game)
  }

  // Every job in the real garden comes with `do_job`'s account of it.
  claim never uses Game.work except [do_job, plan_page.page]

  // No plan, in any year's weather, asks the forecast about a week after this one.
  claim before weather.forecast(_, week) {
    command is not :look_ahead(_) or week <= (old game).week()
  }

  match command {
    :work(jobs) => work(edit game, jobs)
    :harvest_all => {
      ripe = ripe_beds_by_risk(game)
      if ripe.is_empty() { return "Nothing is ripe." }
      work(edit game, ripe.map(number => Job.harvest(number)))
    }
    :next(count) => pass_weeks(edit game, count)
    :pencil_in(crop, number, week) => {
      entry = game.pencil_in(number, crop, week) catch refusal { return explain(refusal, game) }
      "You pencil in {crop.name} for bed {number}, in {short_date(entry.week)}."
    }
    :rub_out(crop, number) => if game.rub_out(number, crop) {
      "You rub out {crop.name} for bed {number}."
    } else {
      "No {crop.name} is penciled in for bed {number}."
    }
    :look_ahead(some(year)) | :notebook(some(year)) if not notebook.has_begun(game, year) =>
      "Year {year} hasn't begun."
    :look_ahead(like_year) => plan_page.page(game, SupposedWeather(game, like_year))
    :look => views.garden(game)
    :inspect(number) => views.bed_page(number, game.bed(number))
    :soil => views.soil_survey(game)
    :larder => views.larder_page(game)
    :almanac(none) => almanac.overview()
    :almanac(some(crop)) => almanac.entry(crop)
    :notebook(wanted) => notebook.page(game, wanted else calendar.year_of(game.week()))
    :help => help()
    :quit => "You shut the garden gate."
  }
}
