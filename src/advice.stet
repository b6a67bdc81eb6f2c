// Works out which sowings the plan's weather allows: those that could fill a bare week, and the
// entries that frost holds up.
import ./calendar { Week, week_of_year, weeks_per_year }
import ./crops { Crop, habit }
import ./plan { Entry }
import ./supposed_weather { SupposedWeather }
import ./weather { kills }

// No crop bears for as long as it's out of season, so its weeks to sow are always one run.
pub data Suggestion { crop: Crop, first: Week, last: Week }

pub data Advice { bare_week: Week, suggestions: List<Suggestion> }

// What to sow for the first of the bare weeks that a sowing could still reach.
pub fn to_fill(bare_weeks: [Week], supposed: SupposedWeather) -> Advice? {
  for bare_week in bare_weeks {
    suggestions = Crop.all.filter_map(crop => suggestion(crop, bare_week, supposed))
    if not suggestions.is_empty() { return Advice { bare_week, suggestions } }
  }

  none
}

fn suggestion(crop: Crop, wanted: Week, supposed: SupposedWeather) -> Suggestion? {
  weeks = weeks_to_sow(crop, wanted, supposed)
  Suggestion { crop, first: try weeks.first(), last: try weeks.last() }
}

// The weeks from now on in which the crop could be sown, to be bearing in the week `wanted`. That
// week's own weather doesn't matter, since picking comes first.
pub fn weeks_to_sow(crop: Crop, wanted: Week, supposed: SupposedWeather) -> List<Week> {
  claim every sown in result {
    supposed.now <= sown < wanted
      and every week in sown..wanted { not kills(supposed.in_week(week), crop.hardiness) }
  }

  growth = habit(crop)
  var weeks = List<Week>()
  for sown in max(supposed.now, wanted - growth.lifespan() + 1)..wanted - growth.ripens + 1 {
    if crop.can_be_sown(week_of_year(sown)) and survives(crop, sown, wanted, supposed) {
      weeks.push(sown)
    }
  }

  weeks
}

fn survives(crop: Crop, sown: Week, until: Week, supposed: SupposedWeather) -> Bool {
  for week in sown..until {
    if kills(supposed.in_week(week), crop.hardiness) { return false }
  }

  true
}

// Whether the weather would kill the entry's crop on each of the plan's weekends from its week on.
pub fn is_held_up(entry: Entry, supposed: SupposedWeather) -> Bool {
  for week in max(entry.week, supposed.now)..supposed.now + weeks_per_year {
    if not kills(supposed.in_week(week), entry.crop.hardiness) { return false }
  }

  true
}
