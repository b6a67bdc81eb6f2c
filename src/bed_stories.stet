// How a bed's page, the notebook and the plan all tell of the crops that a bed has had.
import ./bed { Life, Planting, Setback }
import ./wording { notable_loss, short_date, wrapped }

// Such as "lost 12% to weeds, 30% to clubroot".
fn setbacks(planting: Planting) -> Text? {
  notable = Setback.all.filter(setback => planting.loss(setback) >= notable_loss)
  if notable.is_empty() { return none }
  losses = notable.map(setback => {
    cause = if setback == :pests { planting.crop.family.pest } else { setback.name }
    "{planting.loss(setback)}% to {cause}"
  })

  "lost " + losses.join(", ")
}

// One line of a bed's history.
pub fn life_story(life: Life) -> Text {
  planting = life.planting
  sown = if planting.sown < 0 { "inherited" } else { "sown {short_date(planting.sown)}" }
  var facts: List<Text> = ["{planting.picked} picked"]
  if planting.rotted > 0 { facts.push("{planting.rotted} rotted") }
  if setbacks(planting) is some(losses) { facts.push(losses) }
  match life.ending {
    none => facts.push("still growing")
    some(:frozen) => facts.push("killed by frost")
    some(:cleared) => facts.push("pulled up")
    some(:finished) => {}
  }

  "{planting.crop.name} ({sown}): {facts.join("; ")}"
}

// A bed's stories, one below another, with its number beside the first.
pub fn bed_entry(number: Int, stories: [Text]) -> List<Text> {
  List.filled_by(stories.size, at => {
    label = if at == 0 { "Bed {number}" } else { "" }
    label.pad_end(7) + wrapped(stories[at], " ".repeat(9))
  })
}
