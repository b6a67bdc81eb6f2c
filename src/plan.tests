import ./game { Game }
import ./helpers { busy_game, typed }

fn listed(game: Game) -> Text {
  game.plan.entries.map(entry => "{entry.crop.name} {entry.bed} {entry.week + 1}").join(", ")
}

test "an entry is for the next time that its week comes, even if the bed is in use" {
  var game = Game(1)
  _ = typed(edit game, "next; next")
  expect typed(edit game, "plan carrot 1 3") == "You pencil in carrot for bed 1, in year 1, week 3."
  expect typed(edit game, "plan fava 2 37") == "You pencil in fava for bed 2, in year 1, week 37."
  expect typed(edit game, "plan onion 5 2") == "You pencil in onion for bed 5, in year 2, week 2."
  expect listed(game) == "carrot 1 3, fava 2 37, onion 5 54"
}

test "a second entry moves the first, unless its week is out of season" {
  var game = Game(1)
  _ = typed(edit game, "plan leek 3 7; plan leek 4 7; plan leek 3 16")
  expect typed(edit game, "plan leek 3 {each(6, 17)}")
    == "The time to sow leek is weeks 7-16 (April to June)."
  expect listed(game) == "leek 4 7, leek 3 16"
}

test "entries are ordered by date, then bed, then the almanac" {
  var game = Game(1)
  _ = typed(
    edit game,
    "next; plan radish 1 1; plan radish 2 3; plan pea 4 2; plan radish 4 2; plan spinach 3 2",
  )
  expect listed(game) == "spinach 3 2, radish 4 2, pea 4 2, radish 2 3, radish 1 53"
}

test "rubbing out takes just that crop's entry from just that bed" {
  var game = Game(1)
  _ = typed(edit game, "plan pea 4 1; plan radish 4 1; plan pea 5 1")
  expect typed(edit game, "unplan pea 4") == "You rub out pea for bed 4."
  expect typed(edit game, "unplan pea 4") == "No pea is penciled in for bed 4."
  expect listed(game) == "radish 4 1, pea 5 1"
}

test "an entry that's made and rubbed out leaves the game as it was" {
  var game = busy_game(1, each(0, 30, 70))
  _ = typed(edit game, "harvest; harvest")
  before = copy game
  _ = typed(edit game, "plan pea 4 9; unplan pea 4")
  expect game == before
}

test "the help lists both commands" {
  var game = Game(1)
  expect typed(edit game, "help").contains(each("\nplan [CROP BED WEEK]  ", "\nunplan CROP BED  "))
}
