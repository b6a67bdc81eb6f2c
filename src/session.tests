fn Game.type(edit self, line: Str) -> Text { reply(edit self, commands.parse(line)) }

test "a list of jobs stops at the first that's refused" {
  var game = Game(1)
  expect game.type("sow pea 3 1 4") == """
    You sow pea in bed 3, to ripen in week 13 (May).
    Bed 1 is in use. Harvest it to the end, or clear it.
    (3 hours left)
    """
  expect game.bed(4).planting is none
}

test "a harvest by itself picks a basket from each ripe bed" {
  var game = Game(1)
  for _ in 0..4 { _ = game.type("next") }
  expect game.type("harvest") == """
    You pick 20 leek from bed 1, leaving 40.
    You pick 10 broccoli from bed 2, leaving 0.
    (2 hours left)
    """
  expect game.type("clear 1").starts_with("You clear bed 1, and compost 40 that were ripe.")
  expect game.type("harvest") == "Nothing is ripe."
}

test "radishes go from seed to pickle, neighbor and table" {
  var game = Game(1)
  _ = game.type("sow radish 3")
  for _ in 0..4 { _ = game.type("next") }
  expect game.type("harvest 3").starts_with("You pick 20 radish from bed 3, which is now free.")
  expect game.type("give radish 15").starts_with("You give away 15 radish. A neighbor will help")
  expect game.type("preserve radish")
    .starts_with("You put up 5 portions of pickled radish, good for 26 weeks.")
  expect game.type("give radish").starts_with("There's no fresh radish in the larder.")
  text = game.type("next")
  expect text.starts_with("Week 5. You ate only 5 portions: pickled radishes on rice (3).")
  expect text.contains("with a neighbor's help")
}

test "several weeks pass only until something needs the player" {
  var game = Game(1)
  _ = game.type("harvest 1")
  _ = game.type("next 9223372036854775807")
  expect game.week() == 2
}

test "the notebook opens when the year ends" {
  var game = Game(1), text = ""
  while game.week() < 52 { text = game.type("next 100") }
  expect game.week() == 52 and text.contains("The table was bare for 52 of 52 weeks")
  expect game.type("notebook 3") == "Year 3 hasn't begun."
}

test "every command is answered in lines that fit a terminal" (seed: u32, typed: List<Command>) {
  var game = Game(seed)
  for command in typed {
    text = reply(edit game, command)
    expect not text.is_blank() and text.lines().all(line => line.size <= 80)
  }
}
