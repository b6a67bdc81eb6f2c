import ./helpers { typed, wait }
import ./views

// Seed 1 in its sixth week, with two flushes of broccoli ripe in bed 2.
const first_layout: [u8] = embed "../test/first_layout.garden"

test "a game that was saved before plants recorded their flushes goes on, and nothing rots early" {
  var game = decode(first_layout) else panic("it's a sound file")
  expect game.week() == 5 and game.bed(2).ripe() == 20
  held = List.filled_by(4, _ => {
    wait(edit game, 1)
    game.bed(2).ripe()
  })

  expect held == [30, 40, 30, 30]
}

test "that older game has nothing penciled in, and keeps what's penciled in next" {
  var game = decode(first_layout) else panic("it's a sound file")
  expect game.plan.entries.is_empty()
  entry = game.pencil_in(4, :leek, 8)
  expect decode(encode(game))?.plan.entries == [entry]
}

test "in that older game, the warnings give just what will rot" {
  var game = decode(first_layout) else panic("it's a sound file"), events = List<Text>()
  for week in 6..=10 {
    for warning in views.warnings(game) {
      if warning.contains("will rot") { events.push("{week}: {warning}") }
    }

    for (number, news) in game.end_week().news {
      if news is :wasted(waste) { events.push("{week}: bed {number} lost {waste.portions}") }
    }
  }

  expect events == [
    "8: The broccoli in bed 2 needs picking: 20 will rot this week.",
    "8: bed 2 lost 20",
    "9: The broccoli in bed 2 needs picking: 10 will rot this week.",
    "9: The spinach in bed 3 needs picking: 8 will rot this week.",
    "9: bed 2 lost 10",
    "9: bed 3 lost 8",
  ]
}

// Seed 8 as its third year begins, with tomatoes and broccoli penciled in.
const two_years: [u8] = embed "../test/two_years.garden"

test "a game that was saved before `plan like` existed can try the years that it has played" {
  var game = decode(two_years) else panic("it's a sound file")
  expect typed(edit game, "plan like 1")
    .contains("tomato (sown year 3, week 10): 0 picked; killed by frost")
  expect typed(edit game, "plan like 2")
    .contains("broccoli (sown year 3, week 14): 0 picked; killed by frost")
  expect decode(two_years) == game
}
