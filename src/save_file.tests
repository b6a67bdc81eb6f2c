// Seed 1 in its sixth week, with two flushes of broccoli ripe in bed 2.
const first_layout: [u8] = embed "../test/first_layout.garden"

test "a game that was saved before plants recorded their flushes goes on, and nothing rots early" {
  var game = decode(first_layout) else panic("it's a sound file")
  expect game.week() == 5 and game.bed(2).ripe() == 20
  held = List.filled_by(4, _ => {
    _ = game.end_week()
    game.bed(2).ripe()
  })

  expect held == [30, 40, 30, 30]
}
