import random
import ./crops { Crop }
import ./helpers { typed, wait, wait_until }

test "a harvest by itself picks a basket from each ripe bed" {
  var game = Game(1)
  wait(edit game, 4)
  expect typed(edit game, "harvest") == """
    You pick 20 leek from bed 1, leaving 40.
    You pick 10 broccoli from bed 2, leaving 0.
    (2 hours left)
    """
  expect typed(edit game, "clear 1").starts_with("You clear bed 1, and compost 40 that were ripe.")
  expect typed(edit game, "harvest") == "Nothing is ripe."
}

test "a harvest by itself goes on to every ripe bed, until the hours run out" {
  var game = Game(1)
  _ = typed(edit game, "sow radish 3 5 8")
  wait(edit game, 4)
  expect typed(edit game, "harvest") == """
    You pick 20 leek from bed 1, leaving 40.
    You pick 10 broccoli from bed 2, leaving 0.
    You pick 20 radish from bed 3, which is now free.
    You pick 20 radish from bed 5, which is now free.
    The next job would take 1 hour, and you have 0.
    (0 hours left)
    """
}

test "a harvest by itself saves two beds' last radishes before a few heads of broccoli" {
  var game = Game(1)
  _ = typed(edit game, "sow radish 3 4")
  wait(edit game, 6)
  expect typed(edit game, "harvest") == """
    You pick 20 radish from bed 3, which is now free.
    You pick 20 radish from bed 4, which is now free.
    The next job would take 1 hour, and you have 0.
    (0 hours left)
    """
  expect typed(edit game, "next").starts_with("""
    Week 7. You ate 14 portions: radishes with butter (7).
      The broccoli in bed 2 needs picking: 10 rotted.\n\n
    """)
}

// In week 30, with beets and carrots that can wait in beds 1 and 2, and tender crops in 5 and 6.
fn game_before_frost() -> Game {
  var game = Game(1)
  _ = typed(edit game, "clear 1 2; next 17; next; sow bean 5; sow zucchini 6")
  _ = typed(edit game, "next; sow beet 1; sow carrot 2")
  wait_until(edit game, 29)
  game
}

test "a harvest by itself begins with what's at risk, even with time for every bed" {
  var game = game_before_frost()
  expect typed(edit game, "harvest") == """
    You pick 20 zucchini from bed 6, leaving 19.
    You pick 20 bean from bed 5, leaving 9.
    You pick 20 beet from bed 1, leaving 27.
    (1 hour left)
    """
}

test "a harvest by itself saves what this week's frost would take" {
  var game = game_before_frost()
  expect typed(edit game, "harvest; next 4; next 3; next 2; next; harvest") == """
    You pick 20 bean from bed 5, leaving 7.
    You pick 20 zucchini from bed 6, leaving 16.
    The next job would take 1 hour, and you have 0.
    (0 hours left)
    """
  expect typed(edit game, "next").starts_with("""
    Week 34. You ate 14 portions: buttered beans (7).
      The bean in bed 5 froze to death, with 7 unpicked.
      The zucchini in bed 6 froze to death, with 16 unpicked.\n\n
    """)
}

test "beds that are named are picked in that order, whatever is at risk" {
  var game = game_before_frost()
  expect typed(edit game, "harvest 5 1 6") == """
    You pick 20 bean from bed 5, leaving 9.
    You pick 20 beet from bed 1, leaving 27.
    You pick 20 zucchini from bed 6, leaving 19.
    (1 hour left)
    """
}

// The ripe portions that the beds lose if the week passes now.
fn lost_this_week(take game: Game) -> Int {
  recorded = game.unpicked.size
  wait(edit game, 1)
  game.unpicked[recorded..].sum(loss => loss.portions)
}

fn after_picking(take game: Game, number: BedNumber) -> Game {
  _ = typed(edit game, "harvest {number}")
  game
}

// Tries every choice among these beds that there's time for, with a basket from each.
fn least_loss(game: Game, beds: [BedNumber]) -> Int {
  if beds.is_empty() or game.hours_left == 0 { return lost_this_week(game) }
  min(least_loss(game, beds[1..]), least_loss(after_picking(game, beds[0]), beds[1..]))
}

test "a harvest by itself loses the least that any choice of beds could, and goes by what it saves" (
  seed: u32,
) {
  // This player sows every bed and seldom picks, so that many are ripe at once.
  var game = Game(seed), rng = random.new(seed)
  for _ in 0..52 {
    for _ in 0..8 {
      _ = typed(edit game, "sow {Crop.all[rng.below(17)].name} {rng.between(1, 8)}")
    }

    _ = typed(edit game, "harvest {rng.between(1, 8)}")
    ripe = game.numbers_where(bed => bed.ripe() > 0)
    if not ripe.is_empty() {
      var alone = copy game, named = copy game
      text = typed(edit alone, "harvest")
      expect lost_this_week(alone) == least_loss(game, ripe)

      order = ripe.sorted_by(number => (lost_this_week(after_picking(game, number)), number))
      expect text == typed(edit named, "harvest {order.map(number => "{number}").join(" ")}")
      expect alone == named
    }

    wait(edit game, 1)
  }
}
