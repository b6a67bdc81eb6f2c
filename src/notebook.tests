fn Game.wait_until(edit self, week: Int) {
  while @week() < week { _ = @end_week() }
}

// A year of leeks, and then onions that last into the next.
fn sample_game() -> Game {
  var game = Game(1)
  for _ in 0..3 { _ = game.work(:harvest(1)) }
  _ = game.work(:give(:leek, 5))
  game.wait_until(9)
  _ = game.work(:sow(3, :parsnip))
  game.wait_until(50)
  _ = game.work(:harvest(3))
  game.wait_until(51)
  _ = game.work(:harvest(3))
  game.wait_until(54)
  game
}

test "a finished year" {
  expect page(sample_game(), 1) == """
    == Notebook for year 1 ==
    The table was bare for 47 of 52 weeks, and full for 5.
    Mar Apr May  Jun Jul Aug  Sep Oct Nov  Dec Jan Feb
    ###...............................................##
    (# full, + something, . bare)

    Gaps: weeks 4-50 (March to February).
    Gluts: broccoli (60 too many), leek (18 too many).

    Portions  Carried  Picked  Eaten  Given  Spoiled  Stored  Unpicked
    broccoli        0       0      0      0        0       0        60
    leek            0      60     42      5       13       0         0
    parsnip         0      40     28      0        0      12         0
    in all          0     100     70      5       13      12        60
    (What spoiled, and what rotted unpicked, went on the compost heap.)

    Bed 1  leek (inherited): 60 picked
    Bed 2  broccoli (inherited): 0 picked; 60 rotted
    Bed 3  parsnip (sown year 1, week 10): 40 picked; 6 rotted; lost 21% to weeds
    Bed 4  fallow
    Bed 5  fallow
    Bed 6  fallow
    Bed 7  fallow
    Bed 8  fallow
    """
}

test "the next year begins with what was stored, and remembers earlier crops" {
  game = sample_game()
  expect account(game, 2, :parsnip).figures() == [12, 0, 12, 0, 0, 0, 6]
  text = page(game, 2)
  expect text.contains("year 2 so far ==\nThe table was bare for 1 of 2 weeks, and full for 0.")
  expect text.contains("\n+.\n") and text.contains("Gaps: week 2 (March).\nGluts: none.")
  expect text.contains("Bed 1  fallow\n       before that: leek\n")
  expect text.ends_with("Bare weeks, year by year: 47, 1.")
}

test "this weekend's work is already in the notebook" {
  var game = Game(1)
  _ = game.work(:harvest(1))
  _ = game.work(:give(:leek, 3))
  expect account(game, 1, :leek).figures() == [0, 20, 0, 3, 0, 17, 0]
}

test "the gaps are exactly the runs of bare weeks" (is_bare: List<Bool>) {
  fed = Page { eaten: [larder.Portion { crop: :leek, good_through: 0 }] }
  runs = gaps(is_bare.map(bare => if bare { Page {} } else { fed }))
  for index, bare in is_bare { expect bare == runs.any(run => run.0 <= index + 1 <= run.1) }
  for at in 1..runs.size { expect runs[at - 1].1 + 1 < runs[at].0 }
}
