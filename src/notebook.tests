import random
import ./helpers { all_plantings, busy_game, wait, wait_until }

// A year of leeks, and then onions that last into the next.
fn sample_game() -> Game {
  var game = Game(1)
  for _ in 0..3 { _ = game.work(:harvest(1)) }
  _ = game.work(:give(:leek, 5))
  wait_until(edit game, 9)
  _ = game.work(:sow(3, :parsnip))
  wait_until(edit game, 50)
  _ = game.work(:harvest(3))
  wait_until(edit game, 51)
  _ = game.work(:harvest(3))
  wait_until(edit game, 54)
  game
}

test "a finished year" {
  expect page(sample_game(), 1) == """
    == Notebook for year 1 ==
    The table was bare for 47 of 52 weeks, and full for 5.
    Mar Apr May  Jun Jul Aug  Sep Oct Nov  Dec Jan Feb
    ###...............................................##
    (# full, + something, . bare)

    Gaps: weeks 4-50 (March to February).
    Gluts: broccoli (60 too many), leek (18 too many).

    Portions  Carried  Picked  Eaten  Given  Spoiled  Stored  Unpicked
    broccoli        0       0      0      0        0       0        60
    leek            0      60     42      5       13       0         0
    parsnip         0      40     28      0        0      12         0
    in all          0     100     70      5       13      12        60
    (What spoiled, and what rotted unpicked, went on the compost heap.)

    Bed 1  leek (inherited): 60 picked
    Bed 2  broccoli (inherited): 0 picked; 60 rotted
    Bed 3  parsnip (sown year 1, week 10): 40 picked; 6 rotted; lost 21% to weeds
    Bed 4  fallow
    Bed 5  fallow
    Bed 6  fallow
    Bed 7  fallow
    Bed 8  fallow
    """
}

test "the next year begins with what was stored, and remembers earlier crops" {
  game = sample_game()
  expect account(game, 2, :parsnip).figures() == [12, 0, 12, 0, 0, 0, 6]
  text = page(game, 2)
  expect text.contains("year 2 so far ==\nThe table was bare for 1 of 2 weeks, and full for 0.")
  expect text.contains("\n+.\n") and text.contains("Gaps: week 2 (March).\nGluts: none.")
  expect text.contains("Bed 1  fallow\n       before that: leek\n")
  expect text.ends_with("Bare weeks, year by year: 47, 1.")
}

test "this weekend's work is already in the notebook" {
  var game = Game(1)
  _ = game.work(:harvest(1))
  _ = game.work(:give(:leek, 3))
  expect account(game, 1, :leek).figures() == [0, 20, 0, 3, 0, 17, 0]
}

test "each year carries in what the last one stored, and together they match the beds' records" {
  game = busy_game(u32(each(0..4)), 4 * 52 + 30)
  plantings = all_plantings(game)
  for crop in Crop.all {
    years = List.filled_by(5, index => account(game, index + 1, crop))
    expect years.map(year => year.opening) + [count_of(game.larder.stored, crop)]
      == [0] + years.map(year => year.stored())
    grown = plantings.filter(planting => planting.crop == crop)
    expect years.sum(year => year.picked) == grown.sum(planting => planting.picked)
    expect years.sum(year => year.unpicked) == grown.sum(planting => planting.rotted)
  }
}

test "a glut begins at fifteen portions" {
  var game = Game(1)
  _ = game.work(:harvest(1))
  _ = game.work(:give(:leek, 14))
  expect page(game, 1).contains("Gluts: none.")
  _ = game.work(:give(:leek, 1))
  expect page(game, 1).contains("Gluts: leek (15 too many).")
}

test "a bed's entry names the three years before, latest first" {
  var game = Game(1)
  for index, crop in [Crop.radish, :onion, :pea, :spinach, :radish] {
    wait_until(edit game, index * 52)
    _ = game.work(:sow(3, crop))
  }

  expect bed_history(3, game.bed(3), 5) == [
    "Bed 3  radish (sown year 5, week 1): 0 picked; still growing",
    "       before that: spinach, pea, onion",
  ]
}

test "a crop belongs to the years in which it stood, to the week" {
  // A leek lives for 42 weeks.
  sown = each(10, 11)
  var game = Game(1)
  wait_until(edit game, sown)
  _ = game.work(:sow(3, :leek))
  wait_until(edit game, 60)
  leek = game.bed(3).history[0].planting
  expect grew_in(leek, 1) and grew_in(leek, 2) == (sown == 11)
}

test "a crop that stood through a winter is remembered for three years after it ended" {
  var game = Game(1)
  wait_until(edit game, 3 * 52)
  expect bed_history(2, game.bed(2), 4) == ["Bed 2  fallow", "       before that: broccoli"]
}

test "a bed's entry names just the crops that were seen in it, that year and in the three before" {
  seed = u32(each(0..4))
  var game = Game(seed), rng = random.new(seed)

  // For each bed's index, week of sowing and crop, the years in which it was seen growing.
  var seen = Map<(Int, Int, Crop), List<Int>>()
  for week in 0..8 * 52 {
    for index in 0..8 {
      crop = Crop.all[rng.below(Crop.all.size)]
      _ = game.work(:sow(index + 1, crop)) catch _ { 0 }
      planting = game.beds[index].planting else continue
      seen.get_or_insert((index, planting.sown, planting.crop), []).push(week / 52 + 1)
    }

    wait(edit game, 1)
  }

  for year in 1..=8 {
    for index, bed in game.beds {
      var told = List<Crop>(), before = List<Crop>()
      for (place, _, crop), years in seen {
        if place != index { continue }
        if years.has(year) {
          told.push(crop)
        } else if years.any(other => year - 3 <= other < year) {
          before.push(crop)
        }
      }

      entry = bed_history(index + 1, bed, year).join(" ")
      (stories, earlier) = entry.cut_text("before that:")
      expect crops_named(stories) == told and crops_named(earlier else "") == before.reversed()
    }
  }
}

fn crops_named(text: Str) -> List<Crop> {
  without_pests = text.words().list().join(" ").replace("beet cyst", "")
  without_pests.words().filter_map(word => Crop.from_name(word.trim_suffix(",")))
}
