import ./helpers { plan_after, supposing, typed, wait }

test "a new garden, with nothing penciled in" {
  expect plan_after(1, "look") == """
    == Plan from year 1, week 1 ==
           Mar Apr May  Jun Jul Aug  Sep Oct Nov  Dec Jan Feb
    Bed 1  ***.................................................
    Bed 2  ----******..........................................
    Bed 3  ....................................................
    Bed 4  ....................................................
    Bed 5  ....................................................
    Bed 6  ....................................................
    Bed 7  ....................................................
    Bed 8  ....................................................
    Table  #+##+#+#+#+.........................................
    (Beds: * ripe, - growing. Table: # full, + something, . bare)
    This supposes usual weather, and that you keep up with the work.

    Gaps: weeks 12-52 (May to February).
    To fill week 12, try: radish in weeks 6-8, spinach in weeks 2-6.

    Bed 1  leek (inherited): 60 picked
    Bed 2  broccoli (inherited): 60 picked
    Bed 3  fallow
    Bed 4  fallow
    Bed 5  fallow
    Bed 6  fallow
    Bed 7  fallow
    Bed 8  fallow
    """
}

test "entries wait for their beds, and one finds no room" {
  lines = "plan spinach 1 6; plan carrot 3 3; plan zucchini 1 15; plan leek 2 8; plan onion 2 4; "
    + "plan kale 3 20; plan potato 4 12; plan bean 5 18; plan fava 4 31"
  expect plan_after(1, lines) == """
    == Plan from year 1, week 1 ==
           Mar Apr May  Jun Jul Aug  Sep Oct Nov  Dec Jan Feb
    Bed 1  ****.------****------************...................
    Bed 2  ----******-----------------------*****************..
    Bed 3  ..-------------*****-------------------*************
    Bed 4  ...........-----------------**----------------------
    Bed 5  .................---------********..................
    Bed 6  ....................................................
    Bed 7  ....................................................
    Bed 8  ....................................................
    Table  #+#####+++.++++#+#+#+###############################
    (Beds: * ripe, - growing. Table: # full, + something, . bare)
    This supposes usual weather, and that you keep up with the work.

    Gaps: week 11 (May).
    To fill week 11, try: radish in weeks 5-7, spinach in weeks 1-5.

    Bed 1  leek (inherited): 60 picked
           spinach (sown year 1, week 6): 32 picked
           zucchini (sown year 1, week 15): 163 picked
    Bed 2  broccoli (inherited): 60 picked
           leek (sown year 1, week 10): 56 picked
           onion (penciled in for week 4): no room or time
    Bed 3  carrot (sown year 1, week 3): 59 picked
           kale (sown year 1, week 20): 60 picked; still growing
    Bed 4  potato (sown year 1, week 12): 102 picked
           fava (sown year 1, week 31): 0 picked; still growing
    Bed 5  bean (sown year 1, week 18): 70 picked; 10 rotted
    Bed 6  fallow
    Bed 7  fallow
    Bed 8  fallow
    """
}

test "a plan that's made partway through a weekend runs on into the next year" {
  lines = "harvest 1 1; sow pea 3; sow radish 4; next; next; "
    + "plan radish 4 1; plan onion 5 2; plan carrot 6 3; give leek 12; weed 7"
  expect plan_after(1, lines) == """
    == Plan from year 1, week 3 ==
             Apr May  Jun Jul Aug  Sep Oct Nov  Dec Jan Feb  Mar
    Bed 1  *...................................................
    Bed 2  --******............................................
    Bed 3  ----------****......................................
    Bed 4  --*...............................................--
    Bed 5  ...................................................-
    Bed 6  -------------******.................................
    Bed 7  ....................................................
    Bed 8  ....................................................
    Table  #+#+#+##+.++++#+#+#.................................
    (Beds: * ripe, - growing. Table: # full, + something, . bare)
    This supposes usual weather, and that you keep up with the work.

    Gaps: week 12 (May), weeks 22-52 (August to February), weeks 1-2 (March).
    To fill week 12, try: radish in weeks 6-8, spinach in weeks 3-6.

    Bed 1  leek (inherited): 60 picked
    Bed 2  broccoli (inherited): 60 picked
    Bed 3  pea (sown year 1, week 1): 44 picked
    Bed 4  radish (sown year 1, week 1): 20 picked
           radish (sown year 2, week 1): 0 picked; still growing
    Bed 5  onion (sown year 2, week 2): 0 picked; still growing
    Bed 6  carrot (sown year 1, week 3): 54 picked
    Bed 7  fallow
    Bed 8  fallow
    """
}

test "a year with no gap, which begins in a frost" {
  lines = "plan spinach 1 6; plan carrot 3 3; plan zucchini 1 15; plan kale 2 14; plan kale 3 20"
  expect plan_after(2, lines) == """
    == Plan from year 1, week 1 ==
           Mar Apr May  Jun Jul Aug  Sep Oct Nov  Dec Jan Feb
    Bed 1  ****.------****------************...................
    Bed 2  ----******...--------------------**************.....
    Bed 3  ..-------------*****-------------------*************
    Bed 4  ....................................................
    Bed 5  ....................................................
    Bed 6  ....................................................
    Bed 7  ....................................................
    Bed 8  ....................................................
    Table  #+##+#+#+#+++++#+#+#+############++++++++#++#++#++++
    (Beds: * ripe, - growing. Table: # full, + something, . bare)
    This supposes usual weather, and that you keep up with the work.

    Gaps: none.

    Bed 1  leek (inherited): 60 picked
           spinach (sown year 1, week 6): 32 picked
           zucchini (sown year 1, week 15): 168 picked
    Bed 2  broccoli (inherited): 60 picked
           kale (sown year 1, week 14): 70 picked
    Bed 3  carrot (sown year 1, week 3): 56 picked
           kale (sown year 1, week 20): 65 picked; still growing
    Bed 4  fallow
    Bed 5  fallow
    Bed 6  fallow
    Bed 7  fallow
    Bed 8  fallow
    """
}

test "crops that are already gone are left out, and the last week has its month's name" {
  lines = "clear 1 2; plan radish 3 2; plan broccoli 4 14; next 9; plan radish 5 1"
  expect plan_after(1, lines) == """
    == Plan from year 1, week 2 ==
              Apr May  Jun Jul Aug  Sep Oct Nov  Dec Jan Feb  Mar
    Bed 1  ....................................................
    Bed 2  ....................................................
    Bed 3  ----*...............................................
    Bed 4  ............--------------------------------------**
    Bed 5  ...................................................-
    Bed 6  ....................................................
    Bed 7  ....................................................
    Bed 8  ....................................................
    Table  ....#+............................................++
    (Beds: * ripe, - growing. Table: # full, + something, . bare)
    This supposes usual weather, and that you keep up with the work.

    Gaps: weeks 2-5 (March to April), weeks 8-51 (April to February).
    To fill week 8, try: radish in weeks 2-4, spinach in week 2.

    Bed 1  fallow
    Bed 2  fallow
    Bed 3  radish (sown year 1, week 2): 20 picked
    Bed 4  broccoli (sown year 1, week 14): 20 picked; still growing
    Bed 5  radish (sown year 2, week 1): 0 picked; still growing
    Bed 6  fallow
    Bed 7  fallow
    Bed 8  fallow
    """
}

test "an entry isn't taken for sown because the player sowed that crop just before making it" {
  expect plan_after(1, "sow onion 3; plan onion 3 1").contains("""
    \n       onion (penciled in for week 1): no room or time
    Bed 4  fallow
    """)
}

test "the sowing may be this year's or next year's, and a long list is wrapped" {
  found = advice.to_fill([60], supposing(30, _ => :mild)) else panic("the week is in reach")
  expect advice_line(found) == """
    To fill week 9, try: radish in weeks 3-5, fava in weeks 31-33, spinach in
      weeks 1-3.
    """
}

// Seed 8 has a late frost in year 1, and a deep freeze in year 2. This leaves its beds fallow until
// the year begins, and then pencils in four crops.
fn penciled_in_year(year: Int) -> Game {
  var game = Game(8)
  _ = typed(edit game, "clear 1 2")
  wait(edit game, (year - 1) * 52)
  _ = typed(edit game, "plan tomato 1 10; plan broccoli 2 14; plan potato 3 12; plan leek 4 12")
  game
}

test "last year's late frost kills the tomatoes that usual weather spares" {
  var game = penciled_in_year(2)
  usual = typed(edit game, "plan")
  expect usual.contains("tomato (sown year 2, week 10): 108 picked\n")
  expect typed(edit game, "plan like 1") == """
    == Plan from year 2, week 1 ==
           Mar Apr May  Jun Jul Aug  Sep Oct Nov  Dec Jan Feb
    Bed 1  .........--.........................................
    Bed 2  .............--------------------------------------*
    Bed 3  ...........-----------------**......................
    Bed 4  ...........------------------------*****............
    Bed 5  ....................................................
    Bed 6  ....................................................
    Bed 7  ....................................................
    Bed 8  ....................................................
    Table  ............................########+#+#+..........+
    (Beds: * ripe, - growing. Table: # full, + something, . bare)
    This supposes year 1's weather, and that you keep up with the work.

    Gaps: weeks 1-28 (March to September), weeks 42-51 (December to February).
    To fill week 5, try: radish in week 1.

    Bed 1  tomato (sown year 2, week 10): 0 picked; killed by frost
    Bed 2  broccoli (sown year 2, week 14): 9 picked; still growing
    Bed 3  potato (sown year 2, week 12): 98 picked
    Bed 4  leek (sown year 2, week 12): 55 picked
    Bed 5  fallow
    Bed 6  fallow
    Bed 7  fallow
    Bed 8  fallow
    """
  expect typed(edit game, "plan") == usual and game == penciled_in_year(2)
}

test "a year that hasn't begun gets the notebook's reply" {
  var game = Game(8)
  wait(edit game, each(0, 51))
  year = each(2, 4, Int.max_value())
  expect typed(edit game, "{each("plan like", "notebook")} {year}") == "Year {year} hasn't begun."
}

test "a year that isn't over has usual weather for the weeks to come, and the page says so" {
  var game = penciled_in_year(2)
  supposes = "This supposes year 2's weather, and that you keep up with the work."
  stands_in = "That year isn't over, so usual weather stands in for"

  // So there's no sign of the deep freeze that's coming.
  var expected = typed(edit game, "plan").lines().map(line => Text(line))
  expected[12] = "{supposes}\n{stands_in} weeks 2-52."
  expect typed(edit game, "plan like 2") == expected.join("\n")

  wait(edit game, 50)
  expect typed(edit game, "plan like 2").contains("\n{supposes}\n{stands_in} week 52.\n\n")
  expect typed(edit game, "next; plan like 2").contains("\n{supposes}\n\n")
}

test "partway through a year, the weather goes round to week 1, and this week keeps its own" {
  var game = penciled_in_year(2)
  expect typed(edit game, "next 9; next 3; next 2; next 1; sow tomato 1; plan like 1") == """
    == Plan from year 2, week 10 ==
               Jun Jul Aug  Sep Oct Nov  Dec Jan Feb  Mar Apr May
    Bed 1  --..................................................
    Bed 2  ....--------------------------------------******....
    Bed 3  ..-----------------**...............................
    Bed 4  ..------------------------*****.....................
    Bed 5  ....................................................
    Bed 6  ....................................................
    Bed 7  ....................................................
    Bed 8  ....................................................
    Table  ...................######+#+#+#+..........++++++....
    (Beds: * ripe, - growing. Table: # full, + something, . bare)
    This supposes year 1's weather, and that you keep up with the work.

    Gaps: weeks 10-28 (May to September), weeks 42-51 (December to February),
      weeks 6-9 (April to May).
    To fill week 14, try: radish in week 10.

    Bed 1  tomato (sown year 2, week 10): 0 picked; killed by frost
    Bed 2  broccoli (sown year 2, week 14): 54 picked
    Bed 3  potato (sown year 2, week 12): 97 picked
    Bed 4  leek (sown year 2, week 12): 55 picked
    Bed 5  fallow
    Bed 6  fallow
    Bed 7  fallow
    Bed 8  fallow
    """

  // Year 1's frost came in week 11, which is mild this year.
  expect typed(edit game, "next; plan like 1") == """
    == Plan from year 2, week 11 ==
              Jun Jul Aug  Sep Oct Nov  Dec Jan Feb  Mar Apr May
    Bed 1  ----------*********.................................
    Bed 2  ...--------------------------------------******.....
    Bed 3  .-----------------**................................
    Bed 4  .------------------------******.....................
    Bed 5  ....................................................
    Bed 6  ....................................................
    Bed 7  ....................................................
    Bed 8  ....................................................
    Table  ..........++++++++#######+#+#+#+.........++++++.....
    (Beds: * ripe, - growing. Table: # full, + something, . bare)
    This supposes year 1's weather, and that you keep up with the work.

    Gaps: weeks 11-20 (May to July), weeks 43-51 (December to February), weeks
      6-10 (April to May).
    To fill week 15, try: radish in week 11.

    Bed 1  tomato (sown year 2, week 10): 99 picked
    Bed 2  broccoli (sown year 2, week 14): 54 picked
    Bed 3  potato (sown year 2, week 12): 97 picked
    Bed 4  leek (sown year 2, week 12): 55 picked
    Bed 5  fallow
    Bed 6  fallow
    Bed 7  fallow
    Bed 8  fallow
    """
}

test "one year's weather kills the tomatoes, and another's the broccoli" {
  var game = penciled_in_year(2)
  _ = typed(edit game, "next 9; next 3; next 2; next 1; sow tomato 1; next; clear 1")
  _ = typed(
    edit game,
    "unplan broccoli 2; unplan potato 3; unplan leek 4; next 42; next 33; next 32",
  )
  _ = typed(edit game, "plan tomato 1 10; plan broccoli 2 14; plan potato 3 12; plan leek 4 12")
  expect typed(edit game, "plan like 1") == """
    == Plan from year 3, week 1 ==
           Mar Apr May  Jun Jul Aug  Sep Oct Nov  Dec Jan Feb
    Bed 1  .........--.........................................
    Bed 2  .............--------------------------------------*
    Bed 3  ...........-----------------**......................
    Bed 4  ...........------------------------*****............
    Bed 5  ....................................................
    Bed 6  ....................................................
    Bed 7  ....................................................
    Bed 8  ....................................................
    Table  ............................########+#+#...........+
    (Beds: * ripe, - growing. Table: # full, + something, . bare)
    This supposes year 1's weather, and that you keep up with the work.

    Gaps: weeks 1-28 (March to September), weeks 41-51 (December to February).
    To fill week 5, try: radish in week 1.

    Bed 1  tomato (sown year 3, week 10): 0 picked; killed by frost
    Bed 2  broccoli (sown year 3, week 14): 9 picked; still growing
    Bed 3  potato (sown year 3, week 12): 98 picked
    Bed 4  leek (sown year 3, week 12): 54 picked
    Bed 5  fallow
    Bed 6  fallow
    Bed 7  fallow
    Bed 8  fallow
    """
  expect typed(edit game, "PLAN LIKE 2") == """
    == Plan from year 3, week 1 ==
           Mar Apr May  Jun Jul Aug  Sep Oct Nov  Dec Jan Feb
    Bed 1  .........-----------*********.......................
    Bed 2  .............----------------------------...........
    Bed 3  ...........-----------------***.....................
    Bed 4  ...........------------------------*******..........
    Bed 5  ....................................................
    Bed 6  ....................................................
    Bed 7  ....................................................
    Bed 8  ....................................................
    Table  ....................++++++++########+#+#+#+.........
    (Beds: * ripe, - growing. Table: # full, + something, . bare)
    This supposes year 2's weather, and that you keep up with the work.

    Gaps: weeks 1-20 (March to July), weeks 44-52 (January to February).
    To fill week 5, try: radish in week 1.

    Bed 1  tomato (sown year 3, week 10): 108 picked
    Bed 2  broccoli (sown year 3, week 14): 0 picked; killed by frost
    Bed 3  potato (sown year 3, week 12): 103 picked
    Bed 4  leek (sown year 3, week 12): 56 picked
    Bed 5  fallow
    Bed 6  fallow
    Bed 7  fallow
    Bed 8  fallow
    """
}
