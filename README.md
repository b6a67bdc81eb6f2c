# Eight Vegetable Beds

A terminal game. Your family wants something homegrown to eat in every week of the year, and you
have eight beds and a few hours each weekend. The soil remembers every crop, so the one that you
grow too often brings trouble years later. A year's score is its bare weeks, and the best is 0.

## Playing

    stet build
    tmp/main                   # a new garden, which isn't saved
    tmp/main plot              # saves to the file "plot" after each move, and resumes from it
    tmp/main --seed 1          # the same soil and weather every time

Type one command on each line. `help` lists them all, and `almanac` describes the 17 crops.
The weather sets your hours, and with seed 1 the first weekend has time for all of this:

    harvest 1                  pick a basket of the leeks that the last gardener left
    sow pea 3 4                sow peas in beds 3 and 4
    compost 3                  spread a barrow of compost
    next 4                     let up to four weeks pass, stopping if something needs you
    soil                       compare the beds' nutrients, weed seeds and pests
    notebook                   read this year's gaps, gluts and bed histories

Later you'll want `weed`, `preserve`, `give` and `clear`. The kitchen cooks by itself, from what
you've picked. The garden page warns you before a bed loses ripe food, and `next 4` stops there:

    ! The broccoli in bed 2 needs picking: 10 will rot this week.

`harvest` by itself picks a basket from each ripe bed, for as long as the hours last. It begins where
a basket saves the most of what this week would take by weather, age or rot, which is 20 portions at
most. Ties go to the lowest bed. Beds that you name are picked in your order.

When a year ends, the notebook shows how it went:

    The table was bare for 6 of 52 weeks, and full for 42.
    Mar Apr May  Jun Jul Aug  Sep Oct Nov  Dec Jan Feb
    ########+..+++#....#################################
    (# full, + something, . bare)

Some advice: plan for spring a year ahead, leave three years before a family returns to a bed, and
weed before the weeds set seed.

There's a limit to the trouble that a favorite brings, since its pest shrinks for the rest of the
year. A crop that stands for only a few growing weeks a year brings trouble slowly, or never. In a
healthy bed, eight such weeks a year take over a decade to cost a tenth of the crop, and one radish
crop a year never does.

## Planning

    plan leek 2 8              pencil in leeks for bed 2, the next time that week 8 comes
    unplan leek 2              rub that out
    plan                       see how the next 52 weeks would go
    plan like 2                see how they'd go in year 2's weather

Planning is free, and sows nothing. Once an entry is due, the garden page says so and `next 4`
stops, until you sow it, rub it out or its season ends. The plan charts each bed and the table,
lists the gaps, and says what you could sow for the first bare week that's still in reach:

           Mar Apr May  Jun Jul Aug  Sep Oct Nov  Dec Jan Feb
    Bed 1  ***.................................................
    Bed 2  ----******..........................................
    ...
    Table  #+##+#+#+#+.........................................

    Gaps: weeks 12-52 (May to February).
    To fill week 12, try: radish in weeks 6-8, spinach in weeks 2-6.

It's played on a copy of your garden, under all the game's rules. This week has its own weather, and
the hours that you have left. After it, weeks 5-34 are mild and the rest are frost, so expect the
real year to differ. Each weekend, an imagined gardener keeps doing the first of these jobs that
wouldn't be refused:

1. Harvest, if the larder is empty.
2. Sow a due entry. They go by date, then bed, then the almanac.
3. Preserve a crop that the warning about spoiling names, in its order.
4. Harvest a bed that has a warning about its crop, or a due entry, or no more weeks left than its
   crop keeps fresh.
5. Weed a bed with 30% cover or more.
6. Compost a bed that shows low N or low K.

A harvest chooses the bed with the fewest weeks left. Otherwise the lowest bed goes first. The
gardener never clears a bed or gives food away.

The usual weather is kind, so try `plan like YEAR` too, with any year that `notebook` can show. This
week still has its own weather. Each later one takes the weather and hours of the week with the same
number in that year, going round from week 52 to its week 1. If it's the year that you're still in,
the weeks that haven't come yet have the usual weather, since no plan gives away the future:

    This supposes year 2's weather, and that you keep up with the work.
    That year isn't over, so usual weather stands in for weeks 11-52.

## What's proved

Here, growing weather is anything but cold, frost or a deep freeze.

Food:
- Food enters the larder only by a harvest, and the bed loses just what the larder gains.
- Nothing is eaten after its date. Picking sets that date, and only preserving changes it, once.
- The family eats 14 portions a week, or all that there is, and takes the soonest to spoil first.
- Preserving takes the fresh portions that will spoil first. A gift of N takes the crop's portions
  that will spoil first, and a gift with no number takes just the fresh ones, all of them.
- Only a `give` job gives food away.
- For each crop, the portions picked equal those stored, eaten, given away or composted. Each
  portion that ripens on a plant is still on it, or was picked, or rotted.
- All that spoils in the larder or rots in a bed reaches the heap, as do peelings, pulled weeds and
  dead plants. The heap rots only in growing weather, and only the compost job takes from it.
- A week is bare exactly when the larder was empty, and a year's score counts just those weeks.
- The notebook's record of unpicked food gains just what rots in a bed, under that crop and week.
  Its count of what's stored this year is what the larder holds.

Jobs:
- A job is refused exactly when it can't be done or there isn't time, and then it changes nothing.
- A job costs 1 hour, or 2 to weed or sow at 60% cover or more, and giving is free. A weekend has
  its weather's hours, and one more after 15 portions were given away. None carry over.
- An hour picks or preserves 20 portions, or all that there are.
- A job does its own work, and leaves the rest of the beds, the larder and the heap alone.
- Each portion that you pick from a bed is one fewer for this week to take, until none is at risk.
- The list of beds for `harvest` by itself has each ripe bed once, and no other, in the order given
  above. No choice of beds that there's time for, with a basket from each, saves more than the first
  on that list do. It's only tested that `harvest` then works through the list.
- No job is done in your garden unless you asked for it. Only `next` lets time pass, and by no more
  weeks than you asked for.
- Only jobs, passing weeks and your entries change the game. Looking changes nothing.

Beds:
- A pest multiplies only in a bed where a plant of its host family stands, by 8% in a week of
  growing weather, up to what the soil holds. Otherwise it shrinks by 1.25%, rounded down, so a
  trace remains. None of the player's jobs adds to it.
- Each week, every bed gets that week's weather once. Crops feed and weeds grow only in growing
  weather, and weeds set seed only at 60% cover or more.
- In a growing week, a crop takes just its appetite from each nutrient and the ground gives a
  little back, until the soil is empty or full.
- A plant ripens nothing before its time. In each week that it bears, it has at least one new
  portion to pick, and no more than a perfect crop would. Left alone, it dies exactly when its age
  or a frost that it can't stand says so.

Warnings:
- A bed that will lose ripe food this week is named in the weekend's list of warnings. No job adds
  to what the week will take. Putting that list on the garden page is only tested.
- If a bed's warning says that N portions will rot, and nothing more is done, exactly N do. A plant
  that lives on and loses nothing has no warning.
- After its first week, `next N` lets no week pass in which a bed would lose ripe food.

Planning:
- Making or rubbing out an entry changes nothing but the entries. `plan` alone and `plan like YEAR`
  change nothing.
- An entry is refused just when its week is out of season. Otherwise it's for the next time that
  week comes, and takes the place of the bed's entry for that crop. It's only tested that `plan` and
  `unplan` act on the crop, bed and week that you typed, and on no other entry.
- A sowing rubs out just that year's entry for its crop and bed, and no other job touches one. A
  week drops just the entries whose season has ended.
- If a job rubs out an entry for a later week, the lines about that job have one for the entry. Its
  words, its place in the reply, and that no other entry gets one, are only tested.
- An entry is due from its week until its season ends, except in weather that would kill its crop.
  Each due entry is in the weekend's list of warnings. After its first week, `next N` lets no week
  pass in which one is due.
- You could really play the imagined gardener's year. If you did the same jobs in the same garden
  and weather, none would be refused, and you'd end up with the same beds, food and meals.
- The page's weather kills no sowing that's found for "To fill" before the week that it's meant to
  fill. It's only tested that every other sowing is found, and that the line gives just those.
- Neither `plan` nor `plan like YEAR` looks up the real weather of any week after this one.
- A year's weather is recalled just as it was, as far as you've had it. When a year is tried, this
  week keeps its own weather. Each later week takes that of the same week in that year, if you've
  had it.

It's only tested that the plan gives the gardener your garden and the weather that you asked for,
and then draws the gardener's year truly.

## Where the proofs stop

- They begin at a command that has been read, and end before anything is printed or saved. The only
  words that they cover are those of the warnings that a bed's crop will die or rot.
- They take the tables in src/crops.stet as given: each crop's family, hardiness, season, ages,
  appetite, yield and keeping time. The game would follow a wrong figure there, though tests check
  today's.
- They don't rule out a crash.

## What's only tested

- How much a crop yields, how much a plant holds before it rots, how fast weeds change, and what
  hunger, weeds, pests and drought cost.
- Which weather a week has, and the beds that a new garden starts with.
- Which reason a refusal gives, that a line's jobs are done once each and in order and stay done,
  and the other reasons for which `next` stops early.
- Reading commands, and all that's printed: headings, news, the order of the warnings, those about
  the table, weeds and the larder, dinners' names, and the rest of the notebook.
- The order of the entries, which jobs the imagined gardener chooses, the usual weather and where
  it stands in, and the rest of the plan's page. In drawn games, the gardener is compared with a
  player who reads the garden page, "To fill" is compared with really growing each sowing, and the
  plan is the same for seeds whose later weather differs.
- That a game saved before `plan like` existed can try the years that it has played.
- The balance. Scripted gardeners show that rotating, weeding, composting and planning for winter
  each pay, and that a year with no bare week is possible.
- Saving, including a kill, a power cut, a failing disk and two players who share one file.

## What's checked at run time

A saved game's checksum, the larder's and plants' accounts in it, and that its entries are in
season and not repeated, are checked each time that it's loaded. Arithmetic, indexes and
preconditions that aren't proved safe are checked as they run.
