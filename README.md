# Eight Vegetable Beds

This is a gardening game for the terminal. Your family wants something homegrown to eat in every
week of the year, and you have eight beds and a few hours each weekend. The soil remembers every
crop, so the one that you grow too often brings trouble years later. A year's score is the number of
weeks in which the table was bare, and the best is 0.

## Playing

Build the game, and start a garden:

    stet build
    tmp/main --seed 1

The same seed always gives the same soil and weather, and without one you get a new garden. To keep
a game, name a file, as in `tmp/main plot`. It's saved there after each move, and the same command
resumes it.

Type one command on each line. These pick a basket of the leeks that the last gardener left, sow
peas in two beds, spread compost on one of them, and let up to four weeks pass:

    harvest 1
    sow pea 3 4
    compost 3
    next 4

The game answers each in turn. It stops after two weeks, because something needs you:

    You pick 20 leek from bed 1, leaving 40.
    (3 hours left)

    You sow pea in bed 3, to ripen in week 13 (May).
    You sow pea in bed 4, to ripen in week 13 (May).
    (1 hour left)

    You spread compost on bed 3.
    (0 hours left)

    Week 1. You ate 14 portions: leek pie (7).
    Week 2. You ate only 6 portions: leek pie (3).

    == Year 1, week 3 (March): cold, 3 hours to work ==
    Bed  Crop                             Health  Weeds  Soil
      1  leek      40 ripe, 3 weeks left    100%     4%
      2  broccoli  ripe in 2 weeks           95%     2%
      3  pea       ripe in 10 weeks          99%     2%
      4  pea       ripe in 10 weeks          94%     3%
      5  -                                           3%
      6  -                                           3%
      7  -                                           4%
      8  -                                           3%
    Larder: empty. Compost: 1 barrow.
    To sow now: radish, onion, carrot, parsnip, pea, spinach.
    ! The table will be bare this week unless you harvest something.

`help` lists all the commands, and `almanac` describes the 17 crops. Later you'll want `weed`,
`preserve`, `give` and `clear`. `soil` compares the beds' nutrients, weed seeds and pests.
`notebook` shows the year's score, gaps, gluts and bed histories, and opens by itself when a year
ends.

The kitchen cooks by itself, from what you've picked. The garden page warns you before a bed loses
ripe food, and `next 4` stops there.

`harvest` by itself picks a basket from each ripe bed, for as long as the hours last. It begins
where a basket saves the most of what this week would take by weather, age or rot, which is 20
portions at most. Ties go to the lowest bed. Beds that you name are picked in your order.

Plan for spring a year ahead, weed before the weeds set seed, and leave three years before a plant
family returns to a bed.

### The soil

Growing weather is anything but cold, frost or a deep freeze. Only then do crops feed, weeds grow,
pests multiply and the compost heap rot.

Each plant family has a pest. It grows by 8% in a week of growing weather while that family is in
the bed, up to what the soil holds. Otherwise it shrinks by 1.25%, rounded down, so it never dies
out. A crop that stands for only a few growing weeks a year therefore brings trouble slowly, or
never. In a healthy bed, eight such weeks a year take over a decade to cost a tenth of the crop, and
one radish crop a year never does.

## Planning

You can pencil in sowings, and see how the next 52 weeks would go. Planning is free, and sows
nothing. In the same game, this makes an entry for spinach in bed 5 in week 6, and shows the plan:

    plan spinach 5 6
    plan

The plan charts each bed and the table, lists the gaps, and says what you could sow for the first
bare week that's still in reach:

    You pencil in spinach for bed 5, in year 1, week 6.

    == Plan from year 1, week 3 ==
             Apr May  Jun Jul Aug  Sep Oct Nov  Dec Jan Feb  Mar
    Bed 1  *...................................................
    Bed 2  --******............................................
    Bed 3  ----------*****.....................................
    Bed 4  ----------*****.....................................
    Bed 5  ...------****.......................................
    Bed 6  ....................................................
    Bed 7  ....................................................
    Bed 8  ....................................................
    Table  ##+#+#+#++++####+...................................
    (Beds: * ripe, - growing. Table: # full, + something, . bare)
    This supposes usual weather, and that you keep up with the work.

    Gaps: weeks 20-52 (July to February), weeks 1-2 (March).
    To fill week 20, try: radish in weeks 14-16, carrot in weeks 3-7, pea in
      weeks 4-8, bean in weeks 10-11, spinach in weeks 10-14, beet in weeks 5-9,
      zucchini in weeks 10-13.

    Bed 1  leek (inherited): 60 picked
    Bed 2  broccoli (inherited): 60 picked
    Bed 3  pea (sown year 1, week 1): 44 picked
    Bed 4  pea (sown year 1, week 1): 40 picked; 2 rotted
    Bed 5  spinach (sown year 1, week 6): 32 picked
    Bed 6  fallow
    Bed 7  fallow
    Bed 8  fallow

Once an entry is due, the garden page says so and `next 4` stops, until you sow it, its season ends,
or you rub it out, as with `unplan spinach 5`.

The plan is played on a copy of your garden, under all the game's rules. This week has its own
weather, and the hours that you have left. The usual weather follows, in which weeks 5-34 are mild
and the rest are frost, so expect the real year to differ. Each weekend, an imagined gardener keeps
doing the first of these jobs that wouldn't be refused:

1. Harvest, if the larder is empty.
2. Sow a due entry. They go by date, then bed, then the almanac.
3. Preserve a crop that the warning about spoiling names, in its order.
4. Harvest a bed that has a warning about its crop, or a due entry, or no more weeks left than its
   crop keeps fresh.
5. Weed a bed with 30% cover or more.
6. Compost a bed that shows low N or low K.

A harvest chooses the bed with the fewest weeks left. Otherwise the lowest bed goes first. The
gardener never clears a bed or gives food away.

The usual weather is kind, so try `plan like YEAR` too, with any year that `notebook` can show. This
week still has its own weather. Each later one takes the weather and hours of the week with the same
number in that year, going round from week 52 to its week 1. If it's the year that you're still in,
the weeks that haven't come yet have the usual weather, and the page says so, since no plan gives
away the future.

## What's proved

`stet prove` shows that these hold in every game:

- **Food.** Only a harvest brings food to the larder, and every portion picked is stored, eaten,
  given away or composted. The family eats 14 portions a week, or all that there is, takes the
  soonest to spoil first, and eats nothing that has spoiled. All that spoils or rots reaches the
  compost heap.
- **The score.** A week is bare exactly when the larder was empty, and a year's score counts just
  those weeks.
- **Jobs.** A job is refused exactly when it can't be done or there isn't time, and then it changes
  nothing. Any other is paid for from the weekend's hours, which don't carry over. No job is done in
  your garden, and no week passes, unless you asked for it.
- **Beds.** A pest multiplies only where its host family grows, at the rates above. A plant ripens
  nothing before its time, and left alone it dies exactly when its age or a frost says so.
- **Warnings.** The weekend's list of warnings has every bed that will lose ripe food, and every due
  entry. After its first week, `next N` lets no such week pass. If a warning says that N portions
  will rot, and nothing more is done, exactly N do.
- **Harvesting.** The list of beds for `harvest` by itself is in the order above. No choice of beds
  that there's time for, with a basket from each, saves more than the first on that list do.
- **Planning.** Looking and planning change nothing but your entries, and no plan looks up the real
  weather after this week. A past year's weather is recalled just as it was. If you did the imagined
  gardener's jobs in the same garden and weather, none would be refused, and you'd end up with the
  same beds, food and meals. The plan's weather kills no sowing that's found for "To fill" before
  the week that it's meant to fill.

The proofs begin at a command that has been read, and end before anything is printed or saved. They
take the crops' figures in src/crops.stet as given, and they don't rule out a crash.

## What's only tested

`stet test --scripts` tries the rest, on examples and in drawn games. It covers:

- Reading commands, and all that's printed, including that the garden page shows its warnings and
  that a sowing's reply tells of an entry that it rubs out.
- That a line's jobs are done once each and in order, that `harvest` works through its list, that
  `plan` and `unplan` act on the entry that you typed, and the other reasons for which `next` stops.
- The weather, the beds of a new garden, what a crop yields, how fast weeds grow, and what hunger,
  weeds, pests and drought cost.
- That the plan uses your garden and the weather that you asked for, which jobs its gardener
  chooses, that the page draws that year truly, and that "To fill" gives just the sowings that would
  bear in time.
- That rotating, weeding, composting and planning for winter each pay, and that a year with no bare
  week is possible.
- Saving, including older saves, a kill, a power cut, a failing disk and two players who share one
  file. A saved game's checksum, its accounts of food and its entries are also checked each time
  that it's loaded.
