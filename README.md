# Eight Vegetable Beds

A terminal game. Your family wants something homegrown to eat in every week of the year, and you
have eight beds and a few hours each weekend. The soil remembers every crop, so the one that you
grow too often brings trouble years later. A year's score is its bare weeks, and the best is 0.

## Playing

    stet build
    tmp/main                   # a new garden, which isn't saved
    tmp/main plot              # saves to the file "plot" after each move, and resumes from it
    tmp/main --seed 1          # the same soil and weather every time

Type one command on each line. `help` lists them all, and `almanac` describes the 17 crops.
The weather sets your hours, and with seed 1 the first weekend has time for all of this:

    harvest 1                  pick a basket of the leeks that the last gardener left
    sow pea 3 4                sow peas in beds 3 and 4
    compost 3                  spread a barrow of compost
    next 4                     let up to four weeks pass, stopping if something needs you
    soil                       compare the beds' nutrients, weed seeds and pests
    notebook                   read this year's gaps, gluts and bed histories

Later you'll want `weed`, `preserve`, `give` and `clear`. The kitchen cooks by itself, from what
you've picked. When a year ends, the notebook shows how it went:

    The table was bare for 6 of 52 weeks, and full for 42.
    Mar Apr May  Jun Jul Aug  Sep Oct Nov  Dec Jan Feb
    ########+..+++#....#################################
    (# full, + something, . bare)

Some advice: plan for spring a year ahead, leave three years before a family returns to a bed, and
weed before the weeds set seed.

## What's proved

- A pest multiplies only in a bed where a plant of its host family stands. None of the player's
  jobs adds to it.
- Food enters the larder only by a harvest, and the bed loses just what the larder gains.
- Nothing is eaten after its date. Picking sets that date, and only preserving changes it, once.
- The family eats 14 portions a week, or all that there is, and takes the soonest to spoil first.
- For each crop, the portions picked equal those stored, eaten, given away or composted. Each
  portion that ripens on a plant is still on it, or was picked, or rotted.
- Every job but giving is paid for out of that weekend's hours, which never go below zero or carry
  over. A job that's refused changes nothing.
- A week is bare exactly when the larder was empty, and a year's score counts just those weeks.

## What's only tested

- Which jobs are refused, how crops grow, and what nutrients, weeds, pests and weather cost them.
- That the portions which rot in a bed are the ones that the notebook shows as unpicked.
- Reading commands, and all that's printed: dinners' names, warnings and the notebook's pages.
- The balance. Scripted gardeners show that rotating, weeding, composting and planning for winter
  each pay, and that a year with no bare week is possible.
- Saving, including a kill, a power cut, a failing disk and two players who share one file.

A saved game's checksum, and the larder's accounts in it, are checked each time that it's loaded.
Arithmetic and indexes that aren't proved safe are checked at run time.
