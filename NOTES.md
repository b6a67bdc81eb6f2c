# Notes

## Open questions
None.

## Rules that must always hold
1. A pest in my soil multiplies only while a plant of its host family grows in that bed.
2. We only eat what I really harvested, and never after it has spoiled.
3. The kitchen takes what will spoil soonest first, and doesn't leave us short while there's food.
4. No portion vanishes or appears: each is eaten, stored, given away or composted.
5. I can't work more hours than the weekend has, and a job that's refused costs me nothing.
6. A week is counted as bare only if we had nothing homegrown to eat, and then it always is.
7. Unless I clear the bed myself, I never lose ripe food from it without a warning about that bed on
   that weekend's garden page, and `next N` never takes me past such a weekend unseen.
8. If I'm told that N portions will rot and I do nothing more, exactly N do.
9. Planning costs no hours, and never changes my beds, food, heap, notebook or score. Nothing is
   sown unless I type `sow`, and `next N` never takes me past a due entry unseen.
10. The plan shows a year that I could really play. Given that weather and those jobs, my table
    would be exactly as it shows.
11. The plan gives away nothing about the real weather after this week.
12. Trying a year's weather costs nothing and changes nothing. Afterward, `plan` alone supposes
    usual weather, just as before.
13. `plan like` works in a game that I saved before it existed, for the years that I played then too.
14. After `harvest` by itself, my beds lose no more ripe food this week than they would with any
    other choice of beds, a basket from each, in the same hours.
15. The plan never suggests a sowing that its own weather would kill before the week that it's meant
    to fill.
16. A sowing never rubs out an entry for a later week without telling me.

## Other rules
- A year has 52 weeks and begins in March. Each week is a weekend's jobs, then the meals, then the
  weather's work on the beds. The weekend's heading gives that weather, and is never wrong.
- The game has no end, and each year is scored by itself.
- Ripe food must be picked before it's eaten. A week in which even one portion was eaten isn't bare.
- A weekend has 4 hours, or 3 if it's cold, 2 if it's wet or frosty, and 1 in a deep freeze.
  Giving food away takes no time, and 15 portions in one week earn an extra hour in the next.
- An hour picks up to 20 portions from one bed, or preserves up to 20 of one crop. Preserving and
  giving take the portions that will spoil first. `give CROP N` chooses among the fresh and the
  preserved, and `give CROP` takes all that's fresh and no preserve, even one that will spoil
  sooner. The larder has no limit.
- The larder's page lists food in the order that it will be eaten, even where dates tie, so a crop
  can have two rows with the same date.
- A line with several jobs does them in order, and stops at the first that's refused.
- `next N` stops early at the end of the year, at any news from a bed, and at any warning. It always
  lets one week pass.
- When ripe portions will rot this week on a plant that lives on, the garden page warns how many,
  even with no hours left. Picking lowers the number, and at 0 there's no warning.
- A bed has one warning about its crop at most: that the weather will kill it, or else that it's the
  last weekend to pick it, or else that some will rot. These are listed in the order of the beds,
  after the warning about a bare table and before the one about weeds.
- An empty line shows the garden. Capitals and plurals of crops are accepted.
- A crop ripens after a fixed number of weeks, whatever the weather. Hunger, weeds, pests and
  drought each take their average share of its growing weeks, one after another, so the shares can
  add up to more than 100%. However poor its health, it ripens a portion in each week that it bears.
- A crop that bears every week holds what ripened in its latest three, and the rest rots. The oldest
  is picked first. A bed is freed when its last portion is picked, or when its plant dies or is
  cleared. What was ripe then is composted.
- The almanac's "Bears" column counts the weekends on which a crop can be picked.
- Growing weather is anything but cold, frost or a deep freeze. Only then do crops feed, weeds
  grow, pests multiply and the compost heap rot.
- A pest grows by 8% in a week with its host, and otherwise shrinks by 1.25%. It never dies out, and
  takes at most 80% of a crop. Each bed starts with one pest that the last gardener encouraged.
- A new garden's beds have 40 to 70 of each nutrient, and 10 to 50 of weed seeds.
- Weeds cost a crop 1% for each point of cover above 20%. At 60% they set seed, and the bed takes 2
  hours to weed or sow. Sowing weeds the bed too. More weed seeds make weeds grow faster, and
  outside growing weather the cover falls by a point a week.
- Spoiled food, peelings, weeds and dead plants all feed the heap. A barrow adds 15 to each nutrient.
  Legumes add nitrogen, and every bed regains 0.1 of both in a growing week.
- A barrow is 60 rotted scraps. A wasted portion, the peelings of four eaten ones, or 10% of weed
  cover make one scrap, and a plant makes 10. A tenth of the unrotted scraps rot in a growing week.
- The notebook calls a crop a glut if 15 or more portions of it were given away or composted in the
  year. A bed's entry tells each crop's whole life, and then names the others that stood there in
  the three years before, latest first.
- `plan CROP BED WEEK` makes an entry for the next time that week comes, this weekend included. The
  bed may be in use, but a week out of season is refused, and any earlier entry then stays. A bed
  has one entry for each crop, so a second moves it. Entries are saved, and older saves have none.
- `unplan` rubs an entry out, and so does sowing that crop in that bed in the entry's year, even
  early. A sowing that's refused leaves it. If the entry's week hasn't come yet, and only then, a
  line straight after what's said about that sowing names its crop and week.
- An entry is due from its week until its crop's season ends, and is then dropped without a word.
  It isn't due on a weekend whose weather would kill that crop.
- Each due entry has a warning, after all the others, even if the bed is in use or no hours are
  left. Entries are ordered by date, then bed, then the almanac. One that's made for this very
  weekend counts as seen, so `next` lets that week pass as usual.
- The plan begins with the garden as it is now. So a bed that I've already picked clean this weekend
  has no `*` in the first week, and a crop that's already gone isn't listed.
- The plan's gaps are split at a year's end. An entry that isn't sown within the 52 weeks is "held up
  by frost" if the weather would kill its crop on every one of the page's weekends from the entry's
  week on, whatever is in the bed. Any other has "no room or time", even if its season hasn't ended.
- "To fill" is for the first bare week that a sowing could still reach, by the almanac's "Sow in",
  "Ripens" and "Bears". A sowing doesn't count if the page's weather would kill it in any week from
  its own to the one before the bare week. The line ignores beds, hours and the larder, and its
  weeks may be next year's. With no such week, there's no line.
- `plan like YEAR` is the plan's page with other weather. This week keeps its own weather and hours.
  Each later one takes those of the week with its number in YEAR, going round from week 52 to week 1
  of that same year. YEAR is read as `notebook` reads it, and gets the same reply if it hasn't begun.
- A game is saved only if the player names a file, and the program can reach no other.
- A file that isn't a sound saved game is never overwritten, and nor is one that another run has
  changed. The program exits with 1 then, and with 2 if `--seed` differs from the saved game's.
