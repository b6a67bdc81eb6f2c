# Notes

## Rules that must always hold
1. A pest in my soil multiplies only while a plant of its host family grows in that bed.
2. We only eat what I really harvested, and never after it has spoiled.
3. The kitchen takes what will spoil soonest first, and doesn't leave us short while there's food.
4. No portion vanishes or appears: each is eaten, stored, given away or composted.
5. I can't work more hours than the weekend has, and a job that's refused costs me nothing.
6. A week is counted as bare only if we had nothing homegrown to eat, and then it always is.
7. Unless I clear the bed myself, I never lose ripe food from it without a warning about that bed on
   that weekend's garden page. If it says that N portions will rot and I do nothing more, exactly N
   do.
8. `next N` never takes me past a loss of ripe food, or a due entry, without showing that weekend.
9. After `harvest` by itself, my beds lose no more ripe food this week than they would with any
   other choice of beds, a basket from each, in the same hours.
10. Planning, in any year's weather, costs no hours and changes nothing but the entries that I make
    or rub out. Nothing is sown unless I type `sow`.
11. A sowing never rubs out an entry for a later week without telling me.
12. The plan shows a year that I could really play. Given that weather and those jobs, my table
    would be exactly as it shows.
13. The plan gives away nothing about the real weather after this week.
14. The plan never suggests a sowing that its own weather would kill before the week that it's meant
    to fill.
15. My older saved games still open, and `plan like` works for the years that I played in them.

## Other rules

### Weeks and commands
- A year has 52 weeks and begins in March. Each week is a weekend's jobs, then the meals, then the
  weather's work on the beds. The weekend's heading gives that weather, and is never wrong.
- The game has no end, and each year is scored by itself.
- A weekend has 4 hours, or 3 if it's cold, 2 if it's wet or frosty, and 1 in a deep freeze.
- A job takes 1 hour, or 2 to weed or sow a bed with 60% weed cover or more. Giving food away takes
  no time, and 15 portions in one week earn an extra hour in the next.
- A line with several jobs does them in order, and stops at the first that's refused.
- `next N` stops early at the end of the year, at any news from a bed, and at any warning. It always
  lets one week pass.
- An empty line shows the garden. Capitals and plurals of crops are accepted.

### Food
- An hour picks up to 20 portions from one bed, or preserves up to 20 fresh ones of one crop.
  Preserving and giving take the portions that will spoil first. `give CROP N` chooses among the
  fresh and the preserved, and `give CROP` takes all that's fresh and no preserve, even one that
  will spoil sooner.
- The larder has no limit. Its page lists food in the order that it will be eaten, even where dates
  tie, so a crop can have two rows with the same date.

### Crops and soil
- A crop ripens after a fixed number of weeks, whatever the weather. Hunger, weeds, pests and
  drought each take their average share of its growing weeks, one after another, so the shares can
  add up to more than 100%. However poor its health, it ripens a portion in each week that it bears.
- A crop that bears every week holds what ripened in its latest three, and the rest rots. The oldest
  is picked first. A bed is freed when its last portion is picked, or when its plant dies or is
  cleared. What was ripe then is composted.
- The almanac's "Bears" column counts the weekends on which a crop can be picked.
- A new garden's beds have 40 to 70 of each nutrient, 10 to 50 of weed seeds, and one pest each that
  the last gardener encouraged.
- A pest takes at most 80% of a crop.
- Weeds cost a crop 1% for each point of cover above 20%, and at 60% they set seed. Sowing weeds the
  bed too. More weed seeds make weeds grow faster, and outside growing weather the cover falls by a
  point a week.
- In a growing week, a crop takes its appetite from each nutrient, and every bed regains 0.1 of
  both. Legumes add nitrogen, and a barrow of compost adds 15 to each nutrient.
- A barrow is 60 rotted scraps. A wasted portion, the peelings of four eaten ones, or 10% of weed
  cover make one scrap, and a plant makes 10. A tenth of the unrotted scraps rot in a growing week.

### Warnings
- A bed has one warning about its crop at most: that the weather will kill it, or else that it's the
  last weekend to pick it, or else how many portions will rot. Picking lowers that number, and at 0
  there's no warning.
- Those are listed in the order of the beds, after the warning about a bare table and before the one
  about weeds. Each due entry has a warning after all the others, even if its bed is in use, and
  they go by date, then bed, then the almanac. Warnings come even with no hours left.

### The notebook
- A crop is a glut if 15 or more portions of it were given away or composted in the year.
- A bed's entry tells each crop's whole life, and then names the others that stood there in the
  three years before, latest first.

### Entries
- `plan CROP BED WEEK` makes an entry for the next time that week comes, this weekend included. The
  bed may be in use, but a week out of season is refused, and any earlier entry then stays. A bed
  has one entry for each crop, so a second moves it. Entries are saved, and older saves have none.
- Sowing that crop in that bed in the entry's year rubs it out, even early. A sowing that's refused
  leaves it. If the entry's week hasn't come yet, and only then, a line straight after what's said
  about that sowing names its crop and week.
- An entry is due from its week until its crop's season ends, and is then dropped without a word.
  It isn't due on a weekend whose weather would kill that crop. One that's made for this very
  weekend counts as seen, so `next` lets that week pass.

### The plan's page
- The plan begins with the garden as it is now. So a bed that I've already picked clean this weekend
  has no `*` in the first week, and a crop that's already gone isn't listed.
- The plan's gaps are split at a year's end. An entry that isn't sown within the 52 weeks is "held up
  by frost" if the weather would kill its crop on every one of the page's weekends from the entry's
  week on, whatever is in the bed. Any other has "no room or time", even if its season hasn't ended.
- "To fill" goes by the almanac's "Sow in", "Ripens" and "Bears", and by the page's weather from the
  sowing's week to the one before the bare week. It ignores beds, hours and the larder, and its
  weeks may be next year's. If no bare week is in reach, there's no line.
- `plan like YEAR` reads YEAR as `notebook` does, and gives the same reply if it hasn't begun.

### Saving
- The program can reach no file but the one that the player names.
- A file that isn't a sound saved game is never overwritten, and nor is one that another run has
  changed. The program exits with 1 then, and with 2 if `--seed` differs from the saved game's.
