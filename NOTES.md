# Notes

## Open questions
- SPEC.md says that meals come from "what's ripe or stored", and also that they use "only food
  actually harvested". The second wins: ripe food reaches the table only once the player picks it.
- SPEC.md doesn't say how little counts as bare. Here a week is bare only if the family ate nothing
  at all from the garden.
- SPEC.md gives the game no end. It goes on for as long as the player likes, and each year is
  scored by itself.
- SPEC.md doesn't ask for saving, but a game lasts for years. It's saved only if the player names a
  file, and the program can reach no other.
- The help says that `give CROP` gives all that's fresh, and a rule below says that giving takes
  what will spoil first. They differ when an old preserve will spoil sooner, and the help wins.
- Should the game warn before a crop that bears every week starts to rot? Today it only reports the
  loss, so `next N` can cost a week's fruit. A warning would prevent that, but stop `next` more often.

## Rules that must always hold
1. A pest in my soil multiplies only while a plant of its host family grows in that bed.
2. We only eat what I really harvested, and never after it has spoiled.
3. The kitchen takes what will spoil soonest first, and doesn't leave us short while there's food.
4. No portion vanishes or appears: each is eaten, stored, given away or composted.
5. I can't work more hours than the weekend has, and a job that's refused costs me nothing.
6. A week is counted as bare only if we had nothing homegrown to eat, and then it always is.

## Other rules
- A year has 52 weeks and begins in March. Each week is a weekend's jobs, then the meals, then the
  weather's work on the beds. The weekend's heading gives that weather, and is never wrong.
- A weekend has 4 hours, or 3 if it's cold, 2 if it's wet or frosty, and 1 in a deep freeze.
  Giving food away takes no time, and 15 portions in one week earn an extra hour in the next.
- An hour picks up to 20 portions from one bed, or preserves up to 20 of one crop. Preserving and
  giving take the portions that will spoil first. `give CROP N` chooses among the fresh and the
  preserved, and `give CROP` takes all that's fresh and no preserve. The larder has no limit.
- The larder's page lists food in the order that it will be eaten, even where dates tie, so a crop
  can have two rows with the same date.
- A line with several jobs does them in order, and stops at the first that's refused.
- `next N` stops early at the end of the year, at any news from a bed, and at any warning.
- An empty line shows the garden. Capitals and plurals of crops are accepted.
- A crop ripens after a fixed number of weeks, whatever the weather. Hunger, weeds, pests and
  drought each take their average share of its growing weeks, one after another, so the shares can
  add up to more than 100%. However poor its health, it ripens a portion in each week that it bears.
- A crop that bears every week holds what ripened in its latest three, and the rest rots. The oldest
  is picked first. A bed is freed when its last portion is picked, or when its plant dies or is
  cleared. What was ripe then is composted.
- The almanac's "Bears" column counts the weekends on which a crop can be picked.
- Growing weather is anything but cold, frost or a deep freeze. Only then do crops feed, weeds
  grow, pests multiply and the compost heap rot.
- A pest grows by 8% in a week with its host, and otherwise shrinks by 1.25%. It never dies out, and
  takes at most 80% of a crop. Each bed starts with one pest that the last gardener encouraged.
- A new garden's beds have 40 to 70 of each nutrient, and 10 to 50 of weed seeds.
- Weeds cost a crop 1% for each point of cover above 20%. At 60% they set seed, and the bed takes 2
  hours to weed or sow. Sowing weeds the bed too. More weed seeds make weeds grow faster, and
  outside growing weather the cover falls by a point a week.
- Spoiled food, peelings, weeds and dead plants all feed the heap. A barrow adds 15 to each nutrient.
  Legumes add nitrogen, and every bed regains 0.1 of both in a growing week.
- A barrow is 60 rotted scraps. A wasted portion, the peelings of four eaten ones, or 10% of weed
  cover make one scrap, and a plant makes 10. A tenth of the unrotted scraps rot in a growing week.
- The notebook calls a crop a glut if 15 or more portions of it were given away or composted in the
  year. A bed's entry tells each crop's whole life, and then names the others that stood there in
  the three years before, latest first.
- A file that isn't a sound saved game is never overwritten, and nor is one that another run has
  changed. The program exits with 1 then, and with 2 if `--seed` differs from the saved game's.
