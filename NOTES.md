# Notes

## Open questions
- SPEC.md says that meals come from "what's ripe or stored", and also that they use "only food
  actually harvested". The second wins: ripe food reaches the table only once the player picks it.
- SPEC.md doesn't say how little counts as bare. Here a week is bare only if the family ate nothing
  at all from the garden.
- SPEC.md gives the game no end. It goes on for as long as the player likes, and each year is
  scored by itself.

## Rules that must always hold
1. A pest in my soil multiplies only while a plant of its host family grows in that bed.
2. We only eat what I really harvested, and never after it has spoiled.
3. The kitchen takes what will spoil soonest first, and doesn't leave us short while there's food.
4. No portion vanishes or appears: each is eaten, stored, given away or composted.
5. I can't work more hours than the weekend has, and a job that's refused costs me nothing.
6. A week is counted as bare only if we had nothing homegrown to eat, and then it always is.
