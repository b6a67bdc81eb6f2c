# Reviews

The owner has since decided all nine points below. Points 1, 2, 3 and 5 are mended, README.md gives
the limit in point 7, and the others stay as they are.

## 2027-01-07, of 95407e3 (after `plan like`)

**No bug was found.** All of this was tried on the built game:

- 200 random games of six years, against a throwaway model in Python, written after reading the
  notes and the code. Over 372,000 commands and 7,120 plans, they agreed on hours, warnings, where
  `next N` stops, the notebook's figures and histories, and the plan's rows, advice and crops, in
  usual weather and in past and unfinished years'.
- Four of those games again, restarted from the file every 17 commands. The replies were the same.
- The 14 examples, the ticket's 5 cases, and `plan like` in both older saved games in test/.
- Odd lines: zero, negative and huge numbers, capitals, tabs, CRLF, bytes that aren't text, a line
  of 100 MB, five million jobs on one line, and the game piped into itself.
- A file that's empty, cut short, added to, a folder, reached through a link, or replaced or removed
  during play. Four runs racing on one file, and 30 kills, lost no move that had been shown.
- 1,000 unsaved years took 7 seconds, and so did 50 that were saved after each move.

### For the owner to decide

The game does what NOTES.md says in each of these, but a player could be misled.

1. **The plan blames room or time when the cause is frost.** With `--seed 20`, type `next` ten
   times, `plan tomato 3 10` and `plan like 1`. Bed 3 is empty all year and the hours are unused, yet
   the page says "tomato (penciled in for week 10): no room or time". Week 10 is the plan's last, and
   had a frost that year, which is just what `plan like` is meant to show. Should the page say so?
2. **"To fill" can suggest a crop that the plan's own weather kills first.** With `--seed 1`, type
   `plan spinach 3 6`, `plan pea 4 3`, `plan zucchini 5 10`, `plan bean 6 18` and `plan`. For week 37
   it suggests "zucchini in week 18", which dies in week 35's frost. Penciled in for bed 7, it fills
   the gap from the larder all the same, but loses 31 portions. Should the advice allow for frost?
3. **An early sowing rubs out a later entry without a word.** With `--seed 1`, type
   `plan radish 3 20` and `sow radish 3`. The reply doesn't say that the entry is gone, so a player who
   meant to sow a second crop in week 20 gets no reminder. Should the reply mention it?
4. **`plan like` for the current year uses the usual weather for the weeks to come,** and says so.
   That's NOTES.md's open question. It gave away no later weather in the games above.

## 2027-01-07, of ecac58a (a second look at the same code)

**No bug was found.** This review tried what the one above didn't, all on the built game:

- 100 random games of eight years, with each page checked against what the game printed next. The
  larder's list matched the meals and the spoiling, dinners named only crops that were eaten, and
  crops ripened in the week promised. Pests rose only under a host, and weeds had a warning before
  they reached 60%. Each year's ledger matched the replies, and didn't change later. No line was
  over 80 columns.
- 200 games played and saved by four earlier builds (e4692c5, 5913f44, 5cebc6e and 158d3d0). Each
  resumed with the same beds, soil, food and ledger, and could show `plan like 1`. Over their next 12
  weeks, all 256 warnings that N portions would rot came true, and nothing was lost without one.
- Each of the 17 crops in one bed for nine years running, and radish and spinach for 30.
- A real terminal, left by Ctrl-D, Ctrl-C and a hangup. The last move was saved each time.
- Options in either order, the seed's limits, odd and 255-byte file names, dangling and looping
  links, a missing folder, closed input and a full output. A private file stayed private.
- A busy game of 100 years, whose plan and notebook took about a millisecond each.

### For the owner to decide

None of these breaks a rule in NOTES.md. Each uses `--seed 1`, and the four points above still stand.

5. **`harvest` alone goes by bed number, even when that loses more food.** Type `sow radish 3 4`,
   `next` six times, `harvest` and `next`. There are 2 hours, and it's the last weekend for both
   radish beds. The first hour goes to the broccoli in bed 2, which stood to lose 10, so all 20
   radishes in bed 4 rot. Should it begin with the fewest weeks left, as the plan's gardener does?
6. **Weeds that are already setting seed have no warning.** Type `next` 57 times, and then `soil`,
   `next 30` and `soil`. All 30 weeks pass with no warning, while bed 3's weed seeds go from 32 to 77.
   The only warnings came the year before, at 50-59% cover. Should there be one each spring?
7. **One radish crop a year never brings trouble,** though SPEC.md says that repeating a favorite
   does. Sow it in bed 3 in week 14 of every year, pick it when it's ripe, and weed and compost. All
   30 crops give the full 20, and the bed ends with "only traces" of pests. Sown all season, it does
   suffer, and yearly spinach takes about ten years to. Is that allowance for quick crops wanted?
8. **An entry for this very weekend can lapse with no warning,** as NOTES.md allows. Type `next` seven
   times, `plan onion 3 8` and `next 4`. Week 8 ends the onion's season, so the entry is dropped without
   "It's time to sow" ever being shown. Should the reply to `plan` say that it's due now?
9. **Only looking at an older save rewrites it in today's layout.** Save a game with 5cebc6e, open it
   with today's build, and type just `plan like 1`. The game is the same, but 5cebc6e now calls the
   file damaged. That matters only to a player who goes back to an older build.
