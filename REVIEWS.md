# Reviews

## 2027-01-07, of 95407e3 (after `plan like`)

**No bug was found.** All of this was tried on the built game:

- 200 random games of six years, against a throwaway model in Python, written after reading the
  notes and the code. Over 372,000 commands and 7,120 plans, they agreed on hours, warnings, where
  `next N` stops, the notebook's figures and histories, and the plan's rows, advice and crops, in
  usual weather and in past and unfinished years'.
- Four of those games again, restarted from the file every 17 commands. The replies were the same.
- The 14 examples, the ticket's 5 cases, and `plan like` in both older saved games in test/.
- Odd lines: zero, negative and huge numbers, capitals, tabs, CRLF, bytes that aren't text, a line
  of 100 MB, five million jobs on one line, and the game piped into itself.
- A file that's empty, cut short, added to, a folder, reached through a link, or replaced or removed
  during play. Four runs racing on one file, and 30 kills, lost no move that had been shown.
- 1,000 unsaved years took 7 seconds, and so did 50 that were saved after each move.

### For the owner to decide

The game does what NOTES.md says in each of these, but a player could be misled.

1. **The plan blames room or time when the cause is frost.** With `--seed 20`, type `next` ten
   times, `plan tomato 3 10` and `plan like 1`. Bed 3 is empty all year and the hours are unused, yet
   the page says "tomato (penciled in for week 10): no room or time". Week 10 is the plan's last, and
   had a frost that year, which is just what `plan like` is meant to show. Should the page say so?
2. **"To fill" can suggest a crop that the plan's own weather kills first.** With `--seed 1`, type
   `plan spinach 3 6`, `plan pea 4 3`, `plan zucchini 5 10`, `plan bean 6 18` and `plan`. For week 37
   it suggests "zucchini in week 18", which dies in week 35's frost. Penciled in for bed 7, it fills
   the gap from the larder all the same, but loses 31 portions. Should the advice allow for frost?
3. **An early sowing rubs out a later entry without a word.** With `--seed 1`, type
   `plan radish 3 20` and `sow radish 3`. The reply doesn't say that the entry is gone, so a player who
   meant to sow a second crop in week 20 gets no reminder. Should the reply mention it?
4. **`plan like` for the current year uses the usual weather for the weeks to come,** and says so.
   That's NOTES.md's open question. It gave away no later weather in the games above.
