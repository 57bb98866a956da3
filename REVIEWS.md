# Reviews

## 2027-01-07, after `/total=` was added
**No bug was found.**

### What was tried
- 30,000 random examples against a new model, written for this review and not kept. They mixed
  totals, phases, holds, `&`, `/swap`, named places, expressions and the gaze. The same ones were
  skipped, and the CSV's lines agreed, ignoring their order. The chart's bars lined up at four widths.
- The same examples with random damage, which caused no crash.
- By hand: totals that are bad, late, doubled, tiny or the largest allowed; labels and glosses that
  look like notation; byte order marks, wide letters and SignWriting; a dictionary that's cut short,
  linked or piped; and the program's output as its input.
- 100,000 fitted examples, and single examples of 50,000 to 100,000 signs, names or mistakes. None took
  over about 2 seconds.

### For the owner to decide
These follow README.md or NOTES.md, but could hurt a user. The worst is first, and all use the sample
dictionary.

1. **An example with a written length can hardly ever be fitted.** This is the open question in
   NOTES.md. `/total=2000 YO _/150 IR` gets `can't fit` and is skipped, though the ticket has pauses
   stretched too. If the dictionary has no `default ms=`, there's no way out: `_` is told that it
   needs a length, and `_/150` is then refused. Rounding can decide it too, as `/total=601 YO/200 IR`
   is printed and `/total=601 IR YO/200` isn't. Should written lengths be kept while the rest
   stretch, or be stretched and lose their mark?
2. **Commenting out one line of a longer example changes the data, with no message and exit code 0.**
   Put `# ` before `(2)` in sample/examples.txt, and its second line is printed as an example called
   `line 6`, now right-handed. The three lines `YO \`, `# IR` and `CASA` give one example, YO CASA,
   where two may have been meant. Should a comment that ends in `\` be reported?
3. **The output doesn't say that an example was fitted.** `/total=1000 YO` gives the length 1000 with
   the origin `dictionary`, which has 200. The ticket asked for no new mark, but someone who has only
   the CSV can't tell fitted lengths from the dictionary's. Should something show it?
4. **A derived place has no mark of its own.** In `LEER@a` the base hand's `a` is `written`, and in
   `SABER/nd` the place `sien-contra` is `dictionary`, which has `sien-ipsi`. A count of written
   places has the first twice.
5. **A `#` beside a bracket starts a comment.** `YO #[pregunta IR]` prints only YO, with no message.
6. **The CSV has no guard against formulas.** The label `(=1+1)` is written as `=1+1`, which a
   spreadsheet may run. That matters if files of examples come from outside the group.
