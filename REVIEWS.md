# Reviews

## 2027-01-07, after `/total=` was added
**No bug was found.**

### What was tried
- 30,000 random examples against a new model, written for this review and not kept. They mixed
  totals, phases, holds, `&`, `/swap`, named places, expressions and the gaze. The same ones were
  skipped, and the CSV's lines agreed, ignoring their order. The chart's bars lined up at four widths.
- The same examples with random damage, which caused no crash.
- By hand: totals that are bad, late, doubled, tiny or the largest allowed; labels and glosses that
  look like notation; byte order marks, wide letters and SignWriting; a dictionary that's cut short,
  linked or piped; and the program's output as its input.
- 100,000 fitted examples, and single examples of 50,000 to 100,000 signs, names or mistakes. None took
  over about 2 seconds.

### For the owner to decide
These follow README.md or NOTES.md, but could hurt a user. The worst is first, and all use the sample
dictionary.

1. **An example with a written length can hardly ever be fitted.** This is the open question in
   NOTES.md. `/total=2000 YO _/150 IR` gets `can't fit` and is skipped, though the ticket has pauses
   stretched too. If the dictionary has no `default ms=`, there's no way out: `_` is told that it
   needs a length, and `_/150` is then refused. Rounding can decide it too, as `/total=601 YO/200 IR`
   is printed and `/total=601 IR YO/200` isn't. Should written lengths be kept while the rest
   stretch, or be stretched and lose their mark?
2. **Commenting out one line of a longer example changes the data, with no message and exit code 0.**
   Put `# ` before `(2)` in sample/examples.txt, and its second line is printed as an example called
   `line 6`, now right-handed. The three lines `YO \`, `# IR` and `CASA` give one example, YO CASA,
   where two may have been meant. Should a comment that ends in `\` be reported?
3. **The output doesn't say that an example was fitted.** `/total=1000 YO` gives the length 1000 with
   the origin `dictionary`, which has 200. The ticket asked for no new mark, but someone who has only
   the CSV can't tell fitted lengths from the dictionary's. Should something show it?
4. **A derived place has no mark of its own.** In `LEER@a` the base hand's `a` is `written`, and in
   `SABER/nd` the place `sien-contra` is `dictionary`, which has `sien-ipsi`. A count of written
   places has the first twice.
5. **A `#` beside a bracket starts a comment.** `YO #[pregunta IR]` prints only YO, with no message.
6. **The CSV has no guard against formulas.** The label `(=1+1)` is written as `=1+1`, which a
   spreadsheet may run. That matters if files of examples come from outside the group.

## 2027-01-07, a second review of the same code
**No bug was found.** This one looked where the review above didn't, whose six points are still open.

### What was tried
- 6,000 random examples over 60 random dictionaries, whose names had commas, quotes, dashes, loose
  accents and HamNoSys letters, or were keywords such as `nd` and `sign`. Each chart was read back at
  four widths, from 1 to 1,000,000, and had the same times, values and marks as its CSV.
- The same examples with `--dominant left`, which only exchanged the hands, in the messages too. And
  again shuffled, cut at random by `\` and comments, and with other line endings and accents typed
  apart, which changed no line of the CSV.
- The program from before `/total=`, against today's. They printed just the same for 3,000 of those
  examples, and took the same time for 50,000 copies of another (0.7 s as charts, 0.5 s as CSV).
- The command itself: odd options and file names, exchanged files, UTF-16, closed or full streams, a
  terminal, signals while it reads, pipes that stall for a minute, and a file replaced during the run.
- By hand: faulty mirror pairs in the dictionary, holds inside holds, invisible characters, and
  linguists' habits that look like the notation.
- 1,000 nested expressions, 2,000 signs joined to one of 2,000 phases, and 50,000 signs at widths of 1
  and 1,000,000,000. Each took under a second and 200 MB.

### For the owner to decide
Nothing in README.md or NOTES.md rules these out, but each could hurt a user. All give no message and
exit code 0. The worst is first, and all use the sample dictionary.

1. **Two expressions can't cross, and an attempt is read as nested.** For a question over YO IR and a
   negation over IR IX, someone may write `[pregunta YO [negación IR] IX]`. That gives `pregunta` 0 to
   800 and `negación` 200 to 600, where 0 to 600 and 200 to 800 were meant. The way round,
   `[pregunta YO [negación IR]] [negación IX]`, counts two negations in the CSV. Should there be a
   way to say which expression a `]` ends?
2. **A `\` after a comment doesn't continue the example.** `(1) /left YO # note \`, with `IR` on the
   next line, gives `(1)` with YO alone and a right-handed `line 2` with IR. Reporting a comment that
   ends in `\`, as point 2 of the first review asks, would catch this too.
3. **An optional first sign becomes the label.** Linguists put an optional word in parentheses, but
   `(YO) IR CASA` is an example called YO with two signs. Should a label that's a gloss be reported?
4. **A mirror pair that's listed without its `/` isn't mirrored.** Add `places x-ipsi x-contra`, and
   `CASA@x-ipsi` has both hands at `x-ipsi`, the left marked as mirrored. README.md doesn't say that
   a name with no pair is its own mirror image. Should it?
5. **An invisible character makes a different label or name.** If one of two `(1)`s has a zero-width
   space (U+200B), as pasted text may, both are printed under what looks like one label. The
   dictionary takes a second YO in the same way. Should such characters be reported?

## 2027-01-07, the owner's answers
No point above is still open.
- A comment that cuts an example (point 2 of each review) and an invisible character (point 5 of the
  second) are now reported. `YO \`, `# IR` and `CASA` still give YO CASA, as README.md says.
- Points 1, 3 and 4 of the second review stay as they are, and README.md gives them as limits.
- `/total=` goes on refusing an example if a written length would change, which is a rule in NOTES.md.
- For every other point, the behavior described is what's wanted.
