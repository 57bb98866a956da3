# Notes

## Rules that must always hold
1. One hand never has two different shapes at the same moment.
2. A held hand keeps the shape and place that it had in the last millisecond before the hold, until
   it's released.
3. A sign that needs a held or busy hand is reported. Every other sign is made in full.
4. Changing the dominant hand swaps the hands' roles, and alters no time.
5. The tiers line up: each sign starts when the one before it ends, and lasts as long as was asked.
6. A detail is marked as written only if the example's author wrote it, and what's written wins over
   the dictionary.
7. A mistake is reported with its line and column. Nothing is guessed in its place.
8. Each pair of `[ ]` in a printed example is exactly one line of the CSV, with that pair's own start
   and end.
9. At every moment, the chart and the CSV show the same expressions with the same marks.
10. The phases of a sign that's made all appear, in the order given, and fill its time exactly, with
    no gap or overlap.
11. Phases never change when a sign starts or ends, or how many signs the CSV counts.
12. An example with `/total=N` that's printed ends at exactly N.
13. An example that starts on the line after a comment ending in `\` is never printed, and the `\` is
    reported.
14. No label or name in a chart or the CSV has one of the invisible characters that README.md lists.

## Other rules
These are the ones that neither SPEC.md nor README.md gives.

### Lines, names and labels
- A line ends at LF, CR or any other of Unicode's line breaks. Those just before an LF are part of
  it, as in CR LF. A column counts characters, and `Á` is one however it was typed.
- An invisible character isn't a space, not even U+200B. So a `#` beside one begins no comment, a line
  that has one isn't blank, and a line or a comment with one after its last `\` doesn't end in `\`.
- Names are compared exactly, with their capitals and accents, however an accent was typed. They
  can't contain spaces, control characters or any of `[ ] < > { } ( ) & \ @ / = ~ |`. A location's name
  can't be one of the dictionary's places.
- In a label, `~` and `/total=` are just text. A run of spaces counts as one, and those at its ends are
  dropped. An example with no label is called `line N`.
- A label can be used once in a file. It counts as used even if its example is skipped, and even if it
  has invisible characters, and nothing else, before it.

### Hands, the face and the gaze
- Every bracket has to be closed in its example, and cover at least one sign or pause. The gaze has one
  target at a time.
- A hold stays on the same hand across `/swap`. `}` releases the latest hold.
- A sign that isn't made keeps its gloss and its facial expression, and leaves its hands free for a
  later sign of the same `&`. If neither hand is free, its message names the one that was dominant at
  the example's start.
- A mirroring hand copies what the leading hand really does, including written details. `/2h` on a
  sign with a base hand makes that hand a mirror.
- A derived place has no mark of its own. A base hand that follows `LEER@a` has `a` as written, and
  the `sien-contra` of `SABER/nd` is marked as the dictionary's.
- A repeated sign, or a repeated span of the face or gaze, has an interval for each time. A hand that's
  released and held again at once has one interval for both holds.
- In the chart, the face starts a new cell whenever an expression starts or ends, even if others go on.

### Which messages are given
- An example with a mistake in its label, `/total=` or brackets gets one message. Otherwise each sign,
  pause or group joined by `&` gets one, even if it has several mistakes. That needn't be the leftmost.
- Each comment whose `\` cuts an example gets `comment ends`, even if that example is already skipped,
  or the next starts with a `\` alone. Otherwise, an example whose `\` leads nowhere gets only
  `nothing follows`, at its last `\`, even if its label is wrong or already used.
- An empty phase needs a `~` beside it. `DAR@` and `DAR/shape=` get `a name is missing here`, as does
  an empty phase in the dictionary.
- A name that's given in a phase stands even if an earlier phase is wrong, so its uses aren't reported.
- `too short` counts the phases that the hands end up with. Those of the dictionary that were replaced,
  and those of a base hand that `/1h` or `/2h` overruled, don't count.
- `can't fit` is only given to an example that could otherwise be read, and names the first sign or
  pause that doesn't fit, even a sign that wouldn't be made. Only a fitted sign's new length has to be
  enough for its phases.
- The dictionary's mistakes are reported a stage at a time: all of its invisible characters, lists of
  names, the default line, signs.
