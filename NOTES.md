# Notes

## Open questions
None.

## Rules that must always hold
1. One hand never has two different shapes at the same moment.
2. A held hand keeps the shape and place that it had in the last millisecond before the hold, until
   it's released.
3. A sign that needs a held or busy hand is reported. Every other sign is made in full.
4. Changing the dominant hand swaps the hands' roles, and alters no time.
5. The tiers line up: each sign starts when the one before it ends, and lasts as long as was asked.
6. A detail is marked as written only if I wrote it in the example, and what I write wins over the
   dictionary.
7. A mistake is reported with its line and column. Nothing is guessed in its place.
8. Each pair of `[ ]` in a printed example is exactly one line of the CSV, with that pair's own start
   and end.
9. At every moment, the chart and the CSV show the same expressions with the same marks.
10. The phases of a sign that's made all appear, in the order given, and fill its time exactly, with
    no gap or overlap.
11. Phases never change when a sign starts or ends, or how many signs the CSV counts.
12. An example with `/total=N` that's printed ends at exactly N.
13. An example that starts on the line after a comment ending in `\` is never printed, and the `\` is
    reported.
14. No label or name in a chart or the CSV has one of the invisible characters that README.md lists.

## Other rules
- Names are compared exactly, with their capitals and accents, however an accent was typed. They
  can't contain spaces, control characters or any of `[ ] < > { } ( ) & \ @ / = ~ |`.
- A label can be used once in a file, even by an example that has a mistake. An example with no label
  is called `line N`. In a label, a run of spaces counts as one, and those at its ends are dropped.
- A line ends at LF, CR or any other of Unicode's line breaks. Those just before an LF are part of
  it, as in CR LF. A column counts characters, and `Á` is one however it was typed.
- A blank line ends an example even after a `\`. A line with only a comment doesn't.
- A `\` with no more words before a blank line or the file's end is its example's only message, even
  if the label is wrong or already used, unless `comment ends` applies instead. The example is skipped,
  and its label counts as used.
- A `\` alone on its line can start an example, so a comment that ends in `\` just above it is reported.
- Each comment that cuts an example is reported, even if an earlier one has that example skipped.
- If several lines in a row end with `\` and nothing follows, only the last `\` is reported.
- Every bracket has to be closed in its example, and cover at least one sign or pause.
- A held hand has no movement. Holding a hand that's at rest is reported, and it stays at rest.
- The dominant hand may change for a whole example, or partway through.
- Nothing is renamed for a left-handed signer, and ipsi doesn't follow `/swap`, so one name is one
  spot throughout an example.
- A hold stays on the same hand across `/swap`. `}` releases the latest hold.
- A sign that needs a held hand keeps its time, and neither hand makes it.
- Of two signs joined by `&` that need one hand, the first is made and the second is reported.
- A sign that isn't made keeps its gloss, its length and its facial expression, and leaves its hands
  free for a later sign of the same `&`. If neither hand is free, its message names the one that was
  dominant at the example's start.
- A sign that's led by the hand that wasn't dominant at the example's start gets the mirror images of
  the dictionary's places and movements. Those that were written stay as written.
- A mirroring hand copies what the leading hand really does, including written details. `/2h` on a
  sign with a base hand makes that hand a mirror.
- A base hand goes to the sign's place, unless it has a `base-place=`.
- A derived place has no mark of its own. A base hand that follows `LEER@a` has `a` as written, and
  the `sien-contra` of `SABER/nd` is marked as the dictionary's.
- The second hand's gloss is marked as written only if `/2h` called for that hand.
- Expressions may overlap, and the gaze has one target.
- A repeated sign, or a repeated span of the face or gaze, has an interval for each time.
- A hand that's released and held again at once has one interval for both holds.
- In the chart, the face starts a new cell whenever an expression starts or ends, even if others go on.
- The CSV has values exactly as they were typed, with no guard against a spreadsheet's formulas.
- A label or a comment may contain `~`. Outside those, it only joins the phases of a shape or a place.
- An empty phase needs a `~` beside it. `DAR@` and `DAR/shape=` get `a name is missing here`, as does
  an empty phase in the dictionary, and `DAR@~` gets `can't inherit`.
- `too short` counts the phases that the hands end up with. Those of the dictionary that were replaced,
  and those of a base hand that `/1h` or `/2h` overruled, don't count.
- A name that's given in a phase stands even if an earlier phase is wrong, so its uses aren't reported.
- `/total=` never changes a length that's written on a sign or pause. If fitting would, the example
  gets `can't fit`. If every written length comes out the same, the example is printed.
- With `/total=`, only a sign's new length has to be enough for its phases. If it isn't, the message is
  `can't fit`, even for a sign that wouldn't be made.
- `can't fit` names the first sign or pause that doesn't fit, and is only given to an example that
  could otherwise be read.
- `/total=` is a word by itself, so `YO/total=500` and `/left/total=500` are mistakes. In a label it's
  just text.
- A location's name can't be one of the dictionary's places, or be moved to another place.
- An example with a mistake in its label, `/total=` or brackets gets one message. Otherwise each sign,
  pause or group joined by `&` gets one, even if it has several mistakes. That needn't be the leftmost.
- An invisible character isn't a space, not even U+200B. So a `#` beside one begins no comment, a line
  that has one isn't blank, and a line or a comment with one after its last `\` doesn't end in `\`.
- A label that has only invisible characters before it counts as used.
- The dictionary's mistakes are reported a stage at a time: all of its invisible characters, lists of
  names, the default line, signs.
