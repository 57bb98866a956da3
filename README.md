# tiers

`tiers` is a command for Deaf and hearing researchers who study Nicaraguan Sign Language. It lets you
enter a signed example as one short line, without filling in every annotation row by hand.

It looks up each sign in your group's own dictionary, and expands the line into parallel timelines,
called tiers, for each hand, the face and the gaze. It also marks which details you wrote, and which
were inherited.

## A first example
Build the program once, from this folder:

    stet build
    cp tmp/main tiers

Then give it a dictionary and some signs. Each sign is written as its gloss, which is the word that
names it in the dictionary. These three are I, GO and HOUSE:

    echo 'YO IR CASA' | ./tiers sample/dictionary.txt

```
Written: x   Inherited: (x) from the dictionary, (~x) mirrored, (=x) held

(line 1) right hand dominant
ms           0        200       600              1100
gloss        |YO      |IR       |CASA            |
length       |(200)   |(400)    |(500)           |
right sign   |YO      |IR       |CASA            |
right shape  |(1)     |(1)      |(B)             |
right place  |(pecho) |(centro) |(centro)        |
right move   |(toque) |(arco)   |(hacia-ipsi)    |
left sign                       |(CASA)          |
left shape                      |(~B)            |
left place                      |(~centro)       |
left move                       |(~hacia-contra) |
face         |(neutra) --------------------------|
gaze         |(interlocutor) --------------------|
```

Time runs from left to right, in milliseconds, and each row is a tier. You wrote only the glosses, so
the other details are in parentheses. CASA takes both hands, and the left one mirrors the right. The
sample dictionary is made up, and isn't a record of the language.

## Running it
To read your examples from a file instead of standard input, name it after the dictionary:

    ./tiers sample/dictionary.txt sample/examples.txt

| Option | What it does |
|-|-|
| `--dominant left` | It sets the dominant hand for examples that don't name one. The default is `right`. |
| `--format csv` | It prints [CSV](#the-csv), for a spreadsheet or another program, instead of charts. |
| `--width 80` | It sets where a chart wraps. The default is 100. A `>` marks an interval that goes on below. |

## The notation
Write one example on each line. End a line with `\` to go on in the next. Examples and dictionaries
are both UTF-8. In either, a `#` with a space on each side (or a line's start or end) begins a comment.
A bracket, `&` or `\` beside it counts as a space, so `#(1) YO` is a comment too.

| Write | For |
|-|-|
| `(1a)` | A label, at the very start. It can't contain parentheses. |
| `/left`, `/right` | This example's dominant hand, before its first sign. |
| `/total=2400` | The [whole example's length](#fitting-an-example-to-its-clip) in milliseconds, at its start. |
| `CASA` | A sign, as the dictionary has it. |
| `CASA@a` | The sign at another place. This goes before any `/`. |
| `CASA@casa=a`, then `IR@casa` | A name for a place, for the rest of the example. |
| `CASA/shape=5`, `CASA/move=abajo` | Another handshape or movement. |
| `IR@a~b~a`, `DAR/shape=O~5` | A place or a handshape that changes, in [phases](#phases). |
| `DAR@~b` | An empty phase is the dictionary's. |
| `CASA/700` | A length in milliseconds. |
| `SABER/2h`, `CASA/1h` | Both hands, mirrored. One hand alone. |
| `ÁRBOL/nd` | The non-dominant hand leads. |
| `ÁRBOL/nd & PÁJARO` | Two signs at once. They last for the written length, or else as long as the slower. |
| `_`, `_/150` | A pause. Hands that aren't held are at rest. |
| `CASA {nd YO IR}` | The non-dominant hand keeps the shape and place that it had just before `{`, until `}` releases it. `{d` holds the dominant hand. |
| `[pregunta YO IR]` | A facial expression over several signs. Expressions can nest, and add to a sign's own. |
| `<a YO IR>` | The gaze on a place or a named location. |
| `/swap` | The other hand is dominant from here on. |

A sign can have several endings, as in `SABER@a/2h/600`. Different kinds of bracket may cross.

A `]` ends the latest `[`, so two expressions can't cross. `[pregunta YO [negación IR]] [negación IX]`
gives the right times, but counts two negations.

Parentheses at the start are always a label, and never an optional sign, so `(YO) IR CASA` has two signs.

The first example in [sample/examples.txt](sample/examples.txt) puts several of these together:

    (1) CASA@casa=a {nd YO [pregunta <casa IR@casa> IX@b]}

CASA is made at the place `a`, which is now called `casa`. The non-dominant hand stays there during
the other three signs. The face asks a question over the last two, and the gaze is on `casa` during IR.

```
Written: x   Inherited: (x) from the dictionary, (~x) mirrored, (=x) held

(1) right hand dominant
ms           0                500      700     1100            1300
gloss        |CASA            |YO      |IR     |IX             |
length       |(500)           |(200)   |(400)  |(200)          |
right sign   |CASA            |YO      |IR     |IX             |
right shape  |(B)             |(1)     |(1)    |(1)            |
right place  |casa=a          |(pecho) |casa=a |b              |
right move   |(hacia-ipsi)    |(toque) |(arco) |
left sign    |(CASA)          |(=CASA) ------------------------|
left shape   |(~B)            |(=B) ---------------------------|
left place   |(~a)            |(=a) ---------------------------|
left move    |(~hacia-contra) |
face         |(neutra) ----------------|pregunta --------------|
gaze         |(interlocutor) ----------|casa=a |(interlocutor) |
```

## The hands
The first sign starts at 0, and each sign or pause ends as the next starts. A hand that isn't held and
isn't making a sign is at rest.

A held hand keeps the sign, shape and place that it had just before, and has no movement. If it was at
rest, it stays so, and the hold is reported at its bracket.

A sign can't be made if it needs a held hand, or one that's making an earlier sign of the same `&`. It's
reported, and goes in a row called `not made`. It keeps its time, and neither hand makes it.

Changing an example's dominant hand exchanges the two hands' intervals. No time changes, and nor does
any other row.

Places and movements aren't renamed for a left-handed signer, so name their sides from the dominant
hand, as ipsi and contra. Ipsi doesn't follow `/swap`. It stays on the side of the hand that was
dominant at the example's start, which is the one in the CSV's `dominant` column, so one name is one
spot throughout an example. `/left SABER` has the left hand at `sien-ipsi`, and
`/right /swap SABER` has it at `sien-contra`.

## Written and inherited
What you write wins over the dictionary, and is marked as written. What you leave out is inherited.

- The hand that leads a sign has the dictionary's shapes, places and movement. If that hand wasn't
  dominant at the example's start, it gets the mirror images of those places and that movement. Any that
  you wrote stay as you wrote them.
- The second hand's gloss is marked as written just when `/2h` called for that hand.
- A length is the slowest sign's, or the default for a pause, and is marked as the dictionary's.
- The face has the expressions of the brackets around a sign, which are marked as written, and the
  sign's own. It has the default if there would be none.
- Outside `< >`, the gaze is the default.

Once you've given a name to a place, it can't be moved to another in that example.

## The dictionary
[sample/dictionary.txt](sample/dictionary.txt) is a start, but its entries are made up. Lines may
come in any order.

| Line | Says |
|-|-|
| `shapes 1 5 B`, and likewise `places`, `moves` and `faces` | The names that you use. Any other is reported, which catches typing errors. |
| `moves hacia-ipsi/hacia-contra` | Two movements, or two places, that are each other's mirror images. |
| `default ms=400 face=neutra gaze=interlocutor` | What to inherit when nothing else says. Each part is optional. |
| `sign YO shape=1 place=pecho` | A sign, as the dominant hand makes it. It may also have `move=`, `ms=` and `face=`. |
| `sign CASA … mirror` | The other hand mirrors it. |
| `sign LEER … base-shape=B` | The other hand has its own shape, and perhaps `base-place=` and `base-move=`. |
| `sign DAR shape=O~5 place=pecho~interlocutor` | Phases, which `base-shape=` and `base-place=` may have too. None may be empty. |

A place or movement that's listed with no `/` pair is its own mirror image.

## Phases
A sign's place or shape may be any number of phases, joined by `~`. It's still one sign. The third
sample is `(3) DAR@~ana=a DAR@ana~centro~b`:

```
(3) right hand dominant
ms           0        300    600    800 900 1000 1200
gloss        |DAR -----------|DAR ---------------|
length       |(600) ---------|(600) -------------|
right sign   |DAR -----------|DAR ---------------|
right shape  |(O)     |(5)   |(O) ------|(5) ----|
right place  |(pecho) |ana=a |ana=a |centro |b   |
right move
left sign
left shape
left place
left move
face         |(neutra) --------------------------|
gaze         |(interlocutor) --------------------|
```

**The phases' equal shares are a convention, and not a measurement.** They give the order of the
changes, and say nothing about when a signer really made them. Counting from 0, phase k of n starts
k × L / n ms into a sign of length L, rounded down. Each hand's shape and place are divided
separately, and signs joined by `&` divide their shared length. A sign that gives either hand more
phases of a detail than it has milliseconds is reported as `too short`, and its example is skipped.

- Each phase of a place may be a place, a name or `name=place`. They're read from left to right, so
  `IR@casa=a~b~casa` works.
- What you write replaces all of the dictionary's phases for that detail. `DAR@a` stays at `a`, and
  still opens from O to 5.
- An empty phase takes the dictionary's phase of the same number, and is marked as the dictionary's.
  That needs exactly as many phases as the dictionary has, and at least one written. Otherwise the
  message is `can't inherit`, and the example is skipped.
- A mirroring hand mirrors each phase, and a base hand with no `base-place=` follows each one. A hold
  keeps the last shape and the last place.
- Each phase is one interval of its tier, and one line of the CSV, even beside an equal one. No other
  tier is cut. The chart has a column for each, and may wrap there.

A movement, an expression and the gaze can't have phases.

## Fitting an example to its clip
`/total=2400` says that an example lasts 2400 ms. It's a word by itself, and goes once at the start,
after any label and on either side of `/left` or `/right`. It's for that example alone. The fourth
sample is `(4) /left /total=2400 YO IR CASA`, whose signs would have lasted 200, 400 and 500 ms:

```
(4) left hand dominant
ms           0        436       1309             2400
gloss        |YO      |IR       |CASA            |
length       |(436)   |(873)    |(1091)          |
right sign                      |(CASA)          |
right shape                     |(~B)            |
right place                     |(~centro)       |
right move                      |(~hacia-contra) |
left sign    |YO      |IR       |CASA            |
left shape   |(1)     |(1)      |(B)             |
left place   |(pecho) |(centro) |(centro)        |
left move    |(toque) |(arco)   |(hacia-ipsi)    |
face         |(neutra) --------------------------|
gaze         |(interlocutor) --------------------|
```

**Fitted times are an estimate, and not a measurement.** Only the total comes from the video. The
signs and pauses are stretched or shrunk in proportion: if the example would have lasted T and its
total is N, one that would have started at t starts at t × N / T, rounded down, and the last ends at N.

Signs joined by `&` still share a length, and a sign that isn't made still takes its share. Holds,
expressions and the gaze cover the same signs, and phases divide their sign's new length. The `length`
tier shows the new lengths, with the marks that they had before.

An example is reported at its `/total=` with `can't fit`, and skipped, in these cases:
- A sign or pause would get no time.
- A sign would get fewer milliseconds than it has phases.
- A length that you wrote would change, as in `/total=1000 YO/300 IR`. What's marked as written is
  always just what you wrote, so leave out that length or the total. A pause can go without one if the
  dictionary has a `default ms=`.

## The CSV
The CSV has a line for each detail. Its columns are `example`, `dominant`, `tier`, `start_ms`, `end_ms`,
`value`, `origin` and `named`, which is your name for a place.

In the `face` tier, each pair of `[ ]` is one line, from the start of its first sign or pause to the
end of its last. So `[pregunta YO TRISTE YO]` has one line for `pregunta`, 0 to 800, and one for
TRISTE's own `triste`, 200 to 600. A sign's own expression has a line each time, unless the face
already has it, and the default has one for each stretch with no other.

The face's lines may overlap, though never two of one expression. They're in order of their start.
Of those that start together, the written ones come first, outermost first, and then the signs' own,
in the order of the signs.

Values are exactly as you typed them, with no guard against formulas. A spreadsheet may take a label
or a name that begins with `=`, `+`, `-` or `@` for a formula, so import those columns as text.

## What gets reported
A message gives the file, the line and the column. Here, CASA needs a hand that's held:

    echo 'ÁRBOL/nd {nd CASA PÁJARO}' | ./tiers sample/dictionary.txt

This prints `<stdin>:1:14: CASA needs the left hand, which is still holding ÁRBOL` on standard
error. The chart is still drawn, with the hand unchanged and CASA in a row called `not made`. An
example that can't be read, such as one with an unknown gloss, is reported and skipped.

### Backslashes and comments
An example is reported, with `nothing follows`, and skipped if a `\` leads nowhere, because a blank
line or the file's end comes before any more words. That goes for a `\` alone on its line too. Lines
with only a comment may come between the lines of an example, and what follows a blank line is always a
new one.

A `\` in a comment continues nothing, so write `YO \ # note` and not `YO # note \`. If a comment ends
in `\`, apart from spaces, and the very next line starts a new example, that `\` is reported with
`comment ends`. The new example is skipped, and so is any that ends on the comment's line. They get no
other kind of message, and their labels count as used. You can still comment out every line of a long
example, or just a middle one, and a dictionary's comment may end in anything.

**Commenting out just an example's last line can join it to the next, with no message.** The lines
`YO \`, `# IR` and `CASA` give YO CASA, since that comment may be a note.

### Invisible characters
Pasted text may have characters that can't be seen. Outside a comment, in either kind of file, these
are mistakes:

| Character | |
|-|-|
| U+00AD | The soft hyphen. |
| U+200B to U+200F | The zero-width space, non-joiner and joiner, and the two marks of direction. |
| U+2060 to U+2064 | The word joiner, and the invisible operators of mathematics. |
| U+FEFF | The byte order mark, except at a file's very start. |

One is reported at its own line and column, with its code. In a dictionary, that stops the run. In an
example, the first gets the only message, unless `comment ends` or `nothing follows` applies instead.
The example is skipped, and its label counts as used unless the character is in it.

### Exit codes
The exit code is 1 if an example was reported, 2 if the options, a file or the dictionary can't be
used, 3 if the output couldn't be written, and 141 if its reader went away, as `head` does. With the
last two, the examples' messages aren't printed.

## What's proved, and what's tested
The proofs cover the steps between reading your files and printing the result. Reading and printing
are only tested.

**The hands and the times.** Once an example has been read into signs, lengths and holds, these are
proved of its rows and messages:
- No row of the chart has two intervals at one moment, and a hand never has two shapes.
- At every moment of a hold, the hand has the sign, shape and place that it had just before, marked as
  held, and no movement. A hand that was at rest stays so, and the hold gets a message at its bracket.
- A sign that needs a held hand, or one that's making an earlier sign of the same `&`, gets a message
  at its line and column. It goes in the `not made` row, and neither hand makes it. Every other sign
  is shown in full, for its whole length, with no such message.
- A run with one of those messages, about a hold or a sign, never exits with 0.
- The phases of a sign that's made all appear, in the order given, for a millisecond or more. They
  start at the times given under [Phases](#phases), and fill the sign exactly.
- A hand that isn't held and isn't making a sign is at rest.
- The first sign starts at 0, and each sign or pause lasts for its length and ends as the next starts.
  Its gloss, length, expressions and gaze are shown for all of that time, whatever phases it has.
- The dominant hand is shown under the dominant side's name. The rows for a left-handed signer are
  those for a right-handed one with the hands' intervals exchanged. No time changes, and nor does any
  other row.

**Fitting.** Once an example and its `/total=` have been read, these are proved:
- Unless it's skipped, it ends at exactly its total.
- Each sign and pause starts at the time given under [Fitting](#fitting-an-example-to-its-clip).
  Nothing changes but lengths, and never a written one.
- Fitting refuses an example in just the three cases listed there.

Two of the rules above are checked on every example: that each phase has some time, and that fitting
changes no written length. What's proved is that an example that would break one is skipped.

**The face's lines.** Once it's known which signs and pauses each expression covers, these are proved
of the list from which the CSV's `face` tier is written:
- An expression that covers one run of signs and pauses, as a pair of `[ ]` does, is listed exactly
  once, with that run's start and end.
- At every moment, the list and the chart's row have the same expressions, with the same marks.
- The list is in order of start. The order of those that start together is only tested, and so is that
  two lines of one expression never overlap.

**Written and inherited.** Once the brackets have been matched and a sign's endings have been read,
these are proved:
- The leading hand of a sign gets the shapes, places and movement that you wrote for it. Neither hand
  has one that's marked as written but wasn't. The second hand's gloss is marked as written just when
  `/2h` called for that hand.
- Where you wrote no shape or place, or left a phase empty, the leading hand has the dictionary's,
  marked so. If that hand wasn't dominant at the start, such a place is its mirror image. Inheriting
  and mirroring the dictionary's movement is only tested.
- A written length wins, and is marked as written. Any other is marked as the dictionary's. It's the
  slowest sign's, or the default for a pause, unless `/total=` then stretches or shrinks it.
- The expressions that are marked as written are just those of the brackets around the sign. The
  others are the signs' own, or the default if there would be none.
- Inside `< >` the gaze is on the written place, and marked as written. Elsewhere it's the default.
- Reading a location never changes the place of a name that was already given.

**Where the proofs stop.** They don't cover:
- Reading the dictionary, joining lines at a `\`, splitting an example into words, endings and phases,
  matching brackets, and reading labels and `/total=`.
- Finding invisible characters, and the comments that cut an example.
- Which hand is dominant or leads a sign, by `/left`, `/right`, `--dominant`, `/swap` and `/nd`.
- Whether a sign needs its second hand, and what a mirroring or base hand does.
- That a location's name is carried from one sign or phase to the next.
- That a good example is accepted and printed, or that a skipped one gets exit code 1 and its message,
  such as `can't inherit`, `too short` or `can't fit`.
- Where a row's intervals are joined or split, apart from the face's lines. So the number of signs or
  phases that the CSV counts isn't proved.
- The wording of messages, the chart's columns, and the text that's printed.
- Some of the code that passes one step's result to the next, since each step is proved by itself.

**Those are only tested,** by single cases and in three more ways:
- A separate model writes dictionaries and files of examples. The whole program has to give its CSV,
  messages and exit code exactly, and a chart that reads back as the same intervals.
- Those files are damaged by misspellings, stray marks, open brackets, a `\` that leads nowhere,
  invisible characters, and repeated lines or settings in the dictionary. Each mistake has to be
  reported at its line and column. A damaged example has to print nothing and leave the others
  unchanged, and a damaged dictionary has to stop the run.
- Files are drawn a line at a time, with comments that end in `\`. Each that cuts an example has to be
  reported, with nothing printed for the pieces, and no other example may change.

It's only tested that the program doesn't crash.
