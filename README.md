# tiers

`tiers` is a command for Deaf and hearing researchers who study Nicaraguan Sign Language. It lets you
enter a signed example as one short line, without filling in every annotation row by hand.

It looks up each sign in your group's own dictionary, and expands the line into parallel timelines,
called tiers, for each hand, the face and the gaze. It also marks which details you wrote, and which
were inherited.

## A first example
Build the program once, from this folder:

    stet build
    cp tmp/main tiers

Then give it a dictionary and some signs. Each sign is written as its gloss, which is the word that
names it in the dictionary. These three are I, GO and HOUSE:

    echo 'YO IR CASA' | ./tiers sample/dictionary.txt

```
Written: x   Inherited: (x) from the dictionary, (~x) mirrored, (=x) held

(line 1) right hand dominant
ms           0        200       600              1100
gloss        |YO      |IR       |CASA            |
length       |(200)   |(400)    |(500)           |
right sign   |YO      |IR       |CASA            |
right shape  |(1)     |(1)      |(B)             |
right place  |(pecho) |(centro) |(centro)        |
right move   |(toque) |(arco)   |(hacia-ipsi)    |
left sign                       |(CASA)          |
left shape                      |(~B)            |
left place                      |(~centro)       |
left move                       |(~hacia-contra) |
face         |(neutra) --------------------------|
gaze         |(interlocutor) --------------------|
```

Time runs from left to right, in milliseconds, and each row is a tier. You wrote only the glosses, so
the other details are in parentheses. CASA takes both hands, and the left one mirrors the right. The
sample dictionary is made up, and isn't a record of the language.

## Running it
To read your examples from a file instead of standard input, name it after the dictionary:

    ./tiers sample/dictionary.txt sample/examples.txt

| Option | What it does |
|-|-|
| `--dominant left` | It sets the dominant hand for examples that don't name one. The default is `right`. |
| `--format csv` | It prints [CSV](#the-csv), for a spreadsheet or another program, instead of charts. |
| `--width 80` | It sets where a chart wraps. The default is 100. A `>` marks an interval that goes on below. |

## The notation
Write one example on each line. End a line with `\` to go on in the next. Examples and dictionaries
are both UTF-8. In either, a `#` with a space on each side (or a line's start or end) begins a comment.
A bracket, `&` or `\` beside it counts as a space, so `#(1) YO` is a comment too.

| Write | For |
|-|-|
| `(1a)` | A label, at the very start. It can't contain parentheses. |
| `/left`, `/right` | This example's dominant hand, before its first sign. |
| `/total=2400` | The [whole example's length](#fitting-an-example-to-its-clip) in milliseconds, at its start. |
| `CASA` | A sign, as the dictionary has it. |
| `CASA@a` | The sign at another place. This goes before any `/`. |
| `CASA@casa=a`, then `IR@casa` | A name for a place, for the rest of the example. |
| `CASA/shape=5`, `CASA/move=abajo` | Another handshape or movement. |
| `IR@a~b~a`, `DAR/shape=O~5` | A place or a handshape that changes, in [phases](#phases). |
| `DAR@~b` | An empty phase is the dictionary's. |
| `CASA/700` | A length in milliseconds. |
| `SABER/2h`, `CASA/1h` | Both hands, mirrored. One hand alone. |
| `ÁRBOL/nd` | The non-dominant hand leads. |
| `ÁRBOL/nd & PÁJARO` | Two signs at once. They last for the written length, or else as long as the slower. |
| `_`, `_/150` | A pause. Hands that aren't held are at rest. |
| `CASA {nd YO IR}` | The non-dominant hand keeps the shape and place that it had just before `{`, until `}` releases it. `{d` holds the dominant hand. |
| `[pregunta YO IR]` | A facial expression over several signs. Expressions can nest, and add to a sign's own. |
| `<a YO IR>` | The gaze on a place or a named location. |
| `/swap` | The other hand is dominant from here on. |

A sign can have several endings, as in `SABER@a/2h/600`. Different kinds of bracket may cross.

A `]` ends the latest `[`, so two expressions can't cross. `[pregunta YO [negación IR]] [negación IX]`
gives the right times, but counts two negations.

Parentheses at the start are always a label, and never an optional sign, so `(YO) IR CASA` has two signs.

The first example in [sample/examples.txt](sample/examples.txt) puts several of these together:

    (1) CASA@casa=a {nd YO [pregunta <casa IR@casa> IX@b]}

CASA is made at the place `a`, which is now called `casa`. The non-dominant hand stays there during
the other three signs. The face asks a question over the last two, and the gaze is on `casa` during IR.

```
Written: x   Inherited: (x) from the dictionary, (~x) mirrored, (=x) held

(1) right hand dominant
ms           0                500      700     1100            1300
gloss        |CASA            |YO      |IR     |IX             |
length       |(500)           |(200)   |(400)  |(200)          |
right sign   |CASA            |YO      |IR     |IX             |
right shape  |(B)             |(1)     |(1)    |(1)            |
right place  |casa=a          |(pecho) |casa=a |b              |
right move   |(hacia-ipsi)    |(toque) |(arco) |
left sign    |(CASA)          |(=CASA) ------------------------|
left shape   |(~B)            |(=B) ---------------------------|
left place   |(~a)            |(=a) ---------------------------|
left move    |(~hacia-contra) |
face         |(neutra) ----------------|pregunta --------------|
gaze         |(interlocutor) ----------|casa=a |(interlocutor) |
```

## The hands
The first sign starts at 0, and each sign or pause ends as the next starts. A hand that isn't held and
isn't making a sign is at rest.

A held hand keeps the sign, shape and place that it had just before, and has no movement. If it was at
rest, it stays so, and the hold is reported at its bracket.

A sign can't be made if it needs a held hand, or one that's making an earlier sign of the same `&`. It's
reported, and goes in a row called `not made`. It keeps its time, and neither hand makes it.

Changing an example's dominant hand exchanges the two hands' intervals. No time changes, and nor does
any other row.

Places and movements aren't renamed for a left-handed signer, so name their sides from the dominant
hand, as ipsi and contra. Ipsi doesn't follow `/swap`. It stays on the side of the hand that was
dominant at the example's start, which is the one in the CSV's `dominant` column, so one name is one
spot throughout an example. `/left SABER` has the left hand at `sien-ipsi`, and
`/right /swap SABER` has it at `sien-contra`.

## Written and inherited
What you write wins over the dictionary, and is marked as written. What you leave out is inherited.

- The hand that leads a sign has the dictionary's shapes, places and movement. If that hand wasn't
  dominant at the example's start, it gets the mirror images of those places and that movement. Any that
  you wrote stay as you wrote them.
- The second hand's gloss is marked as written just when `/2h` called for that hand.
- A length that you didn't write is marked as the dictionary's. For a pause, it's the default.
- The face has the expressions of the brackets around a sign, which are marked as written, and the
  sign's own. It has the default if there would be none.
- Outside `< >`, the gaze is the default.

Once you've given a name to a place, it can't be moved to another in that example.

## The dictionary
[sample/dictionary.txt](sample/dictionary.txt) is a start, but its entries are made up. Lines may
come in any order.

| Line | Says |
|-|-|
| `shapes 1 5 B`, and likewise `places`, `moves` and `faces` | The names that you use. Any other is reported, which catches typing errors. |
| `moves hacia-ipsi/hacia-contra` | Two movements, or two places, that are each other's mirror images. |
| `default ms=400 face=neutra gaze=interlocutor` | What to inherit when nothing else says. Each part is optional. |
| `sign YO shape=1 place=pecho` | A sign, as the dominant hand makes it. It may also have `move=`, `ms=` and `face=`. |
| `sign CASA … mirror` | The other hand mirrors it. |
| `sign LEER … base-shape=B` | The other hand has its own shape, and perhaps `base-place=` and `base-move=`. With no place, this base hand goes to the sign's. |
| `sign DAR shape=O~5 place=pecho~interlocutor` | Phases, which `base-shape=` and `base-place=` may have too. None may be empty. |

A place or movement that's listed with no `/` pair is its own mirror image.

## Phases
A sign's place or shape may be any number of phases, joined by `~`. It's still one sign. The third
sample is `(3) DAR@~ana=a DAR@ana~centro~b`:

```
(3) right hand dominant
ms           0        300    600    800 900 1000 1200
gloss        |DAR -----------|DAR ---------------|
length       |(600) ---------|(600) -------------|
right sign   |DAR -----------|DAR ---------------|
right shape  |(O)     |(5)   |(O) ------|(5) ----|
right place  |(pecho) |ana=a |ana=a |centro |b   |
right move
left sign
left shape
left place
left move
face         |(neutra) --------------------------|
gaze         |(interlocutor) --------------------|
```

**The phases' equal shares are a convention, and not a measurement.** They give the order of the
changes, and say nothing about when a signer really made them. Counting from 0, phase k of n starts
k × L / n ms into a sign of length L, rounded down. Each hand's shape and place are divided
separately, and signs joined by `&` divide their shared length. A sign that gives either hand more
phases of a detail than it has milliseconds is reported as `too short`, and its example is skipped.

- Each phase of a place may be a place, a name or `name=place`. They're read from left to right, so
  `IR@casa=a~b~casa` works.
- What you write replaces all of the dictionary's phases for that detail. `DAR@a` stays at `a`, and
  still opens from O to 5.
- An empty phase takes the dictionary's phase of the same number, and is marked as the dictionary's.
  That needs exactly as many phases as the dictionary has, and at least one written. Otherwise the
  message is `can't inherit`, and the example is skipped.
- A mirroring hand mirrors each phase, and a base hand with no `base-place=` follows each one. A hold
  keeps the last shape and the last place.
- Each phase is one interval of its tier, and one line of the CSV, even beside an equal one. No other
  tier is cut. The chart has a column for each, and may wrap there.

A movement, an expression and the gaze can't have phases.

## Fitting an example to its clip
`/total=2400` says that an example lasts 2400 ms. It's a word by itself, and goes once at the start,
after any label and on either side of `/left` or `/right`. It's for that example alone. The fourth
sample is `(4) /left /total=2400 YO IR CASA`, whose signs would have lasted 200, 400 and 500 ms:

```
(4) left hand dominant
ms           0        436       1309             2400
gloss        |YO      |IR       |CASA            |
length       |(436)   |(873)    |(1091)          |
right sign                      |(CASA)          |
right shape                     |(~B)            |
right place                     |(~centro)       |
right move                      |(~hacia-contra) |
left sign    |YO      |IR       |CASA            |
left shape   |(1)     |(1)      |(B)             |
left place   |(pecho) |(centro) |(centro)        |
left move    |(toque) |(arco)   |(hacia-ipsi)    |
face         |(neutra) --------------------------|
gaze         |(interlocutor) --------------------|
```

**Fitted times are an estimate, and not a measurement.** Only the total comes from the video. The
signs and pauses are stretched or shrunk in proportion: if the example would have lasted T and its
total is N, one that would have started at t starts at t × N / T, rounded down, and the last ends at N.

Signs joined by `&` still share a length, and a sign that isn't made still takes its share. Holds,
expressions and the gaze cover the same signs, and phases divide their sign's new length. The `length`
tier shows the new lengths, with the marks that they had before.

An example is reported at its `/total=` with `can't fit`, and skipped, in just these cases:
- A sign or pause would get no time.
- A sign would get fewer milliseconds than it has phases.
- A length that you wrote would change, as in `/total=1000 YO/300 IR`. What's marked as written is
  always just what you wrote, so leave out that length or the total. A pause can go without one if the
  dictionary has a `default ms=`.

## The CSV
The CSV has a line for each detail. Its columns are `example`, `dominant`, `tier`, `start_ms`, `end_ms`,
`value`, `origin` and `named`, which is your name for a place.

In the `face` tier, each pair of `[ ]` is one line, from the start of its first sign or pause to the
end of its last. So `[pregunta YO TRISTE YO]` has one line for `pregunta`, 0 to 800, and one for
TRISTE's own `triste`, 200 to 600. A sign's own expression has a line each time, unless the face
already has it, and the default has one for each stretch with no other.

The face's lines may overlap, though never two of one expression. They're in order of their start.
Of those that start together, the written ones come first, outermost first, and then the signs' own,
in the order of the signs.

Values are exactly as you typed them, with no guard against formulas. A spreadsheet may take a label
or a name that begins with `=`, `+`, `-` or `@` for a formula, so import those columns as text.

## What gets reported
A message gives the file, the line and the column. Here, CASA needs a hand that's held:

    echo 'ÁRBOL/nd {nd CASA PÁJARO}' | ./tiers sample/dictionary.txt

This prints `<stdin>:1:14: CASA needs the left hand, which is still holding ÁRBOL` on standard
error. The chart is still drawn, with the hand unchanged and CASA in a row called `not made`. An
example that can't be read, such as one with an unknown gloss, is reported and skipped.

### Backslashes and comments
An example is reported, with `nothing follows`, and skipped if a `\` leads nowhere, because a blank
line or the file's end comes before any more words. That goes for a `\` alone on its line too. Lines
with only a comment may come between the lines of an example, and what follows a blank line is always a
new one.

A `\` in a comment continues nothing, so write `YO \ # note` and not `YO # note \`. If a comment ends
in `\`, apart from spaces, and the very next line starts a new example, that `\` is reported with
`comment ends`. The new example is skipped, and so is any that ends on the comment's line. They get no
other kind of message, and their labels count as used. You can still comment out every line of a long
example, or just a middle one, and a dictionary's comment may end in anything.

**Commenting out just an example's last line can join it to the next, with no message.** The lines
`YO \`, `# IR` and `CASA` give YO CASA, since that comment may be a note.

### Invisible characters
Pasted text may have characters that can't be seen. Outside a comment, in either kind of file, these
are mistakes:

| Character | |
|-|-|
| U+00AD | The soft hyphen. |
| U+200B to U+200F | The zero-width space, non-joiner and joiner, and the two marks of direction. |
| U+2060 to U+2064 | The word joiner, and the invisible operators of mathematics. |
| U+FEFF | The byte order mark, except at a file's very start. |

One is reported at its own line and column, with its code. In a dictionary, that stops the run. In an
example, the first gets the only message, unless `comment ends` or `nothing follows` applies instead.
The example is skipped, and its label counts as used unless the character is in it.

### Exit codes
The exit code is 1 if an example was reported, 2 if the options, a file or the dictionary can't be
used, 3 if the output couldn't be written, and 141 if its reader went away, as `head` does. With the
last two, the examples' messages aren't printed.

## What's proved, and what's tested
A proof covers every possible example, and a test only those that were tried. The proofs start once an
example has been read into signs, endings and matched brackets, and stop before its rows are printed.

**These are proved:**
- A hand never has two shapes at one moment.
- A held hand keeps its sign, shape and place, and doesn't move, until it's released.
- A sign that needs a held or busy hand gets a message, and isn't made. A hold on a resting hand gets a
  message too. A run with either kind never exits with 0.
- Every other sign is shown in full. Its phases appear in order, and fill its time exactly.
- Changing the dominant hand exchanges the hands' rows, and changes no time.
- Signs and pauses follow each other from 0, and each lasts for its length.
- A fitted example is in proportion, ends at exactly its total, and keeps every written length.
- An expression over a run of signs is listed once for the CSV, with that run's start and end. That list
  and the chart's row have the same expressions and marks at every moment.
- The leading hand has the shapes, places and movement that you wrote, and otherwise the dictionary's
  shapes and places. A length, expression or gaze that you wrote is kept too. No such detail is marked
  as written unless you wrote it.

Two of these rest on a check that's made on every example: that each phase has some time, and that
fitting changes no written length. What's proved is that an example that fails it is skipped.

**These are only tested:**
- Your files are read rightly, including the dictionary, labels, `/total=`, brackets, backslashes,
  comments and invisible characters.
- The proper hand is dominant and leads each sign, and a second hand mirrors it or serves as its base
  when it should.
- The dictionary's movement is inherited and mirrored, and a location's name carries on to later signs.
- A good example is printed, and a skipped one gets its message and exit code 1.
- The chart, the CSV and the messages are printed rightly. That includes where intervals are joined or
  split, and so how many signs and phases the CSV counts.
- Each step's result is passed on rightly to the next, since each step is proved by itself.
- The program doesn't crash.

Besides single cases, the tests compare the whole program with a separate model, on generated
dictionaries and examples. They also damage those files, and expect each mistake to be reported at its
line and column.

`stet prove` checks the proofs, and `stet test --scripts` runs the tests. `stet prove --list-claims`
gives the exact claims, including some smaller ones.
