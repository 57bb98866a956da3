# Notes

## Open questions
SPEC.md gives no notation, so this program has its own. These readings need the group's word.

- **What is printed when a sign needs a held hand?** The sign is reported and keeps its time, but
  neither hand makes it. Half of a two-handed sign would be data that nobody wrote.
- **Does the dominant hand change for a whole example, or partway through?** Both are possible.
- **Are places and movements renamed for a left-handed signer?** No. Only the hands' tiers are
  exchanged, so a dictionary should name sides from the dominant one (ipsi, contra).
- **Can facial expressions overlap?** Yes, and the face tier lists them all. The gaze has one target.

## Rules that must always hold
1. One hand never has two different shapes at the same moment.
2. A held hand keeps its shape and place until it's released.
3. A sign that needs a held or busy hand is reported. Every other sign is made in full.
4. Changing the dominant hand swaps the hands' roles, and alters no time.
5. The tiers line up: each sign starts when the one before it ends, and lasts as long as was asked.
6. A detail is marked as written only if I wrote it in the example, and what I write wins over the
   dictionary.
7. A mistake is reported with its line and column. Nothing is guessed in its place.
