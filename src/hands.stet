// Decides what each hand does in a beat.
import ./phases
import ./phases { Phases }
import ./score
import ./score { Beat, Detail, Hands, Posture, Role, Sign }

// The beat's sign at this index isn't made, because that hand isn't free for it.
pub data Conflict { sign: Int, hand: Role }

pub data Outcome { postures: Hands<Posture?>, conflicts: List<Conflict> }

// A sign is reported, once, if it needs a hand that's taken. Any other is made in full. A hand that
// isn't taken is at rest, so it keeps nothing after a hold, and makes no part of a reported sign.
pub spec fn accounts_for_signs(beat: Beat, outcome: Outcome) -> Bool {
  conflicts = outcome.conflicts
  (every i in 0..beat.signs.size { is_reported(conflicts, i) or is_made(beat, i, outcome) })
    and (every conflict in conflicts { is_real(beat, conflicts, conflict) })
    and (every i in 1..conflicts.size { conflicts[i - 1].sign < conflicts[i].sign })
    and every hand: Role {
      is_taken(beat, conflicts, hand, beat.signs.size) or outcome.postures.of(hand) is none
    }
}

pub spec fn is_reported(conflicts: [Conflict], index: Int) -> Bool {
  conflicts.any(conflict => conflict.sign == index)
}

spec fn is_made(beat: Beat, index: Int, outcome: Outcome) -> Bool {
  beat.signs.get(index) is some(sign) and every hand: Role {
    if sign.needs(hand) {
      not is_taken(beat, outcome.conflicts, hand, index)
        and outcome.postures.of(hand) == sign.postures.of(hand)
    }
  }
}

spec fn is_real(beat: Beat, conflicts: [Conflict], conflict: Conflict) -> Bool {
  0 <= conflict.sign < beat.signs.size
    and beat.signs[conflict.sign].needs(conflict.hand)
    and is_taken(beat, conflicts, conflict.hand, conflict.sign)
}

// The hand is held, or is making a sign before this index. A reported sign takes no hand.
spec fn is_taken(beat: Beat, conflicts: [Conflict], hand: Role, index: Int) -> Bool {
  beat.is_held(hand) or any i, sign in beat.signs {
    i < index and sign.needs(hand) and not is_reported(conflicts, i)
  }
}

// A hand at rest stays at rest. Any other keeps its sign, its last shape and its last place, which
// are now marked as held, and doesn't move.
pub spec fn is_unchanged(before: Posture?, now: Posture?) -> Bool {
  was = before else return now is none
  now is some(posture)
    and is_kept(was.gloss, posture.gloss)
    and keeps_last(was.shape, posture.shape)
    and keeps_last(was.place, posture.place)
    and posture.move is none
}

spec fn keeps_last(before: Phases<Detail>, now: Phases<Detail>) -> Bool {
  now.size == 1 and is_kept(before[before.size - 1], now[0])
}

spec fn is_kept(before: Detail, now: Detail) -> Bool {
  now.value == before.value and now.alias == before.alias and now.origin == :held
}

// `before` is what the hands did in the last beat. Signs get the hands that aren't held, in the
// order that they're written, and each is made in full or not at all.
pub fn perform(beat: Beat, before: Hands<Posture?>) -> Outcome {
  claim every hand: Role {
    if beat.is_held(hand) { is_unchanged(before.of(hand), result.postures.of(hand)) }
  }

  claim accounts_for_signs(beat, result)

  var postures = score.neither_hand<Posture>(), conflicts = List<Conflict>()
  if beat.is_held(:dominant) { postures.dominant = before.dominant.map(held) }
  if beat.is_held(:non_dominant) { postures.non_dominant = before.non_dominant.map(held) }

  for index, sign in beat.signs {
    invariant every hand: Role {
      is_taken(beat, conflicts, hand, index)
        == (beat.is_held(hand) or postures.of(hand) is not none)
    }

    invariant every conflict in conflicts {
      conflict.sign < index and is_real(beat, conflicts, conflict)
    }

    invariant every i in 0..index {
      is_reported(conflicts, i) or is_made(beat, i, Outcome { postures, conflicts })
    }

    if unavailable_hand(beat, sign, postures) is some(hand) {
      conflicts.push(Conflict { sign: index, hand })
      continue
    }

    if sign.needs(:dominant) { postures.dominant = sign.postures.dominant }
    if sign.needs(:non_dominant) { postures.non_dominant = sign.postures.non_dominant }
  }

  Outcome { postures, conflicts }
}

fn unavailable_hand(beat: Beat, sign: Sign, postures: Hands<Posture?>) -> Role? {
  Role.all.first_where(
    hand => sign.needs(hand) and (beat.is_held(hand) or postures.of(hand) is not none)
  )
}

fn held(posture: Posture) -> Posture {
  Posture {
    gloss: Detail { ..posture.gloss, origin: :held },
    shape: [Detail { ..phases.last(posture.shape), origin: :held }],
    place: [Detail { ..phases.last(posture.place), origin: :held }],
    move: none,
  }
}
