// Decides what each hand does in a beat.
import ./score
import ./score { Beat, Detail, Hands, Posture, Role, Sign }

// The beat's sign at this index isn't made, because that hand isn't free for it.
pub data Conflict { sign: Int, hand: Role }

pub data Outcome { postures: Hands<Posture?>, conflicts: List<Conflict> }

// Every sign is reported, or else made in full by hands that aren't held. No report is a false
// alarm.
pub spec fn accounts_for_signs(beat: Beat, outcome: Outcome) -> Bool {
  (every i, sign in beat.signs {
    outcome.conflicts.any(conflict => conflict.sign == i) or is_made(beat, sign, outcome.postures)
  }) and (every conflict in outcome.conflicts { is_real(beat, conflict) })
}

spec fn is_made(beat: Beat, sign: Sign, postures: Hands<Posture?>) -> Bool {
  every hand: Role {
    if sign.needs(hand) {
      not beat.is_held(hand) and postures.of(hand) == sign.postures.of(hand)
    }
  }
}

spec fn is_real(beat: Beat, conflict: Conflict) -> Bool {
  0 <= conflict.sign < beat.signs.size
    and beat.signs[conflict.sign].needs(conflict.hand)
    and is_taken(beat, conflict.hand, conflict.sign)
}

// The hand is held, or a sign before this index needs it.
spec fn is_taken(beat: Beat, hand: Role, index: Int) -> Bool {
  beat.is_held(hand) or any i, sign in beat.signs { i < index and sign.needs(hand) }
}

// A hand at rest stays at rest. Any other keeps its shape and its place, and doesn't move.
pub spec fn is_unchanged(before: Posture?, now: Posture?) -> Bool {
  before?.shape.value == now?.shape.value
    and before?.place.value == now?.place.value
    and now?.move is none
}

// `before` is what the hands did in the last beat. Signs get the hands that aren't held, in the
// order that they're written, and each is made in full or not at all.
pub fn perform(beat: Beat, before: Hands<Posture?>) -> Outcome {
  claim every hand: Role {
    if beat.is_held(hand) { is_unchanged(before.of(hand), result.postures.of(hand)) }
  }

  claim accounts_for_signs(beat, result)

  var postures = score.neither_hand<Posture>(), conflicts = List<Conflict>()
  if beat.is_held(:dominant) { postures.dominant = before.dominant.map(held) }
  if beat.is_held(:non_dominant) { postures.non_dominant = before.non_dominant.map(held) }

  for index, sign in beat.signs {
    invariant every hand: Role {
      if postures.of(hand) is not none { is_taken(beat, hand, index) }
    }

    if unavailable_hand(beat, sign, postures) is some(hand) {
      conflicts.push(Conflict { sign: index, hand })
      continue
    }

    if sign.needs(:dominant) { postures.dominant = sign.postures.dominant }
    if sign.needs(:non_dominant) { postures.non_dominant = sign.postures.non_dominant }
  }

  Outcome { postures, conflicts }
}

fn unavailable_hand(beat: Beat, sign: Sign, postures: Hands<Posture?>) -> Role? {
  Role.all.first_where(
    hand => sign.needs(hand) and (beat.is_held(hand) or postures.of(hand) is not none)
  )
}

fn held(posture: Posture) -> Posture {
  Posture {
    gloss: Detail { ..posture.gloss, origin: :held },
    shape: Detail { ..posture.shape, origin: :held },
    place: Detail { ..posture.place, origin: :held },
    move: none,
    position: posture.position,
  }
}
