// Decides what each hand does in a beat.
import ./score { Beat, Hands, Posture, Role, Sign }

// The beat's sign at this index isn't made, because that hand isn't free for it.
pub data Conflict { sign: Int, hand: Role }

pub data Outcome { postures: Hands<Posture?>, conflicts: List<Conflict> }

pub spec fn Outcome.reports(self, sign: Int) -> Bool {
  any conflict in @conflicts { conflict.sign == sign }
}

spec fn is_made(sign: Sign, postures: Hands<Posture?>) -> Bool {
  every hand: Role {
    if sign.needs(hand) { postures.of(hand) == sign.postures.of(hand) }
  }
}

// Signs get their hands in the order that they're written. A sign is made in full or not at all.
pub fn perform(beat: Beat) -> Outcome {
  // No sign loses a hand without being reported.
  claim every i, sign in beat.signs { result.reports(i) or is_made(sign, result.postures) }

  // A sign is only reported if it needs a hand that an earlier one has.
  claim every conflict in result.conflicts {
    0 <= conflict.sign < beat.signs.size
      and beat.signs[conflict.sign].needs(conflict.hand)
      and any earlier in 0..conflict.sign { beat.signs[earlier].needs(conflict.hand) }
  }

  var postures = Hands<Posture?> { dominant: none, non_dominant: none }
  var conflicts = List<Conflict>()
  for index, sign in beat.signs {
    invariant every i in 0..index {
      conflicts.any(conflict => conflict.sign == i) or is_made(beat.signs[i], postures)
    }

    invariant every hand: Role {
      if postures.of(hand) is not none {
        any i in 0..index { beat.signs[i].needs(hand) }
      }
    }

    if unavailable_hand(sign, postures) is some(hand) {
      conflicts.push(Conflict { sign: index, hand })
      continue
    }

    if sign.needs(:dominant) { postures.dominant = sign.postures.dominant }
    if sign.needs(:non_dominant) { postures.non_dominant = sign.postures.non_dominant }
  }

  Outcome { postures, conflicts }
}

fn unavailable_hand(sign: Sign, postures: Hands<Posture?>) -> Role? {
  Role.all.first_where(hand => sign.needs(hand) and postures.of(hand) is not none)
}
