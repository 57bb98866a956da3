// An example as a list of beats, with every detail filled in. The notation is read into these
// types, and the tiers are made from them.
import ./lengths { Length }
import ./phases { Phases }
import ./source { Position, Problem }

// Where a detail came from. All but `written` are inherited.
pub type Origin = written | dictionary | mirrored | held

// `alias` is the example's own name for a place, if that's how it was written.
pub data Detail { value: Text, origin: Origin, alias: Text? = none }

pub fn written(value: Str) -> Detail {
  // Other claims call this, so a slip here would change them along with the code.
  claim result.value == value and result.origin == :written

  Detail { value, origin: :written }
}

pub fn from_dictionary(value: Str) -> Detail { Detail { value, origin: :dictionary } }

// What one hand does during a beat.
pub data Posture { gloss: Detail, shape: Phases<Detail>, place: Phases<Detail>, move: Detail? }

// The details that may have phases.
pub type Aspect = shape | place

pub fn Posture.phases(self, aspect: Aspect) -> read Phases<Detail> {
  match aspect {
    :shape => @shape
    :place => @place
  }
}

pub type Side = right | left

// Hands are known by their roles at the start of an example. They only get their sides when the
// finished tiers are named, so the choice of dominant hand can't reach a time or a shape.
pub type Role = dominant | non_dominant

pub table Role.other(self) -> Role {
  :dominant     => :non_dominant
  :non_dominant => :dominant
}

pub table Role.side(self, dominant_side: Side) -> Side {
  :dominant     | :right => :right
  :dominant     | :left  => :left
  :non_dominant | :right => :left
  :non_dominant | :left  => :right
}

// One value for each hand.
pub data Hands<T> { dominant: T, non_dominant: T }

pub fn Hands.of(self, role: Role) -> edit T {
  match role {
    :dominant => @dominant
    :non_dominant => @non_dominant
  }
}

pub fn neither_hand<T>() -> Hands<T?> { Hands { dominant: none, non_dominant: none } }

// A hand that the sign doesn't need has no posture.
pub data Sign { gloss: Text, position: Position, postures: Hands<Posture?> }

pub fn Sign.needs(self, hand: Role) -> Bool { @postures.of(hand) is not none }

// There's a millisecond for each phase that the sign gives either hand.
pub spec fn Sign.has_time_for_phases(self, length: Int) -> Bool {
  every hand: Role {
    if @postures.of(hand) is some(posture) {
      posture.shape.size <= length and posture.place.size <= length
    }
  }
}

// An expression, or a target of the gaze. `position` is that of the span or the sign that called
// for it, so two spans in a row stay two intervals. A default has none.
pub data Cue { detail: Detail, position: Position? }

// A stretch of time in which only phases change. Its signs are made at once, and a pause has none.
pub data Beat {
  length: Length,
  length_origin: Origin,
  signs: List<Sign>,
  holds: Hands<Position?>,  // where the hold on each hand was written, if there's one
  faces: List<Cue>,
  gaze: Cue?,
}

pub fn Beat.is_held(self, hand: Role) -> Bool { @holds.of(hand) is not none }

pub spec fn Beat.is_long_enough(self) -> Bool {
  @signs.all(sign => sign.has_time_for_phases(@length))
}

// What came of reading one step. Its length isn't final yet, and may be too short for its phases.
pub type Reading = understood(Beat) | wrong_face(WrongFace) | mistaken(Problem)

// A step's signs and length could be read, but not one of the expressions around it.
pub data WrongFace { problem: Problem, signs: List<Sign>, length: Length }
