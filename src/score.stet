// An example with every detail filled in. The notation is read into this, and the tiers are made
// from it.
import ./dictionary { Length }
import ./source { Position }

// Where a detail came from. All but `written` are inherited.
pub type Origin = written | dictionary

pub data Detail { value: Text, origin: Origin }

pub fn written(value: Str) -> Detail { Detail { value, origin: :written } }
pub fn from_dictionary(value: Str) -> Detail { Detail { value, origin: :dictionary } }

// What one hand is doing. `position` is that of its sign, and tells a sign from its repetition.
pub data Posture { gloss: Detail, shape: Detail, place: Detail, move: Detail?, position: Position }

pub data Sign { gloss: Text, position: Position, posture: Posture }

// A stretch of time in which nothing changes. A pause has no sign.
pub data Beat { length: Length, length_origin: Origin, sign: Sign? }

pub data Example { label: Text, beats: List<Beat> }
