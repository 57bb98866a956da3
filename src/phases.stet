// A shape or a place may change during a sign. Its phases then share the sign's length equally.

// In the order that they're made. A detail that doesn't change has one.
pub type Phases<T> = List<T> where it.size > 0

pub fn last<T>(phases: Phases<T>) -> read T { phases[phases.size - 1] }

// How many milliseconds into a sign the phase at this index starts. That of `count` is its end.
pub spec fn start_of(index: Int, count: Int, length: Int) -> Int {
  opaque

  if count > 0 { index * length / count } else { 0 }
}

// Works that out, for a length so great that the product wouldn't fit in an Int too.
pub fn offset(index: Int, count: Int, length: Int) -> Int {
  require 0 <= index <= count, count > 0, length > 0
  claim result == start_of(index, count, length)

  length.mul_div(index, count, :floor) else never
}

// The phase that a sign of this length is in, so many milliseconds after its start.
pub spec fn at<T: Equal + Copy>(phases: [T], length: Int, elapsed: Int) -> T? {
  opaque

  // A sign ends in its last phase, and one phase alone lasts throughout.
  claim if 0 <= elapsed < length and (elapsed == length - 1 or phases.size == 1) {
    result == phases.last()
  }

  if length > 0 { phases.get(((elapsed + 1) * phases.size - 1) / length) } else { none }
}
