// Lengths of time, as both a dictionary and an example write them.
import ./source { Position, Word }

// In milliseconds.
pub type Length = Int where it > 0

// How long an example has to last, and where that was written.
pub data Total { length: Length, position: Position }

pub fn parse_length(word: Word) -> Length {
  number = word.text.parse_digits(10)
  if number is some(ms) and ms > 0 { return ms }
  fail word.problem(
    "'{word.text}' isn't a length: expected a whole number of ms, from 1 to {Int.max_value()}"
  )
}
