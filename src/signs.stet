// One written sign, such as BIRD@a/shape=5/600, and what it asks of the hands.
import ./dictionary
import ./dictionary { Dictionary, Entry, Length }
import ./score { Detail, Posture, Sign, from_dictionary, written }
import ./source
import ./source { Word }

// A sign's entry in the dictionary, and whatever was written after its gloss.
pub data Request {
  gloss: Word,
  entry: Entry,
  shape: Text?,
  place: Text?,
  move: Text?,
  length: Length?,
}

pub fn parse(word: Word, lexicon: Dictionary) -> Request {
  parts = word.split('/')
  (gloss, place) = parts[0].cut('@')
  entry = lexicon.entry(gloss)

  lengths = parts[1..].filter(is_number)
  if lengths.size > 1 { fail lengths[1].problem("the length is given twice") }
  options = source.options(parts[1..].filter(part => not is_number(part)), ["shape=", "move="])

  Request {
    gloss,
    entry,
    shape: lexicon.option(:shape, options.get("shape=")),
    place: lexicon.option(:place, place),
    move: lexicon.option(:move, options.get("move=")),
    length: lengths.first().map(length => dictionary.parse_length(length)),
  }
}

fn is_number(word: Word) -> Bool {
  not word.text.is_empty() and word.text.chars.all(c => c.is_digit())
}

pub fn Request.sign(self) -> Sign {
  form = @entry.form
  posture = Posture {
    gloss: written(@gloss.text),
    shape: written_or(@shape, form.shape),
    place: written_or(@place, form.place),
    move: @move.map(move => written(move)) else form.move.map(move => from_dictionary(move)),
    position: @gloss.position,
  }

  Sign { gloss: @gloss.text, position: @gloss.position, posture }
}

fn written_or(given: Text?, inherited: Str) -> Detail {
  if given is some(value) { written(value) } else { from_dictionary(inherited) }
}
