// Gives each word of an example its meaning, and fills in from the dictionary what was left out.
import ./dictionary
import ./dictionary { Dictionary }
import ./phrasing { Phrase, Step }
import ./score { Beat, Detail, Example, Posture, Sign }
import ./source { Mistakes, Problem, Word }

// Reports the first mistake in each step.
pub fn resolve(phrase: Phrase, lexicon: Dictionary) -> Example fails Mistakes {
  var beats = List<Beat>(), problems = List<Problem>()
  for step in phrase.steps {
    beats.push(beat(step, lexicon)) catch problem { problems.push(problem) }
  }

  if not problems.is_empty() { fail Mistakes { problems } }
  Example { label: phrase.label, beats }
}

fn beat(step: Step, lexicon: Dictionary) -> Beat {
  word = step.sign
  entry = lexicon.entry(word)
  posture = Posture {
    gloss: written(word.text),
    shape: inherited(entry.form.shape),
    place: inherited(entry.form.place),
    move: entry.form.move.map(move => inherited(move)),
    position: word.position,
  }

  sign = Sign { gloss: word.text, position: word.position, posture }
  Beat { length: entry.length, length_origin: :dictionary, sign }
}

fn written(value: Str) -> Detail { Detail { value, origin: :written } }
fn inherited(value: Str) -> Detail { Detail { value, origin: :dictionary } }
