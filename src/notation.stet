// Gives each word of an example its meaning, and fills in from the dictionary what was left out.
import ./dictionary
import ./dictionary { Dictionary }
import ./phrasing { Step }
import ./score { Beat }
import ./signs
import ./source { Mistakes, Problem, Word }

// Reports the first mistake in each step.
pub fn resolve(steps: [Step], lexicon: Dictionary) -> List<Beat> fails Mistakes {
  var beats = List<Beat>(), problems = List<Problem>()
  for step in steps {
    beats.push(beat(step, lexicon)) catch problem { problems.push(problem) }
  }

  if not problems.is_empty() { fail Mistakes { problems } }
  beats
}

fn beat(step: Step, lexicon: Dictionary) -> Beat {
  if step.sign.text.cut('/').0 == dictionary.pause { return pause(step.sign, lexicon) }

  request = signs.parse(step.sign, step.lead, lexicon)
  sign = request.sign(lexicon)
  if request.length is some(length) { return Beat { length, length_origin: :written, sign } }
  Beat { length: request.entry.length, length_origin: :dictionary, sign }
}

// Reads _ or _/300.
fn pause(word: Word, lexicon: Dictionary) -> Beat {
  if word.cut('/').1 is some(written) {
    return Beat { length: dictionary.parse_length(written), length_origin: :written, sign: none }
  }

  length = lexicon.defaults.length
    else fail word.problem("this pause needs a length, as in _/300, since there's no default")
  Beat { length, length_origin: :dictionary, sign: none }
}
