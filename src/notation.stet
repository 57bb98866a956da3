// Gives each word of an example its meaning, and fills in from the dictionary what was left out.
import ./dictionary
import ./dictionary { Dictionary, Length }
import ./locations { Locations }
import ./phrasing { Step }
import ./score { Beat, Cue, Origin, from_dictionary, written }
import ./signs
import ./signs { Request }
import ./source { Mistakes, Problem, Word }

// Reports the first mistake in each step. One in a span's name is reported once, however many steps
// the span covers.
pub fn resolve(steps: [Step], lexicon: Dictionary) -> List<Beat> fails Mistakes {
  var beats = List<Beat>(), problems = Set<Problem>(), locations = Locations.new()
  for step in steps {
    beats.push(beat(step, lexicon, edit locations)) catch problem { problems.add(problem) }
  }

  if not problems.is_empty() { fail Mistakes { problems: problems.keys() } }
  beats
}

fn beat(step: Step, lexicon: Dictionary, edit locations: Locations) -> Beat {
  // The gaze is written before the signs, and may give a name that they use.
  gaze = step.gaze.map(word => Cue {
    detail: locations.resolve(word, lexicon),
    position: word.position,
  }) else lexicon.defaults.gaze.map(default_cue)

  pause = step.signs.first_where(is_pause)
  if pause is some(word) and step.signs.size > 1 {
    fail word.problem("a pause can't be joined to anything")
  }

  requests = step.signs
    .filter(word => not is_pause(word))
    .map(word => signs.parse(word, step.lead, lexicon, edit locations))
  (length, length_origin) = if pause is some(word) {
    pause_length(word, lexicon)
  } else {
    shared_length(requests)
  }

  Beat {
    length,
    length_origin,
    signs: requests.map(request => request.sign(lexicon)),
    holds: step.holds,
    faces: faces(step, requests, lexicon),
    gaze,
  }
}

// Signs that are made at once start and end together. A written length is for all of them, and
// otherwise they take as long as the slowest.
fn shared_length(requests: [Request]) -> (Length, Origin) {
  var given: Length? = none
  for request in requests {
    length = request.length else continue
    if given is some(other) and other != length {
      fail request.gloss.problem("signs that are joined by & can't have different lengths")
    }

    given = length
  }

  if given is some(length) { return (length, :written) }
  slowest = requests.max_by(request => request.entry.length) else panic("a step has a sign")
  (slowest.entry.length, :dictionary)
}

fn is_pause(word: Word) -> Bool { word.text.cut('/').0 == dictionary.pause }

// Reads _ or _/300.
fn pause_length(word: Word, lexicon: Dictionary) -> (Length, Origin) {
  if word.cut('/').1 is some(given) { return (dictionary.parse_length(given), :written) }

  length = lexicon.defaults.length
    else fail word.problem("this pause needs a length, as in _/300, since there's no default")
  (length, :dictionary)
}

// The expressions that are written around the step, and then those that belong to its signs. The
// default is only for a step that has neither.
fn faces(step: Step, requests: [Request], lexicon: Dictionary) -> List<Cue> {
  var cues = step.faces.map(word => Cue {
    detail: written(lexicon.listed(:face, word)),
    position: word.position,
  })

  for request in requests {
    face = request.entry.face else continue
    if cues.any(cue => cue.detail.value == face) { continue }
    cues.push(Cue { detail: from_dictionary(face), position: request.gloss.position })
  }

  if cues.is_empty() and lexicon.defaults.face is some(face) { cues.push(default_cue(face)) }
  cues
}

fn default_cue(value: Str) -> Cue { Cue { detail: from_dictionary(value), position: none } }
