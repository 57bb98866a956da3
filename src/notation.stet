// Gives each word of an example its meaning, and fills in from the dictionary what was left out.
import ./dictionary
import ./dictionary { Dictionary }
import ./lengths { Length, parse_length }
import ./locations { Locations }
import ./phrasing { Step }
import ./score { Beat, Cue, Detail, Origin, Reading, WrongFace, from_dictionary, written }
import ./signs
import ./signs { Request }
import ./source { Problem, Word }

// Reads every step, each as far as its first mistake.
pub fn resolve(steps: [Step], lexicon: Dictionary) -> List<Reading> {
  // No step is left out, and no beat is put in the place of one that has a mistake.
  claim result.size == steps.size
  claim if result.all(reading => reading is :understood(_)) { beat never failed }

  var readings = List<Reading>(), locations = Locations.new()
  readings.reserve(steps.size)
  for step in steps {
    readings.push(:understood(beat(step, lexicon, edit locations))) catch failure {
      readings.push(match failure {
        Problem(problem) => :mistaken(problem)
        WrongFace(wrong) => :wrong_face(wrong)
      })

      // A sign after the mistake may name a location. Later steps that use the name aren't wrong.
      for word in step.signs {
        _ = signs.parse(word, step.lead, lexicon, edit locations) catch _ {}
      }
    }
  }

  readings
}

fn beat(step: Step, lexicon: Dictionary, edit locations: Locations) -> Beat {
  // The holds and the signs keep their positions, which is where they may be reported.
  claim if succeeds { result.holds == step.holds }
  claim if succeeds and not step.signs.any(is_pause) {
    result.signs.size == step.signs.size
      and every i, word in step.signs { result.signs[i].position == word.position }
  }

  // The gaze is marked as written just when a span covers the step. Otherwise it's the default.
  claim if succeeds {
    if step.gaze is some(word) {
      result.gaze is some(cue)
        and cue.position == word.position
        and locations.means(word, cue.detail)
    } else {
      result.gaze?.detail
        == lexicon.defaults.gaze.map(value => Detail { value, origin: :dictionary })
    }
  }

  // The expressions that are marked as written are just those of the spans around the step.
  claim if succeeds { marks_faces(step.faces, result.faces) }

  // The length and its mark are those that were chosen for the step's signs, or for its pause.
  claim if succeeds {
    (any shared_length(_) returned chosen { chosen == (result.length, result.length_origin) })
      or any pause_length(_, _) returned chosen { chosen == (result.length, result.length_origin) }
  }

  // The gaze is written before the signs, and may give a name that they use.
  gaze = step.gaze.map(word => Cue {
    detail: locations.resolve(word, lexicon),
    position: word.position,
  }) else lexicon.defaults.gaze.map(default_cue)

  pause = step.signs.first_where(is_pause)
  if pause is some(word) and step.signs.size > 1 {
    fail word.problem("a pause can't be joined to anything")
  }

  requests = if pause is none { parse_signs(step, lexicon, edit locations) } else { [] }
  (length, length_origin) = if pause is some(word) {
    pause_length(word, lexicon)
  } else {
    shared_length(requests)
  }

  wanted = requests.map(request => request.sign(lexicon))
  cues = faces(step, requests, lexicon) catch problem {
    fail WrongFace { problem, signs: wanted, length }
  }

  Beat { length, length_origin, signs: wanted, holds: step.holds, faces: cues, gaze }
}

fn parse_signs(step: Step, lexicon: Dictionary, edit locations: Locations) -> List<Request> {
  claim if succeeds {
    result.size == step.signs.size
      and every i, word in step.signs { result[i].gloss.position == word.position }
  }

  var requests = List<Request>()
  for word in step.signs {
    requests.push(signs.parse(word, step.lead, lexicon, edit locations))
  }

  requests
}

spec fn marks_faces(spans: [Word], cues: [Cue]) -> Bool {
  cues.size >= spans.size and every i, cue in cues {
    if spans.get(i) is some(word) {
      cue.detail.value == word.text
        and cue.detail.origin == :written
        and cue.position == word.position
    } else {
      cue.detail.origin == :dictionary
    }
  }
}

// Signs that are made at once start and end together. A written length is for all of them, and
// otherwise they take as long as the slowest.
fn shared_length(requests: [Request]) -> (Length, Origin) {
  claim fails
    == requests.any(a => requests.any(b => a.length is some(x) and b.length is some(y) and x != y))
  claim if succeeds {
    every request in requests {
      if request.length is some(length) { result == (length, :written) }
    }
  }

  claim if requests.all(request => request.length is none) {
    succeeds
      and result.1 == :dictionary
      and requests.all(request => request.entry.length <= result.0)
      and requests.any(request => request.entry.length == result.0)
  }

  var given: Length? = none
  for request in requests {
    length = request.length else continue
    if given is some(other) and other != length {
      fail request.gloss.problem("signs that are joined by & can't have different lengths")
    }

    given = length
  }

  if given is some(length) { return (length, :written) }
  slowest = requests.max_by(request => request.entry.length) else panic("a step has a sign")
  (slowest.entry.length, :dictionary)
}

fn is_pause(word: Word) -> Bool { word.text.cut('/').0 == dictionary.pause }

// Reads _ or _/300.
fn pause_length(word: Word, lexicon: Dictionary) -> (Length, Origin) {
  claim if succeeds {
    if word.text.cut('/').1 is some(digits) {
      digits.parse_digits(10) == result.0 and result.1 == :written
    } else {
      lexicon.defaults.length == result.0 and result.1 == :dictionary
    }
  }

  if word.cut('/').1 is some(given) { return (parse_length(given), :written) }

  length = lexicon.defaults.length
    else fail word.problem("this pause needs a length, as in _/300, since there's no default")
  (length, :dictionary)
}

// The expressions that are written around the step, and then those that belong to its signs. The
// default is only for a step that has neither.
fn faces(step: Step, requests: [Request], lexicon: Dictionary) -> List<Cue> {
  claim if succeeds { marks_faces(step.faces, result) }

  // No sign's own expression is lost.
  claim if succeeds {
    every request in requests {
      if request.entry.face is some(face) { result.any(cue => cue.detail.value == face) }
    }
  }

  // Nothing else is inherited, but for the default on a face that would be blank.
  claim if succeeds {
    if step.faces.is_empty() and requests.all(request => request.entry.face is none) {
      result.size <= 1 and result.first()?.detail.value == lexicon.defaults.face
    } else {
      result.all(
        cue => cue.detail.origin == :written
          or requests.any(request => request.entry.face == cue.detail.value)
      )
    }
  }

  var cues = step.faces.map(word => Cue {
    detail: written(lexicon.listed(:face, word)),
    position: word.position,
  })

  for request in requests {
    face = request.entry.face else continue
    if cues.any(cue => cue.detail.value == face) { continue }
    cues.push(Cue { detail: from_dictionary(face), position: request.gloss.position })
  }

  if cues.is_empty() and lexicon.defaults.face is some(face) { cues.push(default_cue(face)) }
  cues
}

fn default_cue(value: Str) -> Cue { Cue { detail: from_dictionary(value), position: none } }
