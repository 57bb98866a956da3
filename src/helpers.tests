// What the tests of several modules share.
import ./dictionary
import ./source { Problem }

pub const dictionary_text = """
  shapes 1 5 B G
  places chest front a b ipsi/contra
  moves tap flap toward/away
  faces neutral question negation sad
  default ms=400 face=neutral gaze=front
  sign SAD shape=5 place=chest face=sad
  sign ME shape=1 place=chest move=tap ms=200
  sign TREE shape=5 place=front
  sign BIRD shape=G place=front move=flap ms=300
  sign THINK shape=1 place=ipsi move=toward
  sign HOUSE shape=B place=front move=toward ms=500 mirror
  sign READ shape=1 place=front move=tap base-shape=B
  sign LEARN shape=5 place=chest base-shape=B base-place=contra base-move=away
  sign GIVE shape=G~5 place=chest~ipsi
  sign CARRY shape=1 place=a~b base-shape=B~G~B
  sign SLIDE shape=1 place=front base-shape=B base-place=ipsi~contra
  """

pub fn lexicon() -> dictionary.Dictionary { dictionary.parse(dictionary_text) }

pub fn listing(problems: [Problem]) -> Text {
  problems
    .map(problem => "{problem.position.line}:{problem.position.column} {problem.message}")
    .join("\n")
}
