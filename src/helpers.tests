// What the tests of several modules share.
import server/scenarios { CommandResult, run_command }
import ./dictionary
import ./main
import ./source { Problem }

// Most tests use this dictionary.
pub const english = """
  shapes 1 5 B G
  places chest front a b ipsi/contra
  moves tap flap toward/away
  faces neutral question negation sad
  default ms=400 face=neutral gaze=front
  sign SAD shape=5 place=chest face=sad
  sign ME shape=1 place=chest move=tap ms=200
  sign TREE shape=5 place=front
  sign BIRD shape=G place=front move=flap ms=300
  sign THINK shape=1 place=ipsi move=toward
  sign HOUSE shape=B place=front move=toward ms=500 mirror
  sign READ shape=1 place=front move=tap base-shape=B
  sign LEARN shape=5 place=chest base-shape=B base-place=contra base-move=away
  sign GIVE shape=G~5 place=chest~ipsi
  sign CARRY shape=1 place=a~b base-shape=B~G~B
  sign SLIDE shape=1 place=front base-shape=B base-place=ipsi~contra
  """

// This one is for the cases that the owner wrote.
pub const spanish = """
  shapes 1 5 B O V
  places pecho centro a b interlocutor ipsi/contra
  moves arco fuera/dentro
  faces neutra pregunta negación triste alegre
  default ms=400
  sign YO shape=1 place=pecho ms=200
  sign IR shape=1 place=centro move=arco
  sign SABER shape=B place=ipsi move=fuera
  sign TRISTE shape=5 place=pecho face=triste
  sign FELIZ shape=B place=pecho face=alegre ms=300
  sign CASA shape=B place=centro ms=500 mirror
  sign LEER shape=V place=centro base-shape=B base-place=contra base-move=dentro
  sign DAR shape=O~5 place=pecho~ipsi
  sign ABRIR shape=O~B place=centro~ipsi mirror
  sign LLEVAR shape=1 place=centro base-shape=B~O
  sign VIBRAR shape=1~5~1 place=centro ms=2
  """

pub const spanish_with_default_face = spanish.replace("default ", "default face=neutra ")

pub fn lexicon() -> dictionary.Dictionary { dictionary.parse(english) }

pub fn listing(problems: [Problem]) -> Text {
  problems
    .map(problem => "{problem.position.line}:{problem.position.column} {problem.message}")
    .join("\n")
}

// Runs the scene on a simulated machine that has the real main, and these entries in the file dict.
pub fn with_tool(entries: Str, scene: fn()) {
  scenarios.run(main.main, autostart: false, files: [("dict", entries)], scene)
}

// Runs main once, with the examples on standard input.
pub fn run_with(options: Str, examples: Str, entries: Str = english) -> CommandResult {
  var output = CommandResult {}
  with_tool(entries, () => { output = run_command("dict {options}", input: examples) })
  output
}

pub fn run_chart(examples: Str, entries: Str = english) -> CommandResult {
  run_with("--format chart", examples, entries)
}

pub fn run_csv(examples: Str, entries: Str = english) -> CommandResult {
  run_with("--format csv", examples, entries)
}

// The start, end, value, origin and any name of each detail in one tier of the output.
pub fn tier_lines(output: CommandResult, name: Str) -> Text {
  output.stdout.lines()
    .filter_map(line => line.cut_text(",{name},").1)
    .map(rest => rest.trim_suffix(","))
    .join(" ")
}

pub fn nothing_follows(position: Str) -> Text {
  "<stdin>:{position}: this '\\' continues the example, but nothing follows\n"
}

pub fn comment_ends(position: Str) -> Text {
  "<stdin>:{position}: this comment ends in '\\', but the next line starts a new example\n"
}

pub fn invisible_character(place: Str, code: Str) -> Text {
  "{place}: there's an invisible character here, U+{code}\n"
}
