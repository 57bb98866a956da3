// Compares the whole program with a plain model, on generated dictionaries and examples. The model
// follows README.md and NOTES.md, thinks in left and right hands, and uses none of the program's
// code.
import server/scenarios { run_command }
import ./main

type Shape = flat | fist | hook
type Place = chest | ipsi | contra
type Move = tap | toward | away
type Face = question | sad | neutral
type Length = Int where 1 <= it <= 2000

data Entry { shape: Shape, place: Place, move: Move?, ms: Length?, other: Other, face: Face? }
type Other = unused | mirror | base(Base)
data Base { shape: Shape, place: Place?, move: Move? }

// It has an entry for each Gloss. The rest are its defaults.
pub type Dictionary { entries: [Entry; 3], ms: Length?, face: Face?, gaze: Place? }

table Gloss | text: Str {
  me        | "ME"
  house     | "HOUSE"
  bank      | "#BANK"
}

table Count | suffix: Str {
  usual     | ""
  one       | "/1h"
  two       | "/2h"
}

pub type Hand = left | right

// If the example has already given the name, it stands for the place that it was given then.
data Location { place: Place, name: Name? }
type Name = home | school

data Sign {
  gloss: Gloss,
  count: Count,
  is_weak: Bool,
  location: Location?,
  shape: Shape?,
  move: Move?,
  has_length: Bool,
}

type Signs = List<Sign> where it.size <= 4

// A step with no signs is a pause. The marks come before it. `ms` is what's written for a length.
data Step { signs: Signs, ms: Length?, marks: List<Mark> }
type Mark = swap | hold(Hand) | face(Face) | gaze(Location?) | repeat_spans | new_line(Gap)

// What may come between two lines of an example, or between two examples.
table Gap  | text: Str {
  plain    | "\n"
  windows  | "\r\n"
  comments | " # ¿\n# ?\n"
}

pub type Example { has_label: Bool, dominant: Hand?, first: Step, rest: List<Step>, gap: Gap }

// This is written where a length is needed, and none was drawn.
const spare_ms = 400

// What each row shows during one step, with the chart's marks. In the `joined` rows, the last
// step's interval goes on.
data Column { start: Int, end: Int, rows: Map<Text, Text>, joined: Set<Text> }

// A line of the CSV's face tier. It has no end while its bracket is open.
data Expression { caption: Text, start: Int, end: Int? }

pub type Model {
  dictionary: Dictionary,
  label: Text,
  pub readonly first_line: Int,
  dominant: Hand,
  lead: Hand,
  held: List<Hand> = [],
  faces: List<Text> = [],
  gaze: Text? = none,
  had_own_face: Bool = false,  // whether the last step showed a sign's own expression
  names: Map<Name, Place> = Map(),
  pub readonly text: Text = "",
  columns: List<Column> = [],
  expressions: List<Expression> = [],
  pub readonly messages: Text = "",
}

pub fn Model.new(example: Example, dictionary: Dictionary, usual: Hand, first_line: Int) -> Model {
  dominant = example.dominant else usual
  label = if example.has_label { "año {first_line}" } else { "line {first_line}" }
  var model = Model { dictionary, label, first_line, dominant, lead: dominant }
  if example.has_label { model.text.add("({label})") }
  model.text.add(option("/", example.dominant))
  model.step(example.first)
  for step in example.rest { model.step(step) }
  model.text.add("}".repeat(model.held.size))
  model.close_faces(model.faces.size)
  if model.gaze is not none { model.text.add(">") }
  model.text.add(example.gap.text)
  model
}

// The line of the file that comes after this example.
pub fn Model.next_line(self) -> Int { @first_line + @text.count("\n") }

// The line and column of whatever comes after this text.
pub fn position_after(text: Str, first_line: Int) -> Text {
  last_line = text.cut_last('\n').1 else text
  "{first_line + text.count("\n")}:{last_line.char_count() + 1}"
}

// Expects a message about the word that starts at this byte of the text.
fn Model.report(edit self, at: Int, message: Str) {
  @messages.add("<stdin>:{position_after(@text[..at], @first_line)}: {message}\n")
}

fn option<T: Shown>(key: Str, value: T?) -> Text { value.map(given => "{key}{given}") else "" }

pub fn Dictionary.text(self) -> Text {
  var text = "shapes flat fist hook\nplaces chest ipsi/contra\n"
  for gloss in Gloss.all {
    entry = @entry(gloss)
    text.add("sign {gloss.text} shape={entry.shape} place={entry.place}")
    text.add(option(" move=", entry.move) + option(" face=", entry.face))
    text.add(option(" ms=", if @ms is none { @length(gloss) } else { entry.ms }))
    match entry.other {
      :unused => {}
      :mirror => text.add(" mirror")
      :base(base) => {
        text.add(" base-shape={base.shape}")
        text.add(option(" base-place=", base.place) + option(" base-move=", base.move))
      }
    }

    text.add("\n")
  }

  defaults = option(" ms=", @ms) + option(" face=", @face) + option(" gaze=", @gaze)
  if defaults != "" { text.add("default{defaults}\n") }
  text + "moves tap toward/away\nfaces question sad neutral\n"
}

fn Dictionary.entry(self, gloss: Gloss) -> Entry { @entries[Int(gloss)] }

fn Dictionary.length(self, gloss: Gloss) -> Length { @entry(gloss).ms else @ms else spare_ms }

fn opposite(hand: Hand) -> Hand {
  if hand == :left { :right } else { :left }
}

table reflected(name: Str) -> Str {
  "ipsi"   => "contra"
  "contra" => "ipsi"
  "toward" => "away"
  "away"   => "toward"
  else     => name
}

fn bare(caption: Str) -> Str {
  caption.trim_prefix("(").trim_suffix(")").trim_prefix("~").trim_prefix("=")
}

fn inherited(name: Str, is_reflected: Bool) -> Text {
  "({if is_reflected { reflected(name) } else { name }})"
}

// A mirror image doesn't keep a location's name.
fn mirrored(caption: Str) -> Text {
  "(~{reflected(bare(caption).cut('=').1 else bare(caption))})"
}

fn toggle<T: Equal + Copy>(edit items: List<T>, item: T) {
  from item

  if items.find(item) is some(at) { _ = items.remove(at) } else { items.push(item) }
}

// How many of the open spans can stay open, given that the latest has to be closed first.
fn kept_spans<T: Equal>(open: [T], wanted: [T]) -> Int {
  var kept = 0
  while kept < min(open.size, wanted.size) and open[kept] == wanted[kept] { kept += 1 }
  kept
}

// Writes the brackets that turn each mark on or off. Returns whether the face's spans, and the
// gaze's, were left alone.
fn Model.mark(edit self, marks: [Mark]) -> (Bool, Bool) {
  var held = copy @held, faces = copy @faces
  if marks.has(:swap) {
    @lead = opposite(@lead)
    @text.add(" /swap")
  }

  for mark in marks {
    if mark is :new_line(gap) and not @text.is_empty() { @text.add(" \\{gap.text}") }
    if mark is :hold(hand) { toggle(edit held, hand) }
    if mark is :face(face) { toggle(edit faces, "{face}") }
  }

  kept_holds = if marks.has(:repeat_spans) { 0 } else { kept_spans(@held, held) }
  @text.add("}".repeat(@held.size - kept_holds))
  for hand in held[kept_holds..] {
    @text.add(if hand == @lead { ` {d` } else { ` {nd` })
    if @columns.last()?.rows.get("{hand} sign") is none {
      bracket = @text.find_last('{') else panic("it was just written")
      @report(bracket, "the {hand} hand is at rest here, so it has no shape to hold")
    }
  }

  kept_faces = if marks.has(:repeat_spans) { 0 } else { kept_spans(@faces, faces) }
  @close_faces(@faces.size - kept_faces)
  for face in faces[kept_faces..] { @open_face(face) }
  is_same_face = kept_faces == @faces.size and kept_faces == faces.size

  new_gaze =
    marks.first_where(mark => mark is :gaze(target) and (target is not none or @gaze is not none))
  if new_gaze is some(:gaze(target)) {
    if @gaze is not none { @text.add(">") }
    @gaze = target.map(location => @locate(" <", location))
  }

  @held = held
  @faces = faces
  (is_same_face, new_gaze is none)
}

fn Model.now(self) -> Int { @columns.last()?.end else 0 }

// Each [ that's written begins a line of the CSV, and only its own ] ends that line.
fn Model.open_face(edit self, face: Str) {
  @text.add(" [{face}")
  @expressions.push(Expression { caption: face, start: @now(), end: none })
}

fn Model.close_faces(edit self, count: Int) {
  now = @now()
  for _ in 0..count {
    @text.add("]")
    edit innermost = @expressions.last_where(line => line.end is none) else panic("one is open")
    innermost.end = now
  }
}

// Writes the location, and returns how it's shown.
fn Model.locate(edit self, prefix: Str, location: Location) -> Text {
  @text.add(prefix)
  name = location.name else {
    @text.add("{location.place}")
    return "{location.place}"
  }

  place = @names.get(name) else location.place
  @names[name] = place
  @text.add("{name}")
  if place == location.place { @text.add("={place}") }
  "{name}={place}"
}

// Writes the sign, and returns the rows that it asks for.
fn Model.sign(edit self, sign: Sign, ms: Length?) -> Map<Text, Text> {
  (gloss, entry) = (sign.gloss.text, @dictionary.entry(sign.gloss))
  @text.add(gloss)
  location = sign.location.map(given => @locate("@", given))
  @text.add(option("/shape=", sign.shape))
  if sign.has_length { @text.add(option("/", ms)) }
  if sign.is_weak { @text.add("/nd") }
  @text.add(option("/move=", sign.move) + sign.count.suffix)

  hand = if sign.is_weak { opposite(@lead) } else { @lead }
  is_reflected = hand != @dominant
  shape = sign.shape.map(given => "{given}") else "({entry.shape})"
  place = location else inherited(entry.place.name, is_reflected)
  move = sign.move.map(given => "{given}")
    else entry.move.map(usual => inherited(usual.name, is_reflected))

  var rows = Map<Text, Text>()
  rows["{hand} sign"] = gloss
  rows["{hand} shape"] = shape
  rows["{hand} place"] = place
  if move is some(made) { rows["{hand} move"] = made }

  other = opposite(hand)
  if sign.count == :two or (sign.count == :usual and entry.other is :mirror) {
    rows["{other} sign"] = if sign.count == :two { "{gloss}" } else { "({gloss})" }
    rows["{other} shape"] = mirrored(shape)
    rows["{other} place"] = mirrored(place)
    if move is some(made) { rows["{other} move"] = mirrored(made) }
  } else if sign.count == :usual and entry.other is :base(base) {
    rows["{other} sign"] = "({gloss})"
    rows["{other} shape"] = "({base.shape})"
    rows["{other} place"] = base.place.map(own => inherited(own.name, is_reflected)) else place
    if base.move is some(own) { rows["{other} move"] = inherited(own.name, is_reflected) }
  }

  rows
}

fn Model.step(edit self, step: Step) {
  held_before = copy @held
  (is_same_face, is_same_gaze) = @mark(step.marks)
  written_ms = @written_length(step)
  length = written_ms
    else step.signs.map(sign => @dictionary.length(sign.gloss)).max()
    else @dictionary.ms
    else panic("a pause has a length")

  var rows = @held_rows()
  @make_signs(step.signs, written_ms, edit rows)
  rows["length"] = if written_ms is none { "({length})" } else { "{length}" }
  if (@gaze else @dictionary.gaze.map(usual => "({usual})")) is some(gaze) { rows["gaze"] = gaze }

  var faces = copy @faces
  for face in step.signs.filter_map(sign => @dictionary.entry(sign.gloss).face) {
    if not faces.has("{face}") { faces.push_unique("({face})") }
  }

  has_own_face = faces != @faces
  if faces.is_empty() and @dictionary.face is some(usual) { faces.push("({usual})") }
  if not faces.is_empty() { rows["face"] = faces.join(" & ") }

  joined = rows.keys().filter(
    row => not @columns.is_empty() and match row {
      "face" => is_same_face and not has_own_face and not @had_own_face
      "gaze" => is_same_gaze
      else => @held.any(hand => held_before.has(hand) and row.starts_with("{hand} "))
    }
  )

  @had_own_face = has_own_face
  (start, end) = (@now(), @now() + length)
  @columns.push(Column { start, end, rows, joined: Set.of(joined) })

  // An inherited expression has a line for each of its cells in the chart.
  for caption in faces[@faces.size..] {
    if joined.has("face") {
      @expressions[@expressions.size - 1].end = end
    } else {
      @expressions.push(Expression { caption, start, end })
    }
  }
}

fn Model.written_length(self, step: Step) -> Length? {
  if not step.signs.is_empty() {
    return if step.signs.any(sign => sign.has_length) { step.ms } else { none }
  }

  if @dictionary.ms is none { step.ms else spare_ms } else { step.ms }
}

fn Model.held_rows(self) -> Map<Text, Text> {
  var rows = Map<Text, Text>()
  for hand in @held {
    for row in ["{hand} sign", "{hand} shape", "{hand} place"] {
      if @columns.last() is some(last) and last.rows.get(row) is some(before) {
        rows[row] = "(={bare(before)})"
      }
    }
  }

  rows
}

// Writes the signs, or a pause, and gives each sign its hands if they're all free.
fn Model.make_signs(edit self, signs: [Sign], ms: Length?, edit rows: Map<Text, Text>) {
  if signs.is_empty() {
    @text.add(" _" + option("/", ms))
    return
  }

  var not_made = List<Text>()
  for i, sign in signs {
    @text.add(if i == 0 { " " } else { " & " })
    at = @text.size
    wanted = @sign(sign, ms)
    taken = [@dominant, opposite(@dominant)].filter(
      hand => wanted.has("{hand} sign") and (@held.has(hand) or rows.has("{hand} sign"))
    )
    if taken.first() is some(hand) {
      obstacle = match rows.get("{hand} sign") {
        some(other) if @held.has(hand) => "still holding {bare(other)}"
        some(other) => "making {bare(other)}"
        none => "held at rest"
      }

      @report(at, "{sign.gloss.text} needs the {hand} hand, which is {obstacle}")
      not_made.push(sign.gloss.text)
    } else {
      for row, caption in wanted { rows[row] = caption }
    }
  }

  rows["gloss"] = signs.map(sign => sign.gloss.text).join(" & ")
  if not not_made.is_empty() { rows["not made"] = not_made.join(" & ") }
}

const row_names: List<Text> = [
  "gloss", "length", "right sign", "right shape", "right place", "right move", "left sign",
  "left shape", "left place", "left move", "face", "gaze", "not made",
]

// The example's lines in the CSV.
pub fn Model.csv(self) -> Text {
  row_names.map(row => if row == "face" { @face_csv() } else { @row_csv(row) }).join("")
}

fn Model.face_csv(self) -> Text {
  var lines = ""
  for expression in @expressions {
    end = expression.end else panic("every bracket was closed")
    lines.add(@csv_line("face", expression.start, end, expression.caption))
  }

  lines
}

fn Model.row_csv(self, row: Str) -> Text {
  var lines = ""
  for first, column in @columns {
    captions = column.rows.get(row) else continue
    if column.joined.has(row) { continue }
    var last = first
    while @columns.get(last + 1) is some(next) and next.joined.has(row) { last += 1 }
    for caption in captions.split_text(" & ") {
      lines.add(@csv_line(row, column.start, @columns[last].end, caption))
    }
  }

  lines
}

fn Model.csv_line(self, row: Str, start: Int, end: Int, caption: Str) -> Text {
  "{@label},{@dominant},{row},{start},{end},{csv_fields(caption)}\n"
}

fn csv_fields(caption: Str) -> Text {
  origin = match caption.bytes {
    ['(', '~', ..] => "mirrored"
    ['(', '=', ..] => "held"
    ['(', ..] => "dictionary"
    else => "written"
  }

  (name, some(place)) = bare(caption).cut('=') else return "{bare(caption)},{origin},"
  "{place},{origin},{name}"
}

// Reads a chart as a person would, by looking down from each time on the ruler.
fn chart_columns(output: Str) -> List<Column> {
  var columns = List<Column>()
  for block in output.split_text("\nms ").list()[1..] {
    lines = "ms {block}".lines().map(line => "{line}")
    ruler = lines[0]
    times = ruler.words().list()[1..].map(number)
    for i in 1..times.size {
      edge = (ruler.find_bytes(" {times[i - 1]} ") else panic("it's on the ruler")) + 1
      var rows = Map<Text, Text>(), joined = Set<Text>()
      for line in lines[1..] {
        if line.size <= edge + 1 { continue }
        opening = line.bytes[..edge + 1].find_last_where(b => b == '|' or b == '>') else continue
        caption = line[opening + 1..].cut('|').0.cut('>').0.trim_chars(ascii_set(" -"))
        if caption == "" { continue }
        row = line.cut_text("  ").0
        rows[row] = caption
        if line[edge] != '|' { joined.add(row) }
      }

      columns.push(Column { start: times[i - 1], end: times[i], rows, joined })
    }
  }

  columns
}

// At the start of each column, the CSV has just the chart's expressions, with the same marks.
fn expect_same_faces(chart: Str, csv: Str, label: Str) {
  lines = csv.lines()
    .map(line => line.split(',').list())
    .filter(fields => fields[0] == label and fields[2] == "face")
  for column in chart_columns(chart) {
    listed = lines
      .filter(fields => number(fields[3]) <= column.start < number(fields[4]))
      .map(fields => fields[5..].join(","))
    drawn = column.rows.get("face").map(captions => captions.split_text(" & ").map(csv_fields))
    expect listed == (drawn else [])
  }
}

fn number(text: Str) -> Int { text.to_int() else panic("a number") }

// Every way to end a line in Unicode, and the doubled CR that some programs write on Windows.
table Newline         | text: Str {
  unix                | "\n"
  windows             | "\r\n"
  doubled             | "\r\r\n"
  old_mac             | "\r"
  vertical_tab        | "\u{b}"
  form_feed           | "\u{c}"
  next_line           | "\u{85}"
  line_separator      | "\u{2028}"
  paragraph_separator | "\u{2029}"
}

// Each CR LF is left alone, so a file may have two kinds of ending.
fn with_newline(text: Str, newline: Newline) -> Text {
  text.split_text("\r\n").map(part => part.replace("\n", newline.text)).join("\r\n")
}

type Examples = List<Example> where 1 <= it.size <= 3

test "the chart, the CSV and the messages match the model" (
  dictionary: Dictionary,
  examples: Examples,
  usual: Hand,
  width: u8,
  newline: Newline,
) with scenarios {
  var models = List<Model>()
  for example in examples {
    models.push(Model(example, dictionary, usual, models.last()?.next_line() else 1))
  }

  entries = with_newline(dictionary.text(), newline)
  input = with_newline(models.map(model => model.text).join(""), newline)
  messages = models.map(model => model.messages).join("")
  exit_code = if messages.is_empty() { 0 } else { 1 }

  scenarios.run(main.main, autostart: false, files: [("dict", entries)], () => {
    csv = run_command("dict --dominant {usual} --format csv", input: input)
    expect csv.stdout.cut('\n').1 == models.map(model => model.csv()).join("")
    expect csv.stderr == messages and csv.exit_code == exit_code

    chart = run_command("dict --dominant {usual} --width {Int(width) + 1}", input: input)
    expect chart.stderr == messages and chart.exit_code == exit_code
    sheets = chart.stdout.split_text("\n(").list()[1..]
    expect sheets.size == models.size
    for i, model in models {
      expect sheets[i].starts_with("{model.label}) {model.dominant} hand dominant\n")
      expect chart_columns(sheets[i]) == model.columns
      expect_same_faces(sheets[i], csv.stdout, model.label)
    }
  })
}
