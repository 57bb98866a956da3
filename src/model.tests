// Compares the whole program with a plain model, on generated dictionaries and examples. The model
// follows README.md and NOTES.md, thinks in left and right hands, and uses none of the program's
// code.
import server/scenarios { run_command }
import ./helpers { with_tool }

type Shape = flat | fist | hook
type Place = chest | ipsi | contra
type Move = tap | toward | away
type Face = question | sad | neutral
type Length = Int where 1 <= it <= 2000
type Phases<T> = List<T> where 1 <= it.size <= 4

data Entry {
  shape: Phases<Shape>,
  place: Phases<Place>,
  move: Move?,
  ms: Length?,
  other: Other,
  face: Face?,
}

type Other = unused | mirror | base(Base)
data Base { shape: Phases<Shape>, place: Phases<Place>?, move: Move? }

// It has an entry for each Gloss. The rest are its defaults.
pub type Dictionary { entries: [Entry; 3], ms: Length?, face: Face?, gaze: Place? }

table Gloss | text: Str {
  me        | "ME"
  house     | "HOUSE"
  bank      | "#BANK"
}

table Count | suffix: Str {
  usual     | ""
  one       | "/1h"
  two       | "/2h"
}

pub type Hand = left | right

// If the example has already given the name, it stands for the place that it was given then.
data Location { place: Place, name: Name? }
type Name = home | school

data Sign {
  gloss: Gloss,
  count: Count,
  is_weak: Bool,
  location: Phases<Location?>?,  // a phase that's none is left empty
  shape: Phases<Shape?>?,
  move: Move?,
  has_length: Bool,
}

type Signs = List<Sign> where it.size <= 4

// A step with no signs is a pause. The marks come before it. `ms` is what's written for a length.
data Step { signs: Signs, ms: Length?, marks: List<Mark> }
type Mark = swap | hold(Hand) | face(Face) | gaze(Location?) | repeat_spans | new_line(Gap)

// What may come between two lines of an example, or between two examples.
table Gap  | text: Str {
  plain    | "\n"
  windows  | "\r\n"
  comments | " # ¿\n# ?\n"
  pasted   | " # \u{200b} \\\n# \u{feff}\n"
}

// `is_first` puts it before /left or /right. Few examples with a written length can be fitted, so
// the steps' lengths are left out unless it `keeps_lengths`.
data Total { ms: Length, is_first: Bool, keeps_lengths: Bool }

pub type Example {
  has_label: Bool,
  dominant: Hand?,
  total: Total?,
  first: Step,
  rest: List<Step>,
  gap: Gap,
}

// This is written where a length is needed, and none was drawn.
const spare_ms = 400

// This joins the captions of a row's phases, until the step is cut into columns.
const then = " then "

// What each row shows until the next step or phase, with the chart's marks. In the `joined` rows,
// the last column's interval goes on.
data Column { start: Int, end: Int, rows: Map<Text, Text>, joined: Set<Text> }

// A line of the CSV's face tier. It has no end while its bracket is open.
data Expression { caption: Text, start: Int, end: Int? }

// What a step needs of a total. `phases` has each sign's gloss, and its greatest number of phases.
data Need { ms: Length, is_written: Bool, phases: List<(Text, Int)> }

pub type Model {
  dictionary: Dictionary,
  label: Text,
  pub readonly first_line: Int,
  dominant: Hand,
  lead: Hand,
  is_careless: Bool,  // whether it may write phases or a total that get the example skipped
  total: Int?,
  fitted: List<Int>? = none,  // each step's new length
  needs: List<Need> = [],
  held: List<Hand> = [],
  faces: List<Text> = [],
  gaze: Text? = none,
  had_own_face: Bool = false,  // whether the last step showed a sign's own expression
  names: Map<Name, Place> = Map(),
  pub readonly text: Text = "",
  columns: List<Column> = [],
  expressions: List<Expression> = [],
  pub readonly messages: Text = "",
  mistakes: Text = "",  // the messages that make it an example that can't be read
}

pub fn Model.new(
  example: Example,
  dictionary: Dictionary,
  usual: Hand,
  first_line: Int,
  is_careless: Bool = false,
) -> Model {
  dominant = example.dominant else usual
  label = if example.has_label { "año {first_line}" } else { "line {first_line}" }
  blank = Model {
    dictionary,
    label,
    first_line,
    dominant,
    lead: dominant,
    is_careless,
    total: example.total?.ms,
  }

  var unfitted = write_out(blank, example)
  total = example.total else return unfitted
  if unfitted.mistakes != "" { return unfitted }

  fitted = shares(unfitted.needs, total.ms)
  reason = misfit(unfitted.needs, fitted) else return write_out(Model { ..blank, fitted }, example)

  // A careful author gives the one total that's sure to fit.
  if not is_careless {
    return write_out(Model { ..blank, total: unfitted.needs.sum(need => need.ms) }, example)
  }

  at = unfitted.text.find_bytes("/total=") else panic("it was written")
  unfitted.mistakes = unfitted.message(at, "can't fit this example to {total.ms} ms: {reason}")
  unfitted.messages = unfitted.mistakes
  unfitted
}

// A step that would have started at t starts at t × N / T, rounded down, and the last ends at N.
fn shares(needs: [Need], total: Length) -> List<Int> {
  whole = needs.sum(need => need.ms)
  starts = List.filled_by(needs.size, i => needs[..i].sum(need => need.ms) * total / whole)
  List.filled_by(needs.size, i => (starts.get(i + 1) else total) - starts[i])
}

fn misfit(needs: [Need], fitted: [Int]) -> Text? {
  for i, need in needs {
    glosses = need.phases.map(((gloss, _)) => gloss).join(" & ")
    (name, ms) = (if glosses == "" { "a pause" } else { glosses }, fitted[i])
    if ms == 0 { return "{name} would get no time" }
    if need.is_written and ms != need.ms {
      return "{name} would last {ms} ms, but is written as {need.ms}"
    }

    for (gloss, count) in need.phases {
      if count > ms {
        return "{ms} ms is too short for the {count} phases of {gloss}"
      }
    }
  }

  none
}

fn write_out(take model: Model, example: Example) -> Model {
  if example.has_label { model.text.add("({model.label})") }
  (side, total) = (option("/", example.dominant), option("/total=", model.total))
  settings = if example.total?.is_first == true { "{total} {side}" } else { "{side} {total}" }
  model.text.add(settings.trim())
  for step in [example.first] + example.rest {
    model.step(if example.total?.keeps_lengths == false { Step { ..step, ms: none } } else { step })
  }

  model.text.add("}".repeat(model.held.size))
  model.close_faces(model.faces.size)
  if model.gaze is not none { model.text.add(">") }
  model.text.add(example.gap.text)
  if model.mistakes != "" { model.messages = model.mistakes }
  model
}

// The line of the file that comes after this example.
pub fn Model.next_line(self) -> Int { @first_line + @text.count("\n") }

// The line and column of whatever comes after this text.
pub fn position_after(text: Str, first_line: Int) -> Text {
  last_line = text.cut_last('\n').1 else text
  "{first_line + text.count("\n")}:{last_line.char_count() + 1}"
}

// A message about the word that starts at this byte of the text.
fn Model.message(self, at: Int, message: Str) -> Text {
  "<stdin>:{position_after(@text[..at], @first_line)}: {message}\n"
}

fn Model.report(edit self, at: Int, message: Str) { @messages.add(@message(at, message)) }

fn with_tildes<T: Shown>(phases: [T]) -> Text { phases.map(phase => "{phase}").join("~") }

fn option<T: Shown>(key: Str, value: T?) -> Text { value.map(given => "{key}{given}") else "" }

pub fn Dictionary.text(self) -> Text {
  var text = "shapes flat fist hook\nplaces chest ipsi/contra\n"
  for gloss in Gloss.all {
    entry = @entry(gloss)
    text.add("sign {gloss.text} shape={with_tildes(entry.shape)} place={with_tildes(entry.place)}")
    text.add(option(" move=", entry.move) + option(" face=", entry.face))
    text.add(option(" ms=", if @ms is none { @length(gloss) } else { entry.ms }))
    match entry.other {
      :unused => {}
      :mirror => text.add(" mirror")
      :base(base) => {
        text.add(" base-shape={with_tildes(base.shape)}")
        text.add(
          option(" base-place=", base.place.map(own => with_tildes(own)))
            + option(" base-move=", base.move)
        )
      }
    }

    text.add("\n")
  }

  defaults = option(" ms=", @ms) + option(" face=", @face) + option(" gaze=", @gaze)
  if defaults != "" { text.add("default{defaults}\n") }
  text + "moves tap toward/away\nfaces question sad neutral\n"
}

fn Dictionary.entry(self, gloss: Gloss) -> Entry { @entries[Int(gloss)] }

fn Dictionary.length(self, gloss: Gloss) -> Length { @entry(gloss).ms else @ms else spare_ms }

fn opposite(hand: Hand) -> Hand {
  if hand == :left { :right } else { :left }
}

table reflected(name: Str) -> Str {
  "ipsi"   => "contra"
  "contra" => "ipsi"
  "toward" => "away"
  "away"   => "toward"
  else     => name
}

fn bare(caption: Str) -> Str {
  caption.trim_prefix("(").trim_suffix(")").trim_prefix("~").trim_prefix("=")
}

fn inherited(name: Str, is_reflected: Bool) -> Text {
  "({if is_reflected { reflected(name) } else { name }})"
}

fn all_inherited<T: Shown>(phases: [T], is_reflected: Bool) -> List<Text> {
  phases.map(phase => inherited("{phase}", is_reflected))
}

// A mirror image doesn't keep a location's name.
fn mirrored(captions: Str) -> Text {
  captions.split_text(then)
    .map(caption => "(~{reflected(bare(caption).cut('=').1 else bare(caption))})")
    .join(then)
}

fn toggle<T: Equal + Copy>(edit items: List<T>, item: T) {
  from item

  if items.find(item) is some(at) { _ = items.remove(at) } else { items.push(item) }
}

// How many of the open spans can stay open, given that the latest has to be closed first.
fn kept_spans<T: Equal>(open: [T], wanted: [T]) -> Int {
  var kept = 0
  while kept < min(open.size, wanted.size) and open[kept] == wanted[kept] { kept += 1 }
  kept
}

// Writes the brackets that turn each mark on or off. Returns whether the face's spans, and the
// gaze's, were left alone.
fn Model.mark(edit self, marks: [Mark]) -> (Bool, Bool) {
  var held = copy @held, faces = copy @faces
  if marks.has(:swap) {
    @lead = opposite(@lead)
    @text.add(" /swap")
  }

  for mark in marks {
    if mark is :new_line(gap) and not @text.is_empty() { @text.add(" \\{gap.text}") }
    if mark is :hold(hand) { toggle(edit held, hand) }
    if mark is :face(face) { toggle(edit faces, "{face}") }
  }

  kept_holds = if marks.has(:repeat_spans) { 0 } else { kept_spans(@held, held) }
  @text.add("}".repeat(@held.size - kept_holds))
  for hand in held[kept_holds..] {
    @text.add(if hand == @lead { ` {d` } else { ` {nd` })
    if @columns.last()?.rows.get("{hand} sign") is none {
      bracket = @text.find_last('{') else panic("it was just written")
      @report(bracket, "the {hand} hand is at rest here, so it has no shape to hold")
    }
  }

  kept_faces = if marks.has(:repeat_spans) { 0 } else { kept_spans(@faces, faces) }
  @close_faces(@faces.size - kept_faces)
  for face in faces[kept_faces..] { @open_face(face) }
  is_same_face = kept_faces == @faces.size and kept_faces == faces.size

  new_gaze =
    marks.first_where(mark => mark is :gaze(target) and (target is not none or @gaze is not none))
  if new_gaze is some(:gaze(target)) {
    if @gaze is not none { @text.add(">") }
    @gaze = target.map(location => @locate(" <", location))
  }

  @held = held
  @faces = faces
  (is_same_face, new_gaze is none)
}

fn Model.now(self) -> Int { @columns.last()?.end else 0 }

// Each [ that's written begins a line of the CSV, and only its own ] ends that line.
fn Model.open_face(edit self, face: Str) {
  @text.add(" [{face}")
  @expressions.push(Expression { caption: face, start: @now(), end: none })
}

fn Model.close_faces(edit self, count: Int) {
  now = @now()
  for _ in 0..count {
    @text.add("]")
    edit innermost = @expressions.last_where(line => line.end is none) else panic("one is open")
    innermost.end = now
  }
}

// Writes the location, and returns how it's shown.
fn Model.locate(edit self, prefix: Str, location: Location) -> Text {
  @text.add(prefix)
  name = location.name else {
    @text.add("{location.place}")
    return "{location.place}"
  }

  place = @names.get(name) else location.place
  @names[name] = place
  @text.add("{name}")
  if place == location.place { @text.add("={place}") }
  "{name}={place}"
}

// The phases to write for a detail of which the dictionary has `count`. There may be none.
fn Model.chosen<T: Copy>(self, drawn: Phases<T?>?, count: Int) -> List<T?> {
  phases = drawn else return []
  if phases.all(phase => phase is not none) or (@is_careless and phases.size > 1) { return phases }
  lined_up = List.filled_by(count, k => phases[k % phases.size])
  if lined_up.all(phase => phase is none) { [] } else { lined_up }
}

// What a sign asks for. `refusals` says why its phases can't be inherited.
data Wish { rows: Map<Text, Text>, refusals: List<Text> }

fn fill_in(detail: Str, typed: [Text?], usual: [Text], edit refusals: List<Text>) -> Text {
  if typed.is_empty() { return usual.join(then) }
  empty = typed.count(phase => phase is none)
  if empty == typed.size {
    refusals.push("can't inherit every phase of its {detail}: write at least one")
  } else if empty > 0 and typed.size != usual.size {
    counts = "{typed.size} phases here, and {usual.size} in the dictionary"
    refusals.push("can't inherit a phase of its {detail}: it has {counts}")
  } else {
    return List.filled_by(typed.size, k => typed[k] else usual[k]).join(then)
  }

  ""
}

// Writes the sign, and returns what it asks for.
fn Model.sign(edit self, sign: Sign, ms: Length?) -> Wish {
  (gloss, entry) = (sign.gloss.text, @dictionary.entry(sign.gloss))
  @text.add(gloss)
  var places = List<Text?>()
  for k, phase in @chosen(sign.location, entry.place.size) {
    @text.add(if k == 0 { "@" } else { "~" })
    places.push(phase.map(location => @locate("", location)))
  }

  shapes = @chosen(sign.shape, entry.shape.size).map(phase => phase.map(given => "{given}"))
  if not shapes.is_empty() {
    @text.add("/shape=" + shapes.map(phase => phase else "").join("~"))
  }

  if sign.has_length { @text.add(option("/", ms)) }
  if sign.is_weak { @text.add("/nd") }
  @text.add(option("/move=", sign.move) + sign.count.suffix)

  hand = if sign.is_weak { opposite(@lead) } else { @lead }
  is_reflected = hand != @dominant
  var refusals = List<Text>()
  place = fill_in("place", places, all_inherited(entry.place, is_reflected), edit refusals)
  shape = fill_in("shape", shapes, all_inherited(entry.shape, false), edit refusals)
  move = sign.move.map(given => "{given}")
    else entry.move.map(usual => inherited(usual.name, is_reflected))

  var rows = Map<Text, Text>()
  rows["{hand} sign"] = gloss
  rows["{hand} shape"] = shape
  rows["{hand} place"] = place
  if move is some(made) { rows["{hand} move"] = made }

  other = opposite(hand)
  if sign.count == :two or (sign.count == :usual and entry.other is :mirror) {
    rows["{other} sign"] = if sign.count == :two { "{gloss}" } else { "({gloss})" }
    rows["{other} shape"] = mirrored(shape)
    rows["{other} place"] = mirrored(place)
    if move is some(made) { rows["{other} move"] = mirrored(made) }
  } else if sign.count == :usual and entry.other is :base(base) {
    rows["{other} sign"] = "({gloss})"
    rows["{other} shape"] = all_inherited(base.shape, false).join(then)
    rows["{other} place"] =
      base.place.map(own => all_inherited(own, is_reflected).join(then)) else place
    if base.move is some(own) { rows["{other} move"] = inherited(own.name, is_reflected) }
  }

  Wish { rows, refusals }
}

fn most_phases(rows: Map<Text, Text>) -> Int {
  rows.values().map(captions => captions.count(then) + 1).max() else 0
}

// Writes a length on a step that has too little time for its phases, and makes it just enough.
fn Model.unhurried(self, step: Step) -> Step {
  var scratch = copy self, needed = 0
  for sign in step.signs {
    needed = max(needed, most_phases(scratch.sign(sign, none).rows))
  }

  if needed <= @length(step) { return step }
  Step { ..step, ms: needed, signs: step.signs.map(sign => Sign { ..sign, has_length: true }) }
}

fn Model.length(self, step: Step) -> Length {
  @written_length(step)
    else step.signs.map(sign => @dictionary.length(sign.gloss)).max()
    else @dictionary.ms
    else panic("a pause has a length")
}

fn Model.step(edit self, drawn: Step) {
  step = if @is_careless { drawn } else { @unhurried(drawn) }
  held_before = copy @held
  (is_same_face, is_same_gaze) = @mark(step.marks)
  written_ms = @written_length(step)
  length = if @fitted is some(lengths) { lengths[@needs.size] } else { @length(step) }
  @needs.push(Need { ms: @length(step), is_written: written_ms is not none, phases: [] })

  var rows = @held_rows()
  @make_signs(step.signs, written_ms, length, edit rows)
  rows["length"] = if written_ms is none { "({length})" } else { "{length}" }
  if (@gaze else @dictionary.gaze.map(usual => "({usual})")) is some(gaze) { rows["gaze"] = gaze }

  var faces = copy @faces
  for face in step.signs.filter_map(sign => @dictionary.entry(sign.gloss).face) {
    if not faces.has("{face}") { faces.push_unique("({face})") }
  }

  has_own_face = faces != @faces
  if faces.is_empty() and @dictionary.face is some(usual) { faces.push("({usual})") }
  if not faces.is_empty() { rows["face"] = faces.join(" & ") }

  joined = rows.keys().filter(
    row => not @columns.is_empty() and match row {
      "face" => is_same_face and not has_own_face and not @had_own_face
      "gaze" => is_same_gaze
      else => @held.any(hand => held_before.has(hand) and row.starts_with("{hand} "))
    }
  )

  @had_own_face = has_own_face
  (start, end) = (@now(), @now() + length)
  @columns.append(cut_at_phases(Column { start, end, rows, joined: Set.of(joined) }))

  // An inherited expression has a line for each of its cells in the chart.
  for caption in faces[@faces.size..] {
    if joined.has("face") {
      @expressions[@expressions.size - 1].end = end
    } else {
      @expressions.push(Expression { caption, start, end })
    }
  }
}

// A new column starts whenever a phase does, and the other rows go on through it.
fn cut_at_phases(whole: Column) -> List<Column> {
  var changes = List<(Int, Text, Text)>()
  for row, captions in whole.rows {
    phases = captions.split_text(then).list()
    for k, caption in phases {
      changes.push((whole.start + k * (whole.end - whole.start) / phases.size, row, caption))
    }
  }

  var columns = List<Column>(), current = whole
  for (time, row, caption) in changes.sorted() {
    if time > current.start {
      columns.push(Column { ..current, end: time })
      current.start = time
      current.joined = Set.of(whole.rows.keys())
    }

    current.rows[row] = caption
    if time > whole.start { _ = current.joined.swap_remove(row) }
  }

  columns + [current]
}

fn Model.written_length(self, step: Step) -> Length? {
  if not step.signs.is_empty() {
    return if step.signs.any(sign => sign.has_length) { step.ms } else { none }
  }

  if @dictionary.ms is none { step.ms else spare_ms } else { step.ms }
}

fn Model.held_rows(self) -> Map<Text, Text> {
  var rows = Map<Text, Text>()
  for hand in @held {
    for row in ["{hand} sign", "{hand} shape", "{hand} place"] {
      if @columns.last() is some(last) and last.rows.get(row) is some(before) {
        rows[row] = "(={bare(before)})"
      }
    }
  }

  rows
}

// Writes the signs, or a pause, and gives each sign its hands if they're all free.
fn Model.make_signs(
  edit self,
  signs: [Sign],
  ms: Length?,
  length: Length,
  edit rows: Map<Text, Text>,
) {
  if signs.is_empty() {
    @text.add(" _" + option("/", ms))
    return
  }

  var not_made = List<Text>(), refused = List<Text>(), hurried = List<Text>()
  for i, sign in signs {
    @text.add(if i == 0 { " " } else { " & " })
    at = @text.size
    Wish { rows: wanted, refusals } = @sign(sign, ms)
    for refusal in refusals { refused.push(@message(at, "{sign.gloss.text} {refusal}")) }
    @needs[@needs.size - 1].phases.push((sign.gloss.text, most_phases(wanted)))
    if most_phases(wanted) > length and @total is none {
      phases = "the {most_phases(wanted)} phases of {sign.gloss.text}"
      hurried.push(@message(at, "{length} ms is too short for {phases}"))
    }

    taken = [@dominant, opposite(@dominant)].filter(
      hand => wanted.has("{hand} sign") and (@held.has(hand) or rows.has("{hand} sign"))
    )
    if taken.first() is some(hand) {
      obstacle = match rows.get("{hand} sign") {
        some(other) if @held.has(hand) => "still holding {bare(other)}"
        some(other) => "making {bare(other)}"
        none => "held at rest"
      }

      @report(at, "{sign.gloss.text} needs the {hand} hand, which is {obstacle}")
      not_made.push(sign.gloss.text)
    } else {
      for row, caption in wanted { rows[row] = caption }
    }
  }

  if (refused + hurried).first() is some(mistake) { @mistakes.add(mistake) }
  rows["gloss"] = signs.map(sign => sign.gloss.text).join(" & ")
  if not not_made.is_empty() { rows["not made"] = not_made.join(" & ") }
}

const row_names: List<Text> = [
  "gloss", "length", "right sign", "right shape", "right place", "right move", "left sign",
  "left shape", "left place", "left move", "face", "gaze", "not made",
]

// The example's lines in the CSV.
pub fn Model.csv(self) -> Text {
  row_names.map(row => if row == "face" { @face_csv() } else { @row_csv(row) }).join("")
}

fn Model.face_csv(self) -> Text {
  var lines = ""
  for expression in @expressions {
    end = expression.end else panic("every bracket was closed")
    lines.add(@csv_line("face", expression.start, end, expression.caption))
  }

  lines
}

fn Model.row_csv(self, row: Str) -> Text {
  var lines = ""
  for first, column in @columns {
    captions = column.rows.get(row) else continue
    if column.joined.has(row) { continue }
    var last = first
    while @columns.get(last + 1) is some(next) and next.joined.has(row) { last += 1 }
    for caption in captions.split_text(" & ") {
      lines.add(@csv_line(row, column.start, @columns[last].end, caption))
    }
  }

  lines
}

fn Model.csv_line(self, row: Str, start: Int, end: Int, caption: Str) -> Text {
  "{@label},{@dominant},{row},{start},{end},{csv_fields(caption)}\n"
}

fn csv_fields(caption: Str) -> Text {
  origin = match caption.bytes {
    ['(', '~', ..] => "mirrored"
    ['(', '=', ..] => "held"
    ['(', ..] => "dictionary"
    else => "written"
  }

  (name, some(place)) = bare(caption).cut('=') else return "{bare(caption)},{origin},"
  "{place},{origin},{name}"
}

// Reads a chart as a person would, by looking down from each time on the ruler.
fn chart_columns(output: Str) -> List<Column> {
  var columns = List<Column>()
  for block in output.split_text("\nms ").list()[1..] {
    lines = "ms {block}".lines().map(line => "{line}")
    ruler = lines[0]
    times = ruler.words().list()[1..].map(number)
    for i in 1..times.size {
      edge = (ruler.find_bytes(" {times[i - 1]} ") else panic("it's on the ruler")) + 1
      var rows = Map<Text, Text>(), joined = Set<Text>()
      for line in lines[1..] {
        if line.size <= edge + 1 { continue }
        opening = line.bytes[..edge + 1].find_last_where(b => b == '|' or b == '>') else continue
        caption = line[opening + 1..].cut('|').0.cut('>').0.trim_chars(ascii_set(" -"))
        if caption == "" { continue }
        row = line.cut_text("  ").0
        rows[row] = caption
        if line[edge] != '|' { joined.add(row) }
      }

      columns.push(Column { start: times[i - 1], end: times[i], rows, joined })
    }
  }

  columns
}

// At the start of each column, the CSV has just the chart's expressions, with the same marks.
fn expect_same_faces(chart: Str, csv: Str, label: Str) {
  lines = csv.lines()
    .map(line => line.split(',').list())
    .filter(fields => fields[0] == label and fields[2] == "face")
  for column in chart_columns(chart) {
    listed = lines
      .filter(fields => number(fields[3]) <= column.start < number(fields[4]))
      .map(fields => fields[5..].join(","))
    drawn = column.rows.get("face").map(captions => captions.split_text(" & ").map(csv_fields))
    expect listed == (drawn else [])
  }
}

fn number(text: Str) -> Int { text.to_int() else panic("a number") }

// Every way to end a line in Unicode, and the doubled CR that some programs write on Windows.
table Newline         | text: Str {
  unix                | "\n"
  windows             | "\r\n"
  doubled             | "\r\r\n"
  old_mac             | "\r"
  vertical_tab        | "\u{b}"
  form_feed           | "\u{c}"
  next_line           | "\u{85}"
  line_separator      | "\u{2028}"
  paragraph_separator | "\u{2029}"
}

// Each CR LF is left alone, so a file may have two kinds of ending.
fn with_newline(text: Str, newline: Newline) -> Text {
  text.split_text("\r\n").map(part => part.replace("\n", newline.text)).join("\r\n")
}

type Examples = List<Example> where 1 <= it.size <= 3

data Run { dictionary: Dictionary, examples: Examples, usual: Hand, width: u8, newline: Newline }

test "the chart, the CSV and the messages match the model" (run: Run) with scenarios {
  expect_match(run, is_careless: false)
}

test "the output matches the model where phases can't be inherited, or have no time" (run: Run)
    with scenarios {
  expect_match(run, is_careless: true)
}

fn expect_match(run: Run, is_careless: Bool) {
  Run { dictionary, examples, usual, width, newline } = run
  var models = List<Model>()
  for example in examples {
    models.push(Model(example, dictionary, usual, models.last()?.next_line() else 1, is_careless))
  }

  printed = models.filter(model => model.mistakes == "")
  entries = with_newline(dictionary.text(), newline)
  input = with_newline(models.map(model => model.text).join(""), newline)
  messages = models.map(model => model.messages).join("")
  exit_code = if messages.is_empty() { 0 } else { 1 }

  with_tool(entries, () => {
    csv = run_command("dict --dominant {usual} --format csv", input: input)
    expect csv.stdout.cut('\n').1 == printed.map(model => model.csv()).join("")
    expect csv.stderr == messages and csv.exit_code == exit_code

    chart = run_command("dict --dominant {usual} --width {Int(width) + 1}", input: input)
    expect chart.stderr == messages and chart.exit_code == exit_code
    sheets = chart.stdout.split_text("\n(").list()[1..]
    expect sheets.size == printed.size
    for i, model in printed {
      expect sheets[i].starts_with("{model.label}) {model.dominant} hand dominant\n")
      expect chart_columns(sheets[i]) == model.columns
      expect_same_faces(sheets[i], csv.stdout, model.label)
    }
  })
}
