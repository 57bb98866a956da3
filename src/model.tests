// Compares the whole program with a plain model, on generated examples. The model follows
// README.md, thinks in left and right hands, and uses none of the program's code.
import server/scenarios { run_command }
import ./helpers
import ./main

// These repeat helpers.dictionary_text. An empty column means that there's none.
table Gloss | text: Str | shape: Str | place: Str | move: Str | ms: Int | other: Str | face: Str {
  me        | "ME"      | "1"        | "chest"    | "tap"     | 200     | ""         | ""
  think     | "THINK"   | "1"        | "ipsi"     | "toward"  | 400     | ""         | ""
  sad       | "SAD"     | "5"        | "chest"    | ""        | 400     | ""         | "sad"
  house     | "HOUSE"   | "B"        | "front"    | "toward"  | 500     | "mirror"   | ""
  reading   | "READ"    | "1"        | "front"    | "tap"     | 400     | "base"     | ""
}

table Count | suffix: Str {
  usual     | ""
  one       | "/1h"
  two       | "/2h"
}

type Spot = a | ipsi
type Hand = left | right

data Sign { gloss: Gloss, count: Count, is_weak: Bool, spot: Spot?, has_shape: Bool }

// A step with no signs is a pause. The marks come before it.
data Step { first: Sign?, second: Sign?, is_quick: Bool, marks: List<Mark> }
type Mark = swap | hold(Hand) | question | sad | gaze

// What each row shows during one step, with the chart's marks.
data Column { start: Int, end: Int, rows: Map<Text, Text> }

type Model {
  lead: Hand,
  held: List<Hand> = [],
  faces: List<Text> = [],
  is_gazing: Bool = false,
  text: Text = "",
  columns: List<Column> = [],
  conflicts: Int = 0,
  has_empty_hold: Bool = false,
}

fn opposite(hand: Hand) -> Hand {
  if hand == :left { :right } else { :left }
}

table reflected(name: Str) -> Str {
  "ipsi"   => "contra"
  "contra" => "ipsi"
  "toward" => "away"
  "away"   => "toward"
  else     => name
}

fn bare(caption: Str) -> Str {
  caption.trim_prefix("(").trim_suffix(")").trim_prefix("~").trim_prefix("=")
}

fn toggle<T: Equal + Copy>(edit items: List<T>, item: T) {
  from item

  if items.find(item) is some(at) { _ = items.remove(at) } else { items.push(item) }
}

// Each mark turns something on or off. If any holds or faces change, all of that kind are closed
// and opened again, which leaves what's shown at each moment the same.
fn Model.mark(edit self, marks: [Mark]) {
  var held = copy @held, faces = copy @faces
  if marks.has(:swap) {
    @lead = opposite(@lead)
    @text.add(" /swap")
  }

  for mark in marks {
    if mark is :hold(hand) { toggle(edit held, hand) }
    if mark is :question | :sad { toggle(edit faces, "{mark}") }
  }

  if held != @held {
    @text.add("}".repeat(@held.size))
    for hand in held {
      @text.add(if hand == @lead { ` {d` } else { ` {nd` })
    }
  }

  if faces != @faces {
    @text.add("]".repeat(@faces.size))
    for face in faces { @text.add(" [{face}") }
  }

  if marks.has(:gaze) {
    @text.add(if @is_gazing { ">" } else { " <b" })
    @is_gazing = not @is_gazing
  }

  @held = held
  @faces = faces
}

fn Sign.notation(self) -> Text {
  var text = "{@gloss.text}"
  if @spot is some(spot) { text.add("@{spot}") }
  if @has_shape { text.add("/shape=G") }
  if @is_weak { text.add("/nd") }
  text + @count.suffix
}

fn Sign.rows(self, hand: Hand, dominant: Hand) -> Map<Text, Text> {
  (gloss, other) = (@gloss, opposite(hand))
  shape = if @has_shape { "G" } else { "({gloss.shape})" }
  usual_place = if hand == dominant { gloss.place } else { reflected(gloss.place) }
  place = if @spot is some(spot) { "{spot}" } else { "({usual_place})" }
  move = if hand == dominant { gloss.move } else { reflected(gloss.move) }

  var rows = Map<Text, Text>()
  rows["{hand} sign"] = gloss.text
  rows["{hand} shape"] = shape
  rows["{hand} place"] = place
  if move != "" { rows["{hand} move"] = "({move})" }

  if @count == :two or (@count == :usual and gloss.other == "mirror") {
    rows["{other} sign"] = if @count == :two { "{gloss.text}" } else { "({gloss.text})" }
    rows["{other} shape"] = "(~{bare(shape)})"
    rows["{other} place"] = "(~{reflected(bare(place))})"
    if move != "" { rows["{other} move"] = "(~{reflected(move)})" }
  } else if @count == :usual and gloss.other == "base" {
    rows["{other} sign"] = "({gloss.text})"
    rows["{other} shape"] = "(B)"
    rows["{other} place"] = place
  }

  rows
}

fn Model.step(edit self, step: Step, dominant: Hand) {
  @mark(step.marks)
  signs = [step.first, step.second].filter_map(sign => sign)
  @text.add(
    if signs.is_empty() { " _" } else { " " + signs.map(sign => sign.notation()).join(" & ") }
  )
  if step.is_quick { @text.add("/7") }

  length = if step.is_quick { 7 } else { signs.map(sign => sign.gloss.ms).max() else 400 }
  var rows = Map<Text, Text>()
  rows["length"] = if step.is_quick { "7" } else { "({length})" }
  rows["gaze"] = if @is_gazing { "b" } else { "(front)" }
  if not signs.is_empty() {
    rows["gloss"] = signs.map(sign => sign.gloss.text).join(" & ")
  }

  var faces = copy @faces
  if signs.any(sign => sign.gloss.face == "sad") and not faces.has("sad") { faces.push("(sad)") }
  rows["face"] = if faces.is_empty() { "(neutral)" } else { faces.join(" & ") }

  for hand in @held {
    for row in ["{hand} sign", "{hand} shape", "{hand} place"] {
      if @columns.last() is some(last) and last.rows.get(row) is some(before) {
        rows[row] = "(={bare(before)})"
      } else {
        @has_empty_hold = true
      }
    }
  }

  var not_made = List<Text>()
  for sign in signs {
    wanted = sign.rows(if sign.is_weak { opposite(@lead) } else { @lead }, dominant)
    if Hand.all.any(
      hand => wanted.has("{hand} sign") and (@held.has(hand) or rows.has("{hand} sign"))
    ) {
      not_made.push(sign.gloss.text)
    } else {
      for row, caption in wanted { rows[row] = caption }
    }
  }

  if not not_made.is_empty() { rows["not made"] = not_made.join(" & ") }
  @conflicts += not_made.size
  start = @columns.last()?.end else 0
  @columns.push(Column { start, end: start + length, rows })
}

// What the CSV has at one moment. Two shapes at once would show up as both, joined by &.
fn csv_at(output: Str, moment: Int) -> Map<Text, Text> {
  var rows = Map<Text, Text>()
  for line in output.lines()[1..] {
    fields = line.split(',').list()
    [_, _, row, start, end, value, origin, _] = fields else panic("eight fields")
    if not (number(start) <= moment < number(end)) { continue }
    caption = match origin {
      "written" => "{value}"
      "dictionary" => "({value})"
      "mirrored" => "(~{value})"
      "held" => "(={value})"
      else => panic("an origin")
    }

    rows[row] = if rows.get(row) is some(other) { "{other} & {caption}" } else { caption }
  }

  rows
}

// Reads a chart as a person would, by looking down from each time on the ruler.
fn chart_columns(output: Str) -> List<Column> {
  var columns = List<Column>()
  for block in output.split_text("\nms ").list()[1..] {
    lines = "ms {block}".lines().map(line => "{line}")
    ruler = lines[0]
    times = ruler.words().list()[1..].map(number)
    for i in 1..times.size {
      edge = (ruler.find_bytes(" {times[i - 1]} ") else panic("it's on the ruler")) + 1
      var rows = Map<Text, Text>()
      for line in lines[1..] {
        if line.size <= edge + 1 { continue }
        opening = line.bytes[..edge + 1].find_last_where(b => b == '|' or b == '>') else continue
        caption = line[opening + 1..].cut('|').0.cut('>').0.trim_chars(ascii_set(" -"))
        if caption != "" { rows[line.cut_text("  ").0] = caption }
      }

      columns.push(Column { start: times[i - 1], end: times[i], rows })
    }
  }

  columns
}

fn number(text: Str) -> Int { text.to_int() else panic("a number") }

test "the chart and the CSV match the model" (
  first: Step,
  rest: List<Step>,
  dominant: Hand,
  width: u8,
) with scenarios {
  var model = Model { lead: dominant }
  model.step(first, dominant)
  for step in rest { model.step(step, dominant) }
  example = model.text
    + "}".repeat(model.held.size)
    + "]".repeat(model.faces.size)
    + if model.is_gazing { ">" } else { "" }

  scenarios.run(main.main, autostart: false, files: [("dict", helpers.dictionary_text)], () => {
    csv = run_command("dict --dominant {dominant} --format csv", input: example)
    for column in model.columns {
      expect csv_at(csv.stdout, column.start) == column.rows
      expect csv_at(csv.stdout, column.end - 1) == column.rows
    }

    expect csv_at(csv.stdout, model.columns[model.columns.size - 1].end).is_empty()
    expect csv.stderr.count(" needs the ") == model.conflicts
    expect csv.stderr.contains("no shape to hold") == model.has_empty_hold
    expect csv.exit_code == if model.conflicts > 0 or model.has_empty_hold { 1 } else { 0 }

    chart = run_command("dict --dominant {dominant} --width {Int(width) + 1}", input: example)
    expect chart_columns(chart.stdout) == model.columns
  })
}
