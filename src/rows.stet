// The rows that are printed for an example, with one kind of detail in each.
import ./score { Beat, Detail, Posture, Side, written }
import ./tier { Interval, Tier }
import ./timeline { Timeline }

pub type Cell = Interval<List<Detail>>

// The cells are in order, and each starts and ends where a beat does.
pub data Row { name: Text, cells: List<Cell> }

pub data Sheet { label: Text, dominant: Side, times: List<Int>, rows: List<Row> }

pub fn of(beats: [Beat], timeline: Timeline, dominant: Side) -> List<Row> {
  var rows = List<Row>()
  rows.push(beat_row("gloss", timeline.times, i => beats[i].signs.map(sign => written(sign.gloss))))
  rows.push(beat_row("length", timeline.times, i => [
    Detail { value: "{beats[i].length}", origin: beats[i].length_origin },
  ]))
  rows.append(hand_rows(:right, hand_on(:right, timeline, dominant)))
  rows.append(hand_rows(:left, hand_on(:left, timeline, dominant)))
  rows.push(tier_row("face", timeline.face, cues => cues.map(cue => cue.detail)))
  rows.push(tier_row("gaze", timeline.gaze, cue => [cue.detail]))

  not_made = beat_row(
    "not made",
    timeline.times,
    i => timeline.outcomes[i].conflicts.map(
      conflict => written(beats[i].signs[conflict.sign].gloss)
    ),
  )
  if not not_made.cells.is_empty() { rows.push(not_made) }
  rows
}

// Changing the dominant hand exchanges the cells of the right hand's four rows with the left's. All
// the other cells stay as they are, and so does every time.
pub proof fn dominance_only_swaps_hands(beats: [Beat], timeline: Timeline) {
  spec right_handed = of(beats, timeline, :right)
  spec left_handed = of(beats, timeline, :left)
  claim left_handed.size == right_handed.size
  claim every i in 0..left_handed.size {
    left_handed[i].name == right_handed[i].name
      and left_handed[i].cells == right_handed[counterpart(i)].cells
  }
}

spec fn counterpart(row: Int) -> Int {
  match row {
    2..=5 => row + 4
    6..=9 => row - 4
    else => row
  }
}

fn hand_on(side: Side, timeline: Timeline, dominant: Side) -> read Tier<Posture> {
  timeline.hands.of(if side == dominant { :dominant } else { :non_dominant })
}

// A row with a cell for each beat that has details.
fn beat_row(name: Str, times: [Int], details: fn(Int) -> List<Detail>) -> Row {
  var cells = List<Cell>()
  for i in 0..times.size - 1 {
    value = details(i)
    if not value.is_empty() {
      cells.push(Interval { start: times[i], end: times[i + 1], value })
    }
  }

  Row { name, cells }
}

fn hand_rows(side: Side, hand: Tier<Posture>) -> List<Row> {
  [
    tier_row("{side} sign", hand, posture => [posture.gloss]),
    tier_row("{side} shape", hand, posture => [posture.shape]),
    tier_row("{side} place", hand, posture => [posture.place]),
    tier_row("{side} move", hand, posture => if posture.move is some(move) { [move] } else { [] }),
  ]
}

// A row with a cell for each interval that has details.
fn tier_row<T: Equal + Copy>(name: Str, tier: Tier<T>, details: fn(T) -> List<Detail>) -> Row {
  cells = tier.intervals.map(interval => Cell {
    start: interval.start,
    end: interval.end,
    value: details(interval.value),
  })

  Row { name, cells: cells.filter(cell => not cell.value.is_empty()) }
}
