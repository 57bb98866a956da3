// The rows that are printed for an example, with one kind of detail in each.
import ./phases
import ./phases { Phases }
import ./score { Aspect, Beat, Cue, Detail, Posture, Side, written }
import ./tier
import ./tier { Interval, Tier, are_whole, has_at, is_rising }
import ./timeline { Activity, Timeline }

pub type Cell = Interval<List<Detail>>

// The cells are in order, and each starts and ends where a beat or a phase does. The chart draws
// them, and the CSV goes by `listing`.
pub data Row { name: Text, cells: List<Cell>, listing: Listing = :by_cell }

// The face has a new cell whenever any expression starts or ends. Expressions are counted from the
// CSV's lines, so that row lists each one whole instead, and they may overlap.
pub type Listing = by_cell | whole(List<Interval<Cue>>)

pub data Sheet { label: Text, dominant: Side, times: List<Int>, rows: List<Row> }

// What the row has at this moment.
spec fn Row.at(self, moment: Int) -> [Detail] { details_at(@cells, moment) }

spec fn details_at(cells: [Cell], moment: Int) -> [Detail] {
  cells.first_where(cell => cell.start <= moment < cell.end)?.value else []
}

// What a reader finds at this moment, in the row that has this name.
pub spec fn shown(rows: [Row], name: Str, moment: Int) -> [Detail] {
  opaque

  row = rows.first_where(each_row => each_row.name == name) else return []
  row.at(moment)
}

// What the face's row lists whole.
pub spec fn listed_faces(rows: [Row]) -> [Interval<Cue>] {
  opaque

  if rows.first_where(row => row.name == "face")?.listing is some(:whole(spans)) {
    spans
  } else {
    []
  }
}

// That side's four rows have this posture and nothing else, in the phases that it has at this
// moment if it lasts from `start` to `end`.
pub spec fn shows_posture(
  rows: [Row],
  side: Side,
  moment: Int,
  posture: Posture,
  start: Int,
  end: Int,
) -> Bool {
  is_just(shown(rows, "{side} sign", moment), posture.gloss)
    and is_just(
      shown(rows, "{side} shape", moment),
      phases.at(posture.shape, end - start, moment - start),
    )
    and is_just(
      shown(rows, "{side} place", moment),
      phases.at(posture.place, end - start, moment - start),
    )
    and is_just(shown(rows, "{side} move", moment), posture.move)
}

pub spec fn shows_rest(rows: [Row], side: Side, moment: Int) -> Bool {
  shown(rows, "{side} sign", moment).is_empty()
    and shown(rows, "{side} shape", moment).is_empty()
    and shown(rows, "{side} place", moment).is_empty()
    and shown(rows, "{side} move", moment).is_empty()
}

// That side's rows have what the hand's tier has at this moment.
pub spec fn shows_hand(rows: [Row], side: Side, moment: Int, hand: Tier<Activity>) -> Bool {
  is_just(shown(rows, "{side} sign", moment), hand.at(moment)?.posture.gloss)
    and is_just(shown(rows, "{side} shape", moment), phase_at(hand, moment, :shape))
    and is_just(shown(rows, "{side} place", moment), phase_at(hand, moment, :place))
    and is_just(shown(rows, "{side} move", moment), hand.at(moment)?.posture.move)
}

pub spec fn is_just(details: [Detail], expected: Detail?) -> Bool {
  details.size <= 1 and details.first() == expected
}

spec fn is_in_order(cells: [Cell]) -> Bool {
  every later in 0..cells.size {
    every earlier in 0..later { cells[earlier].end <= cells[later].start }
  }
}

pub fn of(beats: [Beat], timeline: Timeline, dominant: Side) -> List<Row> {
  proved require timeline.covers(beats)

  // No two rows have one name, and no row has two cells at one moment, so `shown` misses nothing.
  claim every later in 0..result.size {
    every earlier in 0..later { result[earlier].name != result[later].name }
  }

  claim every row in result { is_in_order(row.cells) }

  // The dominant hand goes under the dominant side's name, and the other hand under the other's.
  claim every side: Side {
    every moment: Int {
      if side == dominant {
        shows_hand(result, side, moment, timeline.hands.dominant)
      } else {
        shows_hand(result, side, moment, timeline.hands.non_dominant)
      }
    }
  }

  // The rows for the face and the gaze have just what their tiers have.
  claim every moment: Int {
    shown(result, "face", moment) == (timeline.face.at(moment) else []).map(cue => cue.detail)
      and is_just(shown(result, "gaze", moment), timeline.gaze.at(moment)?.detail)
  }

  // The face's row lists each of its tier's expressions whole.
  claim are_whole(listed_faces(result)) and every cue: Cue {
    every moment: Int {
      has_at(listed_faces(result), cue, moment) == (timeline.face.at(moment) else []).has(cue)
    }
  }

  // The other rows give each beat's signs, its length, and the signs that weren't made.
  claim every i, beat in beats {
    every moment in timeline.times[i]..timeline.times[i + 1] {
      shown(result, "gloss", moment) == beat.signs.map(sign => written(sign.gloss))
        and shown(result, "length", moment)
          == [Detail { value: "{beat.length}", origin: beat.length_origin }]
        and shown(result, "not made", moment) == timeline.outcomes[i].conflicts.map(
          conflict => written(beat.signs[conflict.sign].gloss)
        )
    }
  }

  var rows = List<Row>()
  rows.push(beat_row("gloss", timeline.times, i => beats[i].signs.map(sign => written(sign.gloss))))
  rows.push(beat_row("length", timeline.times, i => [
    Detail { value: "{beats[i].length}", origin: beats[i].length_origin },
  ]))
  rows.append(hand_rows(:right, hand_on(:right, timeline, dominant)))
  rows.append(hand_rows(:left, hand_on(:left, timeline, dominant)))
  rows.push(face_row(timeline.face))
  rows.push(tier_row("gaze", timeline.gaze, cue => [cue.detail]))

  not_made = beat_row(
    "not made",
    timeline.times,
    i => timeline.outcomes[i].conflicts.map(
      conflict => written(beats[i].signs[conflict.sign].gloss)
    ),
  )
  spec last_row = not_made
  if not not_made.cells.is_empty() { rows.push(not_made) }

  proof are_found_by_name(rows)
  prove every moment: Int { shown(rows, "not made", moment) == last_row.at(moment) }
  rows
}

proof fn are_found_by_name(rows: [Row]) {
  require every later in 0..rows.size {
    every earlier in 0..later { rows[earlier].name != rows[later].name }
  }

  claim every row in rows {
    every moment: Int { shown(rows, row.name, moment) == row.at(moment) }
  }
}

// Changing the dominant hand exchanges the cells of the right hand's four rows with the left's. All
// the other cells stay as they are, and so does every time.
pub proof fn dominance_only_swaps_hands(beats: [Beat], timeline: Timeline) {
  require timeline.covers(beats)

  spec right_handed = of(beats, timeline, :right)
  spec left_handed = of(beats, timeline, :left)
  claim left_handed.size == right_handed.size
  claim every i in 0..left_handed.size {
    left_handed[i].name == right_handed[i].name
      and left_handed[i].cells == right_handed[counterpart(i)].cells
  }
}

// Where `of` puts each hand's rows, after those for the gloss and the length.
const rows_per_hand = 4
const first_right_row = 2
const first_left_row = first_right_row + rows_per_hand

// The index of the same row for the other hand. A row that isn't a hand's is its own counterpart.
spec fn counterpart(row: Int) -> Int {
  if first_right_row <= row < first_right_row + rows_per_hand { return row + rows_per_hand }
  if first_left_row <= row < first_left_row + rows_per_hand { return row - rows_per_hand }
  row
}

fn hand_on(side: Side, timeline: Timeline, dominant: Side) -> read Tier<Activity> {
  timeline.hands.of(if side == dominant { :dominant } else { :non_dominant })
}

// A row with a cell for each beat that has details.
fn beat_row(name: Str, times: [Int], details: fn(Int) -> List<Detail>) -> Row {
  proved require is_rising(times)
  claim result.name == name and is_in_order(result.cells)
  claim every i in 0..times.size - 1 {
    every moment in times[i]..times[i + 1] { result.at(moment) == details(i) }
  }

  var cells = List<Cell>()
  for i in 0..times.size - 1 {
    value = details(i)
    if not value.is_empty() {
      cells.push(Interval { start: times[i], end: times[i + 1], value })
    }
  }

  Row { name, cells }
}

fn face_row(face: Tier<List<Cue>>) -> Row {
  row = tier_row("face", face, cues => cues.map(cue => cue.detail))
  Row { ..row, listing: :whole(tier.separate(face)) }
}

fn hand_rows(side: Side, hand: Tier<Activity>) -> List<Row> {
  claim result.size == 4 and every moment: Int {
    is_just(result[0].at(moment), hand.at(moment)?.posture.gloss)
      and is_just(result[1].at(moment), phase_at(hand, moment, :shape))
      and is_just(result[2].at(moment), phase_at(hand, moment, :place))
      and is_just(result[3].at(moment), hand.at(moment)?.posture.move)
  }

  [
    tier_row("{side} sign", hand, activity => [activity.posture.gloss]),
    Row { name: "{side} shape", cells: phase_cells(hand, :shape) },
    Row { name: "{side} place", cells: phase_cells(hand, :place) },
    tier_row("{side} move", hand, activity => if activity.posture.move is some(move) {
      [move]
    } else {
      []
    }),
  ]
}

// A cell for each phase of each interval.
fn phase_cells(hand: Tier<Activity>, aspect: Aspect) -> List<Cell> {
  claim is_in_order(result)
  claim every moment: Int {
    is_just(details_at(result, moment), phase_at(hand, moment, aspect))
  }

  var cells = List<Cell>()
  for i, interval in hand.intervals {
    invariant every cell in cells { i > 0 and cell.end <= hand.intervals[i - 1].end }
    invariant every moment: Int {
      if i > 0 and moment < hand.intervals[i - 1].end {
        is_just(details_at(cells, moment), phase_at(hand, moment, aspect))
      }
    }

    add_phases(edit cells, interval.value.posture.phases(aspect), interval.start, interval.end)
  }

  cells
}

spec fn phase_at(hand: Tier<Activity>, moment: Int, aspect: Aspect) -> Detail? {
  opaque

  interval = try hand.interval_at(moment)
  phases.at(
    interval.value.posture.phases(aspect),
    interval.end - interval.start,
    moment - interval.start,
  )
}

fn add_phases(edit cells: List<Cell>, details: Phases<Detail>, start: Int, end: Int) {
  proved require start < end, is_in_order(cells), cells.all(cell => cell.end <= start)
  claim is_in_order(cells) and cells.all(cell => cell.end <= end)
  claim every moment: Int {
    if moment < start { details_at(cells, moment) == details_at(old cells, moment) }
  }

  claim every moment in start..end {
    is_just(details_at(cells, moment), phases.at(details, end - start, moment - start))
  }

  length = end - start
  for k, detail in details {
    spec reached = start + phases.start_of(k, details.size, length)

    invariant is_in_order(cells) and cells.all(cell => cell.end <= reached)

    invariant every moment in start..reached {
      is_just(details_at(cells, moment), phases.at(details, length, moment - start))
    }

    cells.push(Cell {
      start: start + phases.offset(k, details.size, length),
      end: start + phases.offset(k + 1, details.size, length),
      value: [detail],
    })
  }
}

// A row with a cell for each interval that has details.
fn tier_row<T: Equal + Copy>(name: Str, values: Tier<T>, details: fn(T) -> List<Detail>) -> Row {
  claim result.name == name and is_in_order(result.cells)
  claim every moment: Int {
    result.at(moment) == if values.at(moment) is some(value) { details(value) } else { [] }
  }

  var cells = values.intervals.map(interval => Cell {
    start: interval.start,
    end: interval.end,
    value: details(interval.value),
  })

  cells.retain(cell => not cell.value.is_empty())
  Row { name, cells }
}
