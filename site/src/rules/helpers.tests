import random
import ./blocking { Blocking }
import ./fastest { solve }
import ./graph { Graph }
import ./pattern { Cells, Count, Pattern, TimedRow, max_span }
import ./recipe { Pauses, Recipe, Row, Step, Wait, with_spare_tanks }
import ./schedule { Rhythm, Schedule }

// Makes a pattern from rows such as "#..#".
pub fn drawn(rows: [Str], counts: [Count] = []) -> Pattern {
  pattern_with(rows.map(row => row.bytes.map(cell => cell == '#')), counts)
}

// A row that has no count has one unit.
fn pattern_with(rows: [List<Bool>], counts: [Count]) -> Pattern {
  Pattern {
    rows: List.filled_by(rows.size, at => TimedRow {
      cells: Cells(rows[at]),
      count: counts.get(at) else 1,
    }),
  }
}

// A plain model of the plant, which knows nothing of gaps. It starts batch after batch, for well
// over two rounds, and books every cell of each, until a row has more than it has units for.
pub fn shares_equipment(pattern: Pattern, rhythm: Rhythm) -> Bool {
  var booked = Map<(Int, Int), Int>(), time = 0
  for batch in 0..2 * rhythm.size + 20 {
    for row, timed in pattern.rows {
      for step, is_used in timed.cells {
        if not is_used { continue }
        edit batches = booked.get_or_insert((row, time + step), 0)
        if batches == timed.count { return true }
        batches += 1
      }
    }

    time += rhythm[batch % rhythm.size]
  }

  false
}

// Each row has only a few cells more than it has units, which gives the most varied rhythms.
pub fn draw_pattern(edit rng: random.Rng) -> Pattern {
  width = 4 + rng.below(max_span - 3)
  var rows = List<TimedRow>()
  for _ in 0..1 + rng.below(4) {
    count = Count(1 + rng.below(3))
    var cells = List.filled(width, false)
    for _ in 0..count + 1 + rng.below(4) { cells[rng.below(width)] = true }
    rows.push(TimedRow { cells: Cells(cells), count })
  }

  Pattern { rows }
}

pub fn fastest(pattern: Pattern) -> Schedule { solve(pattern).best }

pub fn graph_of(pattern: Pattern) -> Graph { Graph(Blocking(pattern)) }

// A pattern that forbids gap g just if bit g - 1 of `set` is on.
pub fn forbidding(set: Int) -> Pattern {
  gaps = List.filled_by(max_span - 1, bit => bit + 1).filter(gap => (set >> (gap - 1)) & 1 == 1)
  pattern_with(gaps.map(gap => List.filled_by(gap + 1, step => step == 0 or step == gap)), [])
}

// Makes a recipe from rows such as "#..#". Those that have no name are "Unit 1", "Unit 2" and so
// on. It has a spare tank wherever it can wait, except after the steps in `in_unit`.
pub fn recipe_of(
  rows: [Str],
  waits: [Wait],
  in_unit: [Step] = [],
  counts: [Count] = [],
  names: [Str] = [],
  pauses: Pauses = [],
) -> Recipe {
  named = List.filled_by(rows.size, at => Row {
    name: names.get(at) else "Unit {at + 1}",
    steps: List.filled_by(rows[at].size, step => Step(step)).filter(step => rows[at][step] == '#'),
    count: counts.get(at) else 1,
  })

  var recipe = with_spare_tanks(Recipe(named, waits))
  for step in in_unit { recipe.set_holder(step, :unit) }
  recipe.use_pauses(pauses)
  if recipe.pauses != pauses { panic("the pauses aren't permitted") }
  recipe
}

// Writes cells out as in "#..#".
pub fn written(cells: [Bool]) -> Text {
  cells.map(is_used => if is_used { "#" } else { "." }).join("")
}

// A plain model of pausing, which knows nothing of columns or timetables. It cuts each row open at
// each pause, from the right, and puts in a cell. That's a copy of the one before it if the batch
// waits in its unit, and is otherwise painted if both of its neighbors are.
pub fn stretched(
  rows: [Text],
  pauses: [Step],
  in_unit: [Step] = [],
  counts: [Count] = [],
) -> Pattern {
  var cut_open = rows.map(row => row.bytes.map(cell => cell == '#'))
  for after in reverse pauses.sorted() {
    for edit row in cut_open {
      is_held = if in_unit.has(after) { row[after] } else { row[after] and row[after + 1] }
      row.insert(after + 1, is_held)
    }
  }

  pattern_with(cut_open, counts)
}

// A plain model of the letters, which gives the batch in each unit at each step before `end`. It
// lists whole visits, sorts them, and books each one in the first unit that's free.
pub fn lettered(row: TimedRow, rhythm: Rhythm, end: Size) -> List<List<Size?>> {
  var visits = List<(Int, Size, Int)>(), start = 0
  for batch in 0..end {
    for step, is_used in row.cells {
      if not is_used or row.cells.get(step - 1) == true { continue }
      length = row.cells[step..].find(false) else (row.cells.size - step)
      visits.push((start + step, batch, length))
    }

    start += rhythm[batch % rhythm.size]
  }

  var booked = List.filled(end, List<Size?>.filled(row.count, none))
  for (first, batch, length) in visits.sorted() {
    if first >= end { break }
    letter = booked[first].find(none) else panic("no unit is free")
    for time in first..min(first + length, end) { booked[time][letter] = batch }
  }

  booked
}

// A plain model of the tanks after a step. It starts batch after batch, for well over two rounds,
// and counts each one in for every step of time that it waits there.
pub fn most_waiting(pauses: [Step], place: Step, rhythm: Rhythm) -> Int {
  var waiting = Map<Int, Int>(), start = 0
  for batch in 0..2 * rhythm.size + 20 {
    var time = start
    for step in 0..=place {
      time += 1
      for _ in pauses.filter(after => after == step) {
        if step == place { waiting.get_or_insert(time, 0) += 1 }
        time += 1
      }
    }

    start += rhythm[batch % rhythm.size]
  }

  waiting.values().max() else 0
}
