import ./pattern { Pattern, Row }
import ./schedule { Rhythm }

// Makes a pattern from rows such as "#..#".
pub fn drawn(rows: [Str]) -> Pattern {
  Pattern { rows: rows.map(row => Row(row.bytes.map(cell => cell == '#'))) }
}

// A plain model of the plant, which knows nothing of gaps. It starts batch after batch, for well
// over two rounds, and books every cell of each.
pub fn shares_equipment(pattern: Pattern, rhythm: Rhythm) -> Bool {
  var booked = Set<(Int, Int)>(), time = 0
  for batch in 0..2 * rhythm.size + 20 {
    for unit, row in pattern.rows {
      for step, is_used in row {
        if not is_used { continue }
        if booked.has((unit, time + step)) { return true }
        booked.add((unit, time + step))
      }
    }

    time += rhythm[batch % rhythm.size]
  }

  false
}
