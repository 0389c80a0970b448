import ./pattern { Pattern, Row }

// Makes a pattern from rows such as "#..#".
pub fn drawn(rows: [Str]) -> Pattern {
  Pattern { rows: rows.map(row => Row(row.bytes.map(cell => cell == '#'))) }
}
