// The edits of a recipe's rows: their paint, their names and their numbers of units.
part of recipe

// Paints or clears the block of cells that has these two corners.
pub fn Recipe.paint(edit self, from: Cell, to: Cell, is_painted: Bool) {
  claim @waits == old @waits and @pauses == old @pauses and @tanks == old @tanks
  claim @rows.size == old @rows.size and has_same_counts(@rows, old @rows)
  claim every row in 0..@rows.size {
    every step in 0..=@waits.size {
      is_inside = (from.row <= row <= to.row or to.row <= row <= from.row)
        and (from.step <= step <= to.step or to.step <= step <= from.step)
      has_paint(self, row, step)
        == if is_inside { is_painted } else { has_paint(old self, row, step) }
    }
  }

  steps = List.filled_by(@step_count(), step => Step(step))
  for at, edit row in @rows {
    if not is_between(at, from.row, to.row) { continue }
    row.steps = steps.filter(step => if is_between(step, from.step, to.step) {
      is_painted
    } else {
      row.steps.has(step)
    })
  }
}

fn is_between(value: Int, one: Int, other: Int) -> Bool {
  min(one, other) <= value <= max(one, other)
}

pub fn Recipe.add_row(edit self) {
  claim @rows.size == min(old @rows.size + 1, max_rows)
  claim @rows[..old @rows.size] == old @rows
  claim every added in @rows[old @rows.size..] { added.count == 1 }
  claim @waits == old @waits and @pauses == old @pauses and @tanks == old @tanks
  claim every row in 0..max_rows {
    every step in 0..max_steps { has_paint(self, row, step) == has_paint(old self, row, step) }
  }

  if @rows.size == max_rows { return }
  var number = @rows.size + 1
  while is_taken(@rows, "Unit {number}") { number += 1 }
  @rows.push(Row { name: "Unit {number}" })
}

pub fn Recipe.remove_row(edit self, row: Size) {
  claim @waits == old @waits and @pauses == old @pauses and @tanks == old @tanks
  claim if old @rows.size > max(row, 1) {
    @rows == (old @rows)[..row] + (old @rows)[row + 1..]
  } else {
    @rows == old @rows
  }

  if @rows.size > 1 and row < @rows.size { @rows.remove(row) }
}

// Returns false if another row has the name. A row may respell its own.
pub fn Recipe.rename_row(edit self, row: Size, name: Name) -> Bool {
  claim result == every at, other in old @rows { at == row or not is_same_name(other.name, name) }
  claim @waits == old @waits and @pauses == old @pauses and @tanks == old @tanks
  claim @rows.map(it => it.steps) == (old @rows).map(it => it.steps)
  claim has_same_counts(@rows, old @rows)
  claim every at, renamed in @rows {
    renamed.name == if result and at == row { name } else { (old @rows)[at].name }
  }

  for at, other in @rows {
    if at != row and is_same_name(other.name, name) { return false }
  }

  if row < @rows.size { @rows[row].name = name }
  true
}

pub fn Recipe.set_count(edit self, row: Size, count: Count) {
  claim identical(self, Recipe { ..old self, rows: @rows }) and @rows.size == old @rows.size
  claim every at, was in old @rows {
    @rows[at] == if at == row { Row { ..was, count } } else { was }
  }

  if row < @rows.size { @rows[row].count = count }
}

spec fn has_same_counts(rows: [Row], others: [Row]) -> Bool {
  rows.size == others.size and every at, row in rows { row.count == others[at].count }
}
