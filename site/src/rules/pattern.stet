// One batch's use of the equipment, and the gaps between starts that it forbids.

// The most steps that a batch can take, with its pauses. Each one more can double the number of
// states that have to be searched.
pub const max_span = 15

// The most units that one row can have.
pub const max_units = 3

// How many identical units a row has.
pub type Count = Int where 1 <= it <= max_units

// The grid's rows, laid out in time. Each has a cell for every step of time, including those of a
// pause, which is true if it's painted or held. Rows and cells count from 0.
pub data Pattern { rows: List<TimedRow> }
pub data TimedRow { cells: Cells, count: Count = 1 }
pub type Cells = List<Bool> where it.size <= max_span

// Whether a batch needs this row, this many steps after its start.
pub spec fn needs(pattern: Pattern, row: Int, step: Int) -> Bool {
  0 <= row < pattern.rows.size
    and 0 <= step < pattern.rows[row].cells.size
    and pattern.rows[row].cells[step]
}

pub fn Pattern.uses(self, row: Size, step: Int) -> Bool {
  claim result == needs(self, row, step)

  @rows.get(row) is some(timed) and timed.cells.get(step) == true
}

// Whether two batches that start this far apart would ever need a row's only unit in the same step.
pub spec fn collides(pattern: Pattern, gap: Int) -> Bool {
  any row in 0..pattern.rows.size {
    pattern.rows[row].count == 1 and any step in 0..max_span {
      needs(pattern, row, step) and needs(pattern, row, step + gap)
    }
  }
}

// Two cells, each painted or held, in a row of one unit. The first batch is at the `late` one just
// as the second reaches the `early` one.
pub data Clash { row: Size, early: Size, late: Size }

// Every pair of cells that rules this gap out, from the top left.
pub fn Pattern.clashes(self, gap: Size) -> List<Clash> {
  claim result.is_empty() == not collides(self, gap)
  claim every clash in result {
    needs(self, clash.row, clash.early)
      and needs(self, clash.row, clash.late)
      and clash.late - clash.early == gap
      and @rows[clash.row].count == 1
  }

  claim every row in 0..@rows.size {
    every early in 0..max_span {
      if @rows[row].count == 1 and needs(self, row, early) and needs(self, row, early + gap) {
        any clash in result { clash.row == row and clash.early == early }
      }
    }
  }

  var found = List<Clash>()
  for row in 0..@rows.size {
    if @rows[row].count > 1 { continue }
    for early in 0..max_span {
      if @uses(row, early) and @uses(row, early + gap) {
        found.push(Clash { row, early, late: early + gap })
      }
    }
  }

  found
}

pub fn Pattern.forbids(self, gap: Size) -> Bool {
  claim result == collides(self, gap)

  not @clashes(gap).is_empty()
}

// For how many steps one batch keeps a unit of this row busy.
pub fn TimedRow.load(self) -> Int { @cells.count(is_used => is_used) }

// The average gap at which none of this row's units would ever be idle.
pub fn TimedRow.load_per_unit(self) -> F64 { F64(@load()) / F64(@count) }

// The steps from the row's first cell to its last.
pub fn TimedRow.reach(self) -> Int {
  claim every late, is_used in @cells {
    every early in 0..late {
      if @cells[early] and is_used { late - early <= result }
    }
  }

  first = @cells.find(true) else return 0
  (@cells.find_last_where(is_used => is_used) else first) - first
}

// Whether this row can block a start though it forbids no gap. Batches that are in it together are
// each at a different cell, so it takes more cells than units.
pub fn TimedRow.can_be_crowded(self) -> Bool { 1 < @count < @load() }

// The first of the rows that have the greatest load for each unit, or none if nothing is painted.
pub fn Pattern.busiest(self) -> Size? {
  loads = @rows.map(row => row.load_per_unit())
  most = try loads.max()
  if most > 0.0 { loads.find(most) } else { none }
}

// The steps from the first cell that's painted or held to the last, counting both.
pub fn Pattern.span(self) -> Int {
  first = @rows.filter_map(row => row.cells.find(true)).min() else return 0
  last = @rows.filter_map(row => row.cells.find_last_where(is_used => is_used)).max() else return 0
  last - first + 1
}
