// The proofs stop at the rules' files. These tests follow made-up batches from storage to the
// screen, and compare what's shown with a plain model that books every cell.
import random
import test_tabs { BrowserTab, css }
import ./page_helpers {
  best_rhythm, forbidden, lane_of, numbers, tab_with, wait_for_worker, wait_in_unit,
}
import ./rules/helpers { lettered, recipe_of, shares_equipment, stretched, written }
import ./rules/pattern { Count, Pattern, TimedRow }
import ./rules/recipe { Step, Wait, min_steps }

with test_tabs

// The earlier cell of each pair in this row that's this far apart, if the row has just one unit.
fn pairs(row: TimedRow, gap: Int) -> List<Int> {
  if row.count > 1 { return [] }
  List
    .filled_by(row.cells.size, step => step)
    .filter(step => row.cells[step] and row.cells.get(step + gap) == true)
}

// A row's line on the grid, which comes after the line of headings.
fn line(row: Int) -> Text { ".sheet .line:nth-child({row + 2})" }

fn expect_grid(tab: BrowserTab, model: Pattern) {
  for row, timed in model.rows {
    expect tab.count(css("{line(row)} .cell")) == timed.cells.size
    for time, is_used in timed.cells {
      cell = "{line(row)} .cell:nth-child({time + 1})"
      expect tab.count(css("{cell}.held, {cell}[aria-pressed=true]")) == Int(is_used)
    }
  }
}

// Each of a gap's links has to run from the middle of one of its cells to the middle of the other.
fn expect_gaps(tab: BrowserTab, model: Pattern) {
  gaps = List
    .filled_by(14, at => at + 1)
    .filter(gap => model.rows.any(row => not pairs(row, gap).is_empty()))
  expect forbidden(tab) == gaps.map(gap => "{gap}").join(" ")
  for gap in gaps {
    tab.click("Gap {gap}, forbidden")
    for row, timed in model.rows {
      expect tab.texts(css("{line(row)} .clash-link")) == pairs(timed, gap).map(_ => "{gap}")
      for at, early in pairs(timed, gap) {
        link =
          tab.bounding_box(css("{line(row)} .clash-link:nth-child({timed.cells.size + at + 1})"))
        expect (link.x - middle_of(tab, row, early)).abs() < 2.0
        expect (link.x + link.width - middle_of(tab, row, early + gap)).abs() < 2.0
      }
    }
  }
}

fn middle_of(tab: BrowserTab, row: Int, time: Int) -> F64 {
  cell = tab.bounding_box(css("{line(row)} .cell:nth-child({time + 1})"))
  cell.x + cell.width / 2.0
}

fn expect_overlay(tab: BrowserTab, model: Pattern, rhythm: Rhythm) {
  length = max(40, 2 * rhythm.sum() + 1)
  for row, timed in model.rows {
    expect tab.count(css("#lane-{row} .lane")) == timed.count
    for letter in 0..timed.count {
      var cells = List<(Size, Int)>()
      for time, holders in lettered(timed, rhythm, length) {
        if holders[letter] is some(batch) { cells.push((batch, time)) }
      }

      expect lane_of(tab, row, letter: letter)
        == cells.sorted().map(((batch, time)) => "{time + 1}:{batch + 1}")
    }
  }
}

fn expect_wheel(tab: BrowserTab, model: Pattern, rhythm: Rhythm) {
  batches = tab.count(css(".wheel .start"))
  cells = model.rows.sum(row => row.cells.count(is_used => is_used))
  expect batches > 0 and batches % rhythm.size == 0
  expect tab.texts(css(".wheel .period")) == ["{batches / rhythm.size * rhythm.sum()}"]
  expect tab.count(css(".wheel .taken")) == batches * cells
}

// Each row has from one to three cells, and up to `more` besides, since a crowded grid only ever
// has a steady rhythm.
fn sparse_rows(edit rng: random.Rng, steps: Size, more: Size = 0) -> List<Text> {
  var rows = List<Text>()
  for _ in 0..3 {
    var cells = List.filled(steps, false)
    for _ in 0..2 + more + rng.below(2) { cells[rng.below(steps)] = true }
    rows.push(written(cells))
  }

  rows
}

// A run in Chromium takes a second or two, so the batches come from a few seeds.
test "the page agrees with the model, once one of its listed pauses is put to use, with and without a tank" {
  set_time_limit(3m)
  seed = each(0..11)
  var rng = random.new(seed)
  steps = min_steps + seed
  rows = sparse_rows(edit rng, steps)
  var waits = List<Wait>.filled(steps - 1, 0)
  for _ in 0..3 { waits[rng.below(waits.size)] = 1 + rng.below(3) }
  tab = tab_with(recipe_of(rows, waits))
  wait_for_worker()

  (labels, averages) = (tab.texts(css(".pauses .name")), tab.texts(css(".pauses .figure")))
  choice = rng.below(labels.size)
  tab.click("Use {labels[choice]}")
  expect tab.texts(css("#best-average")) == [averages[choice]]
  pauses = pauses_in(labels[choice])
  for step in pauses { expect pauses.count(other => other == step) <= waits[step] }

  expect_page(tab, stretched(rows, pauses))

  // The first pause then loses its tank, and any at other places keep theirs.
  after = pauses.first() else return
  wait_in_unit(tab, [after + 1])
  expect_page(tab, stretched(rows, pauses, in_unit: [after]))
}

test "the page agrees with the model when its rows have 1, 2 and 3 units, and a batch waits in them" {
  set_time_limit(3m)
  seed = each(0..6)
  var rng = random.new(seed)
  steps = 5 + seed
  rows = sparse_rows(edit rng, steps, more: 2)
  counts = List.filled_by(3, row => Count(1 + (row + seed) % 3))
  after = Step(rng.below(steps - 1))
  waits = List.filled_by(steps - 1, step => Wait(if step == after { 2 } else { 0 }))
  tab = tab_with(recipe_of(rows, waits, in_unit: [after], counts: counts, pauses: [after, after]))
  expect_page(tab, stretched(rows, [after, after], in_unit: [after], counts: counts))
}

fn expect_page(tab: BrowserTab, model: Pattern) {
  rhythm = best_rhythm(tab)
  expect not shares_equipment(model, rhythm)
  expect_grid(tab, model)
  expect_gaps(tab, model)
  expect_overlay(tab, model, rhythm)
  expect_wheel(tab, model, rhythm)
}

// Reads a label such as "2 steps after step 2 and 1 step after step 5".
fn pauses_in(label: Str) -> List<Step> {
  var pauses = List<Step>()
  if label == "No pause" { return pauses }
  for part in label.replace(" and ", ", ").split(',') {
    words = part.words().list()
    pauses.grow_by(numbers(words[0])[0], Step(numbers(words[4])[0] - 1))
  }

  pauses
}
