import random
import test_tabs { BrowserTab, css, open_tab }
import ./page_helpers { store, tab_with, tab_with_long_rhythm, tab_with_reactors }
import ./rules/blocking { Blocking }
import ./rules/helpers { forbidding, graph_of, recipe_of, written }

with test_tabs

fn has_arrow(tab: BrowserTab, emphasis: Str, name: Str) -> Bool {
  tab.count(css(".label.{emphasis}[aria-label='{name}']")) == 1
}

test "the best rhythm is a loop in the graph, which takes two starts to reach" {
  tab = open_tab("/")
  expect tab.texts(css(".dial")).sorted() == ["A", "B", "C", "D", "E", "F", "G", "H"]
  for name in ["A to B after 2", "B to G after 3"] { expect has_arrow(tab, "lead_in", name) }
  for name in ["G to E after 5", "E to C after 3", "C to H after 2", "H to G after 3"] {
    expect has_arrow(tab, "cycle", name)
  }

  expect tab.count(css(".arrow.cycle")) == 4
}

test "the bold loop follows the rhythm that's chosen" {
  tab = open_tab("/")
  tab.click("As soon as safe")
  expect tab.texts(css(".on-cycle")).sorted() == ["A", "B", "F"]
  expect has_arrow(tab, "cycle", "F to A after 8+")
}

test "a state says what it blocks, and its moves can be followed" {
  tab = open_tab("/")
  expect tab.is_visible("State A blocks 1, 6 and 7. Next start:")

  // Three steps on, the 6 and the 7 have become 3 and 4.
  tab.click("3 → C")
  expect tab.is_visible("State C blocks 1, 3, 4, 6 and 7. Next start:")
  expect tab.count(css("[aria-label='State C'] .blocked")) == 5
  expect tab.count(css("[aria-label='State C'] path:nth-of-type(2).blocked")) == 0
  expect tab.texts(css(".next-moves button")) == ["2 → H", "5 → E", "8+ → A"]
  tab.click("State F")
  expect tab.texts(css(".next-moves button")) == ["8+ → A"]
}

test "a picked state that new paint does away with is dropped" {
  tab = open_tab("/")
  tab.click("State H")
  tab.click("Glycol pump, step 8")
  expect tab.is_visible("State A blocks 1 and 6. Next start:")
}

test "a large graph says that only part of it is drawn" {
  tab = open_tab("/")
  expect tab.has_text(css("#state-count"), "8 states in all.")
  for name in ["Paste mixer", "Esterifier", "Polycondenser", "Pelletizer", "Transfer pump"] {
    tab.click("Remove {name}")
  }

  // With only gap 7 forbidden, any of the 6 gaps below it may be blocked as well.
  expect tab.has_text(css("#state-count"), "12 of 64 states are drawn")
  expect tab.count(css(".dial")) == 12
}

test "a state's arrow back to the first is drawn once the state is picked" {
  tab = open_tab("/")
  expect not has_arrow(tab, "plain", "C to A after 8+")
    and has_arrow(tab, "plain", "C to E after 5")
  tab.click("State C")
  expect has_arrow(tab, "picked", "C to A after 8+")
}

test "a short gap that leads back to the first state is drawn" {
  tab = tab_with(recipe_of(["#.#.....", "#......#"], List.filled(7, 0), names: ["Pump", "Still"]))
  expect has_arrow(tab, "plain", "A to A after 5,8+")
}

test "every safe gap between drawn states is on an arrow, unless the note accounts for it" {
  set_time_limit(2m)
  tab = open_tab("/")
  var rng = random.new(1)
  for _ in 0..12 {
    pattern = forbidding((1 << rng.below(6)) | (1 << rng.below(8)) | (1 << (6 + rng.below(5))))
    rows = pattern.rows.map(row => written(row.cells).pad_end(12, '.'))
    store(tab, recipe_of(rows.map(row => row[..]), List.filled(11, 0)))
    (drawn, clearing) = (tab.texts(css(".dial")), Blocking(pattern).clearing)
    expect tab.has_text(css("#state-count"), "a gap of {clearing} or more leads back to A")
    for move in graph_of(pattern).moves.flat_map(moves => moves) {
      (from, to) = (words.state_name(move.from), words.state_name(move.to))
      if move.gap == clearing or not drawn.has(from) or not drawn.has(to) { continue }
      gaps = tab.texts(css(".label[aria-label^='{from} to {to} after'] tspan"))
      expect gaps.has("{move.gap}") or gaps.has(",{move.gap}")
    }
  }
}

test "a state blocks the gaps that would overfill a row of several units" {
  tab = tab_with_reactors(2)
  expect tab.is_visible("State A blocks 7. Next start:")
  tab.click("1 → B")
  expect tab.is_visible("State B blocks 1, 2, 3, 6 and 7. Next start:")
  expect tab.count(css("[aria-label='State B'] .blocked")) == 5 and tab.is_visible("8+ → A")
}

test "a loop that's too long is drawn in part, and the page says so" {
  note = "The rhythm's loop is too long to draw whole."
  tab = tab_with_long_rhythm()
  expect tab.has_text(css("#state-count"), note) and tab.count(css(".dial")) == 49
  tab.click("One steady gap")
  expect not tab.has_text(css("#state-count"), note)
}
