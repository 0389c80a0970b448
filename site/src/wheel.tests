import test_tabs { css, open_tab }
import ./page_helpers { tab_with, tab_with_long_rhythm, tab_with_reactors }
import ./rules/helpers { recipe_of }

test "the wheel has a whole round, with the cells that run past its end wrapped round"
    with test_tabs {
  tab = open_tab("/")
  expect tab.texts(css(".wheel text")) == ["1", "2", "3", "4", "13", "steps"]
  expect tab.count(css(".wheel .taken")) == 4 * 13

  // The fourth batch starts at time 10, so its last cell is at time 20, which is 7 in the next
  // round.
  expect tab.attribute(css(".wheel .taken:last-child"), "d") == sector(35.0, 7, 13, 0.6)
}

test "a short round is repeated to fill the wheel" with test_tabs {
  tab = open_tab("/")
  tab.click("Try it")
  expect tab.texts(css(".wheel text")) == ["1", "2", "3", "4", "5", "10", "steps"]
  expect tab.has_text(css(".wheel"), "5 rounds")
}

test "a batch's dot is beside the step in which it starts" with test_tabs {
  tab = open_tab("/")

  // The fourth is 10.5 thirteenths of the way round a circle of radius 112.
  dot = css(".wheel .start.batch-3 circle")
  (x, y) = (tab.attribute(dot, "cx") else "", tab.attribute(dot, "cy") else "")
  expect x.starts_with("-104.7") and y.starts_with("-39.7")
}

test "every cell of the wheel is where its batch's start puts it" with test_tabs {
  tab = tab_with(recipe_of(["#.#"], [0, 0], names: ["Pump"]))

  // Gaps of 1 and 3 fill the one ring in three rounds. Its 12 empty cells are drawn first.
  for at, time in [0, 2, 1, 3, 4, 6, 5, 7, 8, 10, 9, 11] {
    cell = css(".wheel .taken.batch-{at / 2}:nth-child({13 + at})")
    expect tab.attribute(cell, "d") == sector(65.0, time, 12, 0.6)
  }
}

test "each unit has a named ring, and a visit stays on it across the top" with test_tabs {
  tab = tab_with_reactors(3)
  expect tab.texts(css("#rings"))
    == ["From the outside in: Pump, Reactor A, Reactor B, Reactor C and Filter."]

  // A batch starts every 2 steps, and the reactors take turns, so the rounds come in threes.
  expect tab.has_text(css(".wheel"), "6 rounds") and tab.texts(css(".wheel .period")) == ["12"]
  for batch in 0..6 {
    for step in 1..=5 {
      cell = css(".wheel .taken:nth-child({5 * 12 + 8 * batch + 2 + step})")
      radius = 79.0 - 14.0 * F64(batch % 3)
      expect tab.attribute(cell, "d") == sector(radius, (2 * batch + step) % 12, 12, 0.6)
    }
  }
}

test "a long round has every cell once, in a few shapes" with test_tabs {
  tab = tab_with_long_rhythm()
  expect tab.count(css(".wheel .ring")) == 8 and tab.count(css(".wheel path")) == 6
  shapes =
    List.filled_by(6, color => tab.attribute(css(".taken.batch-{color}"), "d") else "").join("")
  cells = shapes.split('M').list()[1..]
  expect tab.count(css(".wheel .start")) == 101
  expect cells.size == 101 * 14 and Set.of(cells).size == cells.size
}
