import ./helpers { drawn }

fn forbidden(pattern: Pattern) -> List<Int> {
  List.filled_by(20, i => i + 1).filter(gap => pattern.forbids(gap))
}

test "a gap is forbidden when it's the distance between two cells of one row" {
  expect forbidden(drawn(["#....#.#", ".#.#....", "..#.#.#."])) == [2, 4, 5, 7]
  expect forbidden(drawn(["#..", ".#.", "..#"])) == []
  expect forbidden(drawn(["#.............#"])) == [14]
  expect forbidden(drawn([])) == []
}

test "a forbidden gap names every pair of cells behind it" {
  expect drawn(["#..#..", ".#.#.#"]).clashes(2)
    == [Clash { row: 1, early: 1, late: 3 }, Clash { row: 1, early: 3, late: 5 }]
}

test "the span leaves out blank steps at either end" {
  expect drawn(["..#...", "....#."]).span() == 3
  expect drawn(["...."]).span() == 0
}

test "the busiest row is the first with the most cells" {
  expect drawn(["#...", ".##.", "#..#"]).busiest() == 1
  expect drawn(["....", "...."]).busiest() is none
}

test "a row's cells are shared among its units" {
  expect drawn(["#####", "###.."], counts: [2, 1]).busiest() == 1
  expect drawn(["##...", "#####"], counts: [1, 2]).busiest() == 1
  expect drawn(["#....", "###.."], counts: [1, 3]).busiest() == 0
}
