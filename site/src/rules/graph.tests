import ./blocking { blocked_gaps }
import ./pattern { max_span }
import ./helpers { drawn, graph_of, shares_equipment }

fn described(graph: Graph) -> List<Text> {
  List.filled_by(graph.states.size, at => {
    blocked = blocked_gaps(graph.states[at]).map(gap => "{gap}").join(",")
    moves = graph.moves[at].map(move => "{move.gap}>{move.to}").join(" ")
    "[{blocked}] {moves}"
  })
}

// This is the worked example in Hwang's Advanced Computer Architecture.
fn textbook() -> Graph { graph_of(drawn(["#....#.#", ".#.#....", "..#.#.#."])) }

test "the textbook's batch has the textbook's graph" {
  expect described(textbook())
    == ["[2,4,5,7] 1>1 3>2 6>2 8>0", "[1,2,3,4,5,6,7] 8>0", "[1,2,4,5,7] 3>2 6>2 8>0"]
}

test "with no forbidden gap there's one state, which every gap leads back to" {
  graph = graph_of(drawn(["#.", ".#"]))
  expect described(graph) == ["[] 1>0"]
  expect graph.move(0, 30) == Move { from: 0, gap: 1, to: 0 }
}

test "a route may take some starts to reach its cycle" {
  (enter, stay) = (Move { from: 0, gap: 3, to: 2 }, Move { from: 2, gap: 3, to: 2 })
  route = textbook().route([3]) else panic("3 is safe")
  expect route == Route { lead_in: [enter], cycle: [stay] }
  expect [0, 1, 9].map(batch => route.move_after(batch)) == [enter, stay, stay]
}

test "the graph has the safe rhythms, and no others" (pattern: Pattern, rhythm: Rhythm) {
  route = graph_of(pattern).route(rhythm)
  expect (route is none) == shares_equipment(pattern, rhythm)
}

test "a route follows its rhythm through the graph, long after it has closed" (
  pattern: Pattern,
  rhythm: Rhythm,
) {
  blocking = Blocking(pattern)
  graph = Graph(blocking)
  route = graph.route(rhythm) else return
  var state = blocking.first()
  for batch in 0..3 * rhythm.size + max_span {
    move = route.move_after(batch)
    gap = rhythm[batch % rhythm.size]
    expect graph.states[move.from] == state and move.gap == min(gap, blocking.clearing)
    state = blocking.after(state, gap)
  }
}
