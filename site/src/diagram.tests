import ./rules/blocking { Blocking }
import ./rules/helpers { forbidding, graph_of }

// Gap g is forbidden just if bit g - 1 of `gaps` is on.
fn diagram_forbidding(gaps: Int, wanted: [Size] = []) -> Diagram {
  blocking = Blocking(forbidding(gaps))
  Diagram(Graph(blocking), blocking.clearing, wanted)
}

test "every move between two drawn states is on the arrow that joins them" (gaps: u8) {
  graph = graph_of(forbidding(gaps))
  diagram = diagram_forbidding(gaps)
  drawn = diagram.nodes.map(node => node.state)
  expect drawn.sorted() == List.filled_by(min(graph.states.size, 12), state => state)
  expect diagram.arrows.flat_map(arrow => arrow.moves).sorted_by(move => (move.from, move.gap))
    == graph.moves.flat_map(
      moves => moves.filter(move => drawn.has(move.from) and drawn.has(move.to))
    )
  for arrow in diagram.arrows {
    expect arrow.moves.all(move => move.from == arrow.from and move.to == arrow.to)
    expect not arrow.line.contains("NaN") and not arrow.head.contains("NaN")
  }
}

test "states that are asked for are drawn, and none overlaps another" {
  count = each(1..=32)
  wanted = List.filled_by(count, at => Size(100 + at))
  diagram = diagram_forbidding(1 << 9, wanted: wanted)
  expect wanted.all(state => diagram.nodes.any(node => node.state == state))
  for one in diagram.nodes {
    for other in diagram.nodes {
      expect one == other or one.center.distance_to(other.center) > 2.0 * diagram.node_radius
    }
  }
}

test "no arrow passes through a state on its way" (gaps: u8) {
  diagram = diagram_forbidding(gaps)
  for arrow in diagram.arrows {
    for node in diagram.nodes.filter(node => node.state != arrow.from and node.state != arrow.to) {
      expect arrow.spots.all(spot => spot.distance_to(node.center) > diagram.node_radius + 5.0)
    }
  }
}

// The point that an SVG path moves to first.
fn first_point(path: Str) -> Point {
  numbers = path.replace("M", " ").replace("L", " ").words().list()
  Point { x: numbers[0].to_float() else panic("no x"), y: numbers[1].to_float() else panic("no y") }
}

test "an arrow's head touches the state that it leads to" (gaps: u8) {
  diagram = diagram_forbidding(gaps)
  for arrow in diagram.arrows {
    to = diagram.nodes.first_where(node => node.state == arrow.to) else panic("it isn't drawn")
    expect first_point(arrow.head).distance_to(to.center) < diagram.node_radius + 5.0
  }
}

// Gaps 1, 2, 3 and 11 are forbidden, so each state's arrow back to the first is "8,9,10,12+".
test "long labels cover no others, and stay in the picture" {
  diagram = diagram_forbidding(0b100_0000_0111)
  expect diagram.arrows.any(arrow => arrow.label == "8,9,10,12+" and arrow.label_width() == 92.0)
  for one in diagram.arrows {
    expect one.label_at.x.abs() + one.label_width() / 2.0 < 340.0
    for other in diagram.arrows.filter(other => other != one) {
      expect (one.label_at.y - other.label_at.y).abs() >= 20.0
        or (one.label_at.x - other.label_at.x).abs()
          >= (one.label_width() + other.label_width()) / 2.0
    }
  }
}

test "a long route's states go round the ring in its order" {
  wanted = List.filled_by(20, at => Size(100 - at))
  expect diagram_forbidding(1 << 9, wanted: wanted).nodes[1..].map(node => node.state) == wanted
}
