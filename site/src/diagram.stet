// Lays a graph out for drawing. The states go round a ring, so that no arrow passes through one.
import ./geometry { Point, on_circle }
import ./rules/graph { Graph, Move }

// A graph can have thousands of states. Past this many, only those that are asked for are drawn.
const usual_states = 12

const ring_radius = 172.0
const ring_stretch = 1.42

pub data Node { key state: Size, center: Point }

// All the moves from one state to another share an arrow.
pub data Arrow { from: Size, to: Size, moves: List<Move>, line: Text, head: Text, label_at: Point }

pub data Diagram { nodes: List<Node>, arrows: List<Arrow>, node_radius: F64 }

pub fn Diagram.new(graph: Graph, wanted: [Size]) -> Diagram {
  states = untangled(graph, states_to_draw(graph, wanted))
  nodes =
    List.filled_by(states.size, at => Node { state: states[at], center: place(at, states.size) })
  var diagram = Diagram { nodes, arrows: [], node_radius: min(25.0, 400.0 / F64(states.size)) }
  for from in nodes {
    for to in nodes {
      moves = graph.moves[from.state].filter(move => move.to == to.state)
      if moves.is_empty() { continue }
      diagram.arrows.push(
        if from == to { diagram.loop_at(from, moves) } else { diagram.link(from, to, moves) }
      )
    }
  }

  diagram
}

fn states_to_draw(graph: Graph, wanted: [Size]) -> List<Size> {
  var states = Set<Size>()
  states.add(0)
  for state in wanted { states.add(state) }
  for state in 0..graph.states.size {
    if states.size >= usual_states { break }
    states.add(state)
  }

  var ordered = List<Size>()
  for state in states { ordered.push(state) }
  ordered.sorted()
}

// The first state is on the left. One that's alone is a little left of the middle.
fn place(at: Int, count: Int) -> Point {
  radius = if count == 1 { 1.0 } else if count == 2 { ring_radius / 2.0 } else { ring_radius }
  point = on_circle(radius, F64(at) / F64(count) - 0.25)
  Point { x: point.x * ring_stretch, y: point.y }
}

// Swaps states round the ring for as long as that shortens the arrows, so that fewer of them cross.
fn untangled(graph: Graph, take states: List<Size>) -> List<Size> {
  var shortest = tangle(graph, states), has_improved = true
  while has_improved and states.size <= usual_states {
    has_improved = false
    for one in 1..states.size {
      for other in one + 1..states.size {
        states.swap(one, other)
        length = tangle(graph, states)
        if length < shortest {
          (shortest, has_improved) = (length, true)
        } else {
          states.swap(one, other)
        }
      }
    }
  }

  states
}

// How many places round the ring the moves go, in all. Every state has a move back to the first,
// so those make no difference.
fn tangle(graph: Graph, states: [Size]) -> Int {
  var total = 0
  for from, state in states {
    for move in graph.moves[state] {
      to = states.find(move.to) else continue
      total += min((to - from).abs(), states.size - (to - from).abs())
    }
  }

  total
}

// An arrow bends to its left, which keeps it clear of one that goes the other way.
fn Diagram.link(self, from: Node, to: Node, moves: [Move]) -> Arrow {
  length = from.center.distance_to(to.center)
  bend = from.center.beside(to.center, length / 2.0, 12.0 + length / 25.0)
  start = from.center.toward(bend, @node_radius + 3.0)
  tip = to.center.toward(bend, @node_radius + 4.0)
  spots = [0.4, 0.3, 0.5, 0.22, 0.6, 0.7].map(
    share => start.mix(bend, share).mix(bend.mix(tip, share), share)
  )
  Arrow {
    from: from.state,
    to: to.state,
    moves,
    line: "M{start.written()}Q{bend.written()} {tip.toward(bend, 7.0).written()}",
    head: arrowhead(tip, bend),
    label_at: spots.first_where(spot => @has_room_at(spot)) else spots[0],
  }
}

fn Diagram.has_room_at(self, spot: Point) -> Bool {
  @arrows.all(arrow => arrow.label_at.distance_to(spot) > 24.0)
}

// A move that stays in its state loops round on the outside of the ring.
fn Diagram.loop_at(self, node: Node, moves: [Move]) -> Arrow {
  center = node.center
  out = center.plus(center)
  (leave, come_back) =
    (center.beside(out, @node_radius + 42.0, 36.0), center.beside(out, @node_radius + 42.0, -36.0))
  start = center.toward(leave, @node_radius + 3.0)
  tip = center.toward(come_back, @node_radius + 4.0)
  Arrow {
    from: node.state,
    to: node.state,
    moves,
    line: "M{start.written()}C{leave.written()} {come_back.written()} {tip.toward(come_back, 7.0).written()}",
    head: arrowhead(tip, come_back),
    label_at: center.toward(out, @node_radius + 33.0),
  }
}

fn arrowhead(tip: Point, behind: Point) -> Text {
  "M{tip.written()}L{tip.beside(behind, 10.0, 4.5).written()}L{tip.beside(behind, 10.0, -4.5).written()}Z"
}
