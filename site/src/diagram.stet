// Lays a graph out for drawing. The states go round a ring, so that no arrow passes through one.
import ./geometry { Point, on_circle }
import ./rules/graph { Graph, Move }
import ./rules/schedule { Gap }
import ./words

// A graph can have thousands of states. Past this many, only those that are asked for are drawn.
const usual_states = 12

// A graph with no more than this is drawn with larger states, closer together.
const few_states = 4

const ring_radius = 190.0
const ring_stretch = 1.28

// How far along its arrow a label may be, with the best places first.
const label_shares = [0.45, 0.38, 0.52, 0.31, 0.59, 0.24, 0.66, 0.17, 0.73]

pub data Node { key state: Size, center: Point }

// All the moves from one state to another share an arrow, whose label lists their gaps. `spots` are
// the points along it where the label could go.
pub data Arrow {
  from: Size,
  to: Size,
  moves: List<Move>,
  line: Text,
  head: Text,
  spots: List<Point>,
  label: Text,
  label_at: Point,
}

pub fn Arrow.label_width(self) -> F64 { 12.0 + 8.0 * F64(@label.size) }

pub data Diagram { nodes: List<Node>, arrows: List<Arrow>, node_radius: F64 }

pub fn Diagram.new(graph: Graph, clearing: Gap, wanted: [Size]) -> Diagram {
  states = untangled(graph, states_to_draw(graph, wanted))
  nodes =
    List.filled_by(states.size, at => Node { state: states[at], center: place(at, states.size) })
  node_radius = if states.size <= few_states { 36.0 } else { min(25.0, 310.0 / F64(states.size)) }
  var diagram = Diagram { nodes, arrows: [], node_radius }
  for from in nodes {
    for to in nodes {
      moves = graph.moves[from.state].filter(move => move.to == to.state)
      if moves.is_empty() { continue }
      label = moves.map(move => words.gap_label(move.gap, clearing)).join(",")
      diagram.arrows.push(
        if from == to {
          diagram.loop_at(from, moves, label)
        } else {
          diagram.link(from, to, moves, label)
        }
      )
    }
  }

  widths = diagram.arrows.map(arrow => arrow.label_width())
  for at in 0..diagram.arrows.size {
    diagram.arrows[at].label_at = diagram.clearest_spot(at, widths)
  }

  diagram
}

pub fn Diagram.is_small(self) -> Bool { @nodes.size <= few_states }

fn states_to_draw(graph: Graph, wanted: [Size]) -> List<Size> {
  var states = Set<Size>()
  states.add(0)
  for state in wanted { states.add(state) }
  for state in 0..graph.states.size {
    if states.size >= usual_states { break }
    states.add(state)
  }

  var ordered = List<Size>()
  for state in states { ordered.push(state) }

  // So many are too slow to untangle, but a route runs round the ring if it's left in its order.
  if ordered.size > usual_states { ordered } else { ordered.sorted() }
}

// The first state is on the left. One that's alone is a little left of the middle.
fn place(at: Int, count: Int) -> Point {
  radius = if count == 1 {
    1.0
  } else if count <= few_states {
    ring_radius * 0.75
  } else {
    ring_radius
  }

  point = on_circle(radius, F64(at) / F64(count) - 0.25)
  Point { x: point.x * ring_stretch, y: point.y }
}

// Swaps states round the ring for as long as that shortens the arrows, so that fewer of them cross.
fn untangled(graph: Graph, take states: List<Size>) -> List<Size> {
  var shortest = tangle(graph, states), has_improved = true
  while has_improved and states.size <= usual_states {
    has_improved = false
    for one in 1..states.size {
      for other in one + 1..states.size {
        states.swap(one, other)
        length = tangle(graph, states)
        if length < shortest {
          (shortest, has_improved) = (length, true)
        } else {
          states.swap(one, other)
        }
      }
    }
  }

  states
}

// How many places round the ring the moves go, in all.
fn tangle(graph: Graph, states: [Size]) -> Int {
  var total = 0
  for from, state in states {
    for move in graph.moves[state] {
      to = states.find(move.to) else continue
      total += min((to - from).abs(), states.size - (to - from).abs())
    }
  }

  total
}

// An arrow bends to its left, which keeps it clear of one that goes the other way. If it passes
// other states, it also bends in toward the middle, away from them.
fn Diagram.link(self, from: Node, to: Node, moves: [Move], label: Str) -> Arrow {
  length = from.center.distance_to(to.center)
  inward = if @are_neighbors(from, to) { 0.0 } else { 0.4 }
  middle = from.center.mix(to.center, 0.5)
  bend = from.center.beside(to.center, length / 2.0, 22.0)
    .plus(Point { x: -middle.x * inward, y: -middle.y * inward })
  start = from.center.toward(bend, @node_radius + 3.0)
  tip = to.center.toward(bend, @node_radius + 4.0)
  spots = label_shares.map(share => start.mix(bend, share).mix(bend.mix(tip, share), share))
  Arrow {
    from: from.state,
    to: to.state,
    moves,
    line: "M{start.written()}Q{bend.written()} {tip.toward(bend, 7.0).written()}",
    head: arrowhead(tip, bend),
    spots,
    label,
    label_at: spots[0],
  }
}

fn Diagram.are_neighbors(self, one: Node, other: Node) -> Bool {
  places_apart = ((@nodes.find(one) else 0) - (@nodes.find(other) else 0)).abs()
  places_apart == 1 or places_apart == @nodes.size - 1
}

// Where an arrow's label is least likely to be taken for another's.
fn Diagram.clearest_spot(self, at: Size, widths: [F64]) -> Point {
  arrow = @arrows[at]
  arrow.spots.min_by(spot => @crowding(spot, at, widths)) else arrow.label_at
}

fn Diagram.crowding(self, spot: Point, own: Size, widths: [F64]) -> Int {
  var total = 0
  for at, other in @arrows {
    if at == own { continue }
    (across, down) = ((other.label_at.x - spot.x).abs(), (other.label_at.y - spot.y).abs())
    reach = (widths[at] + widths[own]) / 2.0
    if at < own and across < reach + 4.0 and down < 24.0 { total += 3 }
    if other.spots.any(point => point.distance_to(spot) < 18.0) { total += 1 }
  }

  total
}

// A move that stays in its state loops round on the outside of the ring.
fn Diagram.loop_at(self, node: Node, moves: [Move], label: Str) -> Arrow {
  center = node.center
  out = center.plus(center)
  leave = center.beside(out, @node_radius + 50.0, 42.0)
  come_back = center.beside(out, @node_radius + 50.0, -42.0)

  // A long label has no room between the state and the edge, so it goes on the loop's side.
  label_at = if moves.size > 2 {
    center.beside(out, @node_radius + 10.0, -@node_radius - 14.0)
  } else {
    center.toward(out, @node_radius + 36.0)
  }

  start = center.toward(leave, @node_radius + 3.0)
  tip = center.toward(come_back, @node_radius + 4.0)
  end = tip.toward(come_back, 7.0)
  Arrow {
    from: node.state,
    to: node.state,
    moves,
    line: "M{start.written()}C{leave.written()} {come_back.written()} {end.written()}",
    head: arrowhead(tip, come_back),
    spots: [label_at],
    label,
    label_at,
  }
}

fn arrowhead(tip: Point, behind: Point) -> Text {
  (left, right) = (tip.beside(behind, 10.0, 4.5), tip.beside(behind, 10.0, -4.5))
  "M{tip.written()}L{left.written()}L{right.written()}Z"
}
