// Why `Network.new` gives every arc a place of its own, among those of the node that it leaves.

part of network

spec fn degree(ends: [(Size, Size)], node: Int) -> Int {
  ends.sum(pair => Int(pair.0 == node) + Int(pair.1 == node))
}

spec fn arcs_before(ends: [(Size, Size)], node: Int) -> Int {
  ends.sum(pair => Int(pair.0 < node) + Int(pair.1 < node))
}

spec fn are_first_arcs(ends: [(Size, Size)], first_arcs: [Size]) -> Bool {
  opaque

  first_arcs.size >= 1
    and are_nodes(ends, first_arcs.size - 1)
    and every node, first in first_arcs { first == arcs_before(ends, node) }
}

spec fn is_rising(first_arcs: [Size], arc_count: Int) -> Bool {
  opaque

  every high in 0..first_arcs.size {
    first_arcs[high] <= arc_count and every low in 0..high { first_arcs[low] <= first_arcs[high] }
  }
}

proof fn one_more_node(ends: [(Size, Size)], node: Int) {
  claim arcs_before(ends, node + 1) == arcs_before(ends, node) + degree(ends, node)
  claim arcs_before(ends, node + 1) <= 2 * ends.size
}

proof fn first_arcs_rise(ends: [(Size, Size)], first_arcs: [Size]) {
  require are_first_arcs(ends, first_arcs)
  claim is_rising(first_arcs, 2 * ends.size)
  claim first_arcs[0] == 0 and first_arcs[first_arcs.size - 1] == 2 * ends.size
}

proof fn edge_has_places(ends: [(Size, Size)], first_arcs: [Size], edge: Int) {
  require are_first_arcs(ends, first_arcs), 0 <= edge < ends.size
  claim every node in 0..first_arcs.size - 1 {
    degree(ends[..edge + 1], node)
        == degree(ends[..edge], node) + Int(ends[edge].0 == node) + Int(ends[edge].1 == node)
      and first_arcs[node] + degree(ends[..edge + 1], node) <= first_arcs[node + 1] <= 2 * ends.size
  } by {
    one_more_node(ends, node)
  }
}

spec fn with_edge(
  wires: [Wire],
  edge: Size,
  from: Size,
  to: Size,
  forward: Size,
  backward: Size,
) -> [Wire] {
  require forward < wires.size, backward < wires.size

  wires
    .with_item_at(forward, Wire { tail: from, head: to, twin: backward, edge })
    .with_item_at(backward, Wire { tail: to, head: from, twin: forward, edge })
}

// Each edge so far has its two arcs in places that are used, and each used place has such an arc.
// A node's used places are those from its first arc up to its next.
spec fn are_placed(
  ends: [(Size, Size)],
  wires: [Wire],
  first: [Size],
  next: [Size],
  forward_arcs: [Size],
) -> Bool {
  opaque

  next.size == first.size
    and forward_arcs.size <= ends.size
    and (every node in 0..first.size - 1 { first[node] <= next[node] <= first[node + 1] })
    and (every edge, arc in forward_arcs {
      edge_is_placed(wires, first, next, edge, ends[edge].0, ends[edge].1, arc)
    })
    and every node in 0..first.size - 1 {
      every arc in first[node]..next[node] { place_is_filled(wires, forward_arcs, node, arc) }
    }
}

spec fn edge_is_placed(
  wires: [Wire],
  first: [Size],
  next: [Size],
  edge: Int,
  from: Size,
  to: Size,
  arc: Size,
) -> Bool {
  if arc >= wires.size or wires[arc].twin >= wires.size { return false }
  (forward, backward) = (wires[arc], wires[wires[arc].twin])
  next.size == first.size
    and from < first.size - 1
    and to < first.size - 1
    and first[from] <= arc < next[from]
    and first[to] <= forward.twin < next[to]
    and forward.tail == from
    and forward.head == to
    and forward.edge == edge
    and forward.twin != arc
    and backward.tail == to
    and backward.head == from
    and backward.edge == edge
    and backward.twin == arc
}

spec fn place_is_filled(wires: [Wire], forward_arcs: [Size], node: Int, arc: Int) -> Bool {
  0 <= arc < wires.size
    and wires[arc].tail == node
    and wires[arc].edge < forward_arcs.size
    and (forward_arcs[wires[arc].edge] == arc
      or (forward_arcs[wires[arc].edge] < wires.size
        and wires[forward_arcs[wires[arc].edge]].twin == arc))
}

proof fn placing_an_edge(
  ends: [(Size, Size)],
  wires: [Wire],
  first: [Size],
  before: [Size],
  after: [Size],
  forward_arcs: [Size],
  forward: Size,
  backward: Size,
) {
  require forward_arcs.size < ends.size, are_nodes(ends, first.size - 1)
  require before.size == first.size, after.size == first.size, is_rising(first, wires.size)
  require are_placed(ends, wires, first, before, forward_arcs)

  spec from = ends[forward_arcs.size].0
  spec to = ends[forward_arcs.size].1

  require forward == before[from], backward == before[to] + Int(from == to)
  require every node, next in after { next == before[node] + Int(node == from) + Int(node == to) }
  require after[from] <= first[from + 1] <= wires.size, after[to] <= first[to + 1] <= wires.size

  spec placed = with_edge(wires, forward_arcs.size, from, to, forward, backward)
  claim are_placed(ends, placed, first, after, forward_arcs + [forward])

  // Neither place was in use.
  prove every node in 0..first.size - 1 {
    not first[node] <= forward < before[node] and not first[node] <= backward < before[node]
  }
}

// The node whose places include this one, of those below `count`.
spec fn owner(first: [Size], arc: Int, count: Int) -> Int {
  require 0 <= count < first.size, first[0] <= arc < first[count]
  claim 0 <= result < count and first[result] <= arc < first[result + 1]

  if first[count - 1] <= arc { count - 1 } else { owner(first, arc, count - 1) }
}

proof fn all_are_placed(
  ends: [(Size, Size)],
  wires: [Wire],
  first: [Size],
  next: [Size],
  forward_arcs: [Size],
) {
  require are_first_arcs(ends, first), next.size == first.size, first.size >= 1
  require wires.size == 2 * ends.size, forward_arcs.size == ends.size
  require every node in 0..first.size - 1 { next[node] == first[node] + degree(ends, node) }
  require are_placed(ends, wires, first, next, forward_arcs)
  claim are_paired(wires, first.size - 1)
  claim are_grouped(wires, first)
  claim are_numbered(wires, forward_arcs)

  // Each node has used all of its places.
  prove every node in 0..first.size - 1 { next[node] == first[node + 1] } by {
    one_more_node(ends, node)
  }

  prove every arc, wire in wires { place_is_filled(wires, forward_arcs, wire.tail, arc) } by {
    prove place_is_filled(wires, forward_arcs, owner(first, arc, first.size - 1), arc)
  }
}
