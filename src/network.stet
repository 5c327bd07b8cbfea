// A flow network whose shape is fixed, so that one can be loaded again for each move.

// The most nodes, and the most edges. It lets 32 bits number the two arcs of every edge, which
// makes a search much kinder to the cache.
pub const max_count = 2_000_000_000

// One direction of an edge. `room` is how much more can flow to `head`, and `twin` is the arc that
// goes the other way.
pub data Arc { head: u32, twin: u32, room: Int }

// A node's arcs lie together, from its place in `first_arcs` up to the next node's. Its `excess` is
// what it has yet to send, and is negative if it can still absorb some.
pub type Network {
  pub readonly arcs: List<Arc>,
  pub readonly excess: List<Int>,
  first_arcs: List<u32>,
  forward_arcs: List<u32>,
}

// Makes a network with an edge for each pair of nodes. It has no room and no excess.
pub fn Network.new(node_count: Size, ends: [(Size, Size)]) -> Network {
  require node_count <= max_count, ends.size <= max_count

  var first_arcs = List.filled(node_count + 1, u32(0))
  for (from, to) in ends {
    first_arcs[from + 1] += 1
    first_arcs[to + 1] += 1
  }

  for node in 0..node_count { first_arcs[node + 1] += first_arcs[node] }

  var arcs = List.filled(2 * ends.size, Arc { head: 0, twin: 0, room: 0 })
  var next_arcs = copy first_arcs, forward_arcs = List<u32>()
  for (from, to) in ends {
    forward = next_arcs[from]
    next_arcs[from] += 1
    backward = next_arcs[to]
    next_arcs[to] += 1
    arcs[forward] = Arc { head: u32(to), twin: backward, room: 0 }
    arcs[backward] = Arc { head: u32(from), twin: forward, room: 0 }
    forward_arcs.push(forward)
  }

  Network { arcs, excess: List.filled(node_count, 0), first_arcs, forward_arcs }
}

pub fn Network.set_excess(edit self, node: Int, excess: Int) { @excess[node] = excess }

pub fn Network.set_room(edit self, edge: Int, forward: Int, backward: Int) {
  require forward >= 0, backward >= 0

  arc = @forward_arcs[edge]
  @arcs[arc].room = forward
  @arcs[@arcs[arc].twin].room = backward
}

pub fn Network.forward_room(self, edge: Int) -> Int { @arcs[@forward_arcs[edge]].room }

pub fn Network.first_arc(self, node: u32) -> u32 { @first_arcs[node] }

pub fn Network.end_arc(self, node: u32) -> u32 { @first_arcs[node + 1] }

// Sends flow along one arc of a path. The nodes at the path's ends need `add_excess` too.
pub fn Network.send(edit self, arc: u32, amount: Int) {
  @arcs[arc].room -= amount
  @arcs[@arcs[arc].twin].room += amount
}

pub fn Network.add_excess(edit self, node: u32, amount: Int) { @excess[node] += amount }
