// A flow network whose shape is fixed, so that one can be loaded again for each move.

// The most nodes, and the most edges. It lets 32 bits number the two arcs of every edge, which
// makes a search much kinder to the cache.
pub const max_count = 2_000_000_000

// One direction of an edge. `room` is how much more can flow to `head`, and `twin` is the arc that
// goes the other way.
pub data Arc { head: u32, twin: u32, room: Int }

// A node's arcs lie together, from its place in `first_arcs` up to the next node's. Its `excess` is
// what it has yet to send, and is negative if it can still absorb some.
pub type Network {
  pub readonly arcs: List<Arc>,
  pub readonly excess: List<Int>,
  first_arcs: List<u32>,
  forward_arcs: List<u32>,
}

// Makes a network with an edge for each pair of nodes. It has no room and no excess.
pub fn Network.new(node_count: Size, ends: [(Size, Size)]) -> Network {
  require node_count <= max_count, ends.size <= max_count

  var first_arcs = List.filled(node_count + 1, u32(0))
  for (from, to) in ends {
    first_arcs[from + 1] += 1
    first_arcs[to + 1] += 1
  }

  for node in 0..node_count { first_arcs[node + 1] += first_arcs[node] }

  var arcs = List.filled(2 * ends.size, Arc { head: 0, twin: 0, room: 0 })
  var next_arcs = copy first_arcs, forward_arcs = List<u32>()
  for (from, to) in ends {
    forward = next_arcs[from]
    next_arcs[from] += 1
    backward = next_arcs[to]
    next_arcs[to] += 1
    arcs[forward] = Arc { head: u32(to), twin: backward, room: 0 }
    arcs[backward] = Arc { head: u32(from), twin: forward, room: 0 }
    forward_arcs.push(forward)
  }

  Network { arcs, excess: List.filled(node_count, 0), first_arcs, forward_arcs }
}

pub fn Network.set_excess(edit self, node: Int, excess: Int) { @excess[node] = excess }

pub fn Network.set_room(edit self, edge: Int, forward: Int, backward: Int) {
  require forward >= 0, backward >= 0

  arc = @forward_arcs[edge]
  @arcs[arc].room = forward
  @arcs[@arcs[arc].twin].room = backward
}

pub fn Network.forward_room(self, edge: Int) -> Int { @arcs[@forward_arcs[edge]].room }

pub fn Network.first_arc(self, node: u32) -> u32 { @first_arcs[node] }

pub fn Network.end_arc(self, node: u32) -> u32 { @first_arcs[node + 1] }

// Sends flow along one arc of a path. The nodes at the path's ends need `add_excess` too.
pub fn Network.send(edit self, arc: u32, amount: Int) {
  @arcs[arc].room -= amount
  @arcs[@arcs[arc].twin].room += amount
}

pub fn Network.add_excess(edit self, node: u32, amount: Int) { @excess[node] += amount }

// Passes each node's excess toward the first of the centers that it's connected to, as far as
// there's room. This lets small amounts cancel or travel together, when each would otherwise need a
// long path of its own. On a chain or a tree it finds a maximum flow by itself, in one pass.
pub fn Network.pool_excess(edit self, centers: [u32]) {
  var is_seen = List.filled(@excess.size, false)
  for center in centers {
    if is_seen[center] { continue }
    for down in reverse @spanning_arcs(center, edit is_seen) {
      Arc { head: child, twin: up, room } = @arcs[down]
      amount = @excess[child].clamp(-room, @arcs[up].room)
      @send(up, amount)
      @excess[child] -= amount
      @excess[@arcs[up].head] += amount
    }
  }
}

// The arcs of a breadth-first tree, from parent to child, and each before those below it. The list
// is also the search's queue.
fn Network.spanning_arcs(self, root: u32, edit is_seen: [Bool]) -> List<u32> {
  var found = List<u32>(), node = root, done = 0
  is_seen[root] = true
  loop {
    for arc in @first_arc(node)..@end_arc(node) {
      Arc { head, twin, room } = @arcs[arc]
      if is_seen[head] or (room == 0 and @arcs[twin].room == 0) { continue }
      is_seen[head] = true
      found.push(u32(arc))
    }

    if done == found.size { return found }
    node = @arcs[found[done]].head
    done += 1
  }
}
