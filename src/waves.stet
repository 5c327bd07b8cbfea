// Moves excess in bulk, by the push-relabel method of Goldberg and Tarjan.
//
// A search for paths pays for a path's whole length, however little it carries. In a wave, small
// amounts that go the same way merge and share the cost, and they can use every arc. The waves
// needn't reach a maximum flow, since the search in cut.stet finishes whatever is left.

import ./network { Network, max_amount }
import ./stored { Stored }

const most_waves = 16

// The height of a node that has no way to pass anything on.
const stranded = u32.max_value()

// A node's load is its excess, if that has the wave's `sign`. Loads move toward the nodes whose
// excess has the other sign, and a node's height estimates how many arcs away the nearest is.
type Wave {
  sign: Int,
  heights: List<u32>,
  queue: Deque<Size>,
  is_queued: List<Bool>,
  // The arc at which each node's last scan stopped. It's empty unless the network has hubs.
  next_arcs: List<Size>,
}

// Carries excess forward and shortfalls back, by turns, since a wave is quick to gather what's
// scattered but slow to spread it out. It takes time in proportion to the network's size.
pub fn run<Id: Stored>(edit network: Network<Id>, has_hubs: Bool = false) {
  proved require network.imbalance() <= max_amount
  claim never panics
  claim terminates
  claim network.is_flow_from(old network) and network.imbalance() <= (old network).imbalance()

  for count in 0..most_waves {
    var wave = Wave.new(network, sign: if count % 2 == 0 { 1 } else { -1 }, has_hubs: has_hubs)
    if not wave.queue.any(node => network.has_load(wave.sign, node)) { return }
    wave.roll(edit network)
  }
}

// Finds the true heights, by a breadth-first search. The highest nodes are queued first, so that
// each passes on what it has been given along with its own load.
fn Wave.new<Id: Stored>(network: Network<Id>, sign: Int, has_hubs: Bool = false) -> Wave {
  proved require -1 <= sign <= 1
  claim never panics
  claim terminates
  claim result.fits(network)

  var heights = List.filled(network.excess.size, stranded), found = List<Size>()
  for node, amount in network.excess {
    if amount.sign() != -sign { continue }
    heights[node] = 0
    found.push(node)
  }

  // No node is found twice, so there's a turn for each.
  var queue = Deque<Size>()
  for turn in 0..heights.size {
    node = found.get(turn) else break
    queue.push_front(node)
    for arc in network.first_arc(node)..network.end_arc(node) {
      neighbor = network.arcs[arc].head.int()
      if heights[neighbor] != stranded or network.room_for(-sign, arc) == 0 { continue }
      heights[neighbor] = heights[node].saturating_add(1)
      found.push(neighbor)
    }
  }

  is_queued = heights.map(height => height != stranded)
  next_arcs =
    List.filled_by(if has_hubs { heights.size } else { 0 }, node => network.first_arc(node))
  Wave { sign, heights, queue, is_queued, next_arcs }
}

// The heights go stale as arcs fill, so a wave stops after a step for each node and arc.
fn Wave.roll<Id: Stored>(edit self, edit network: Network<Id>) {
  proved require @fits(network), network.imbalance() <= max_amount
  claim never panics
  claim terminates
  claim network.is_flow_from(old network) and network.imbalance() <= (old network).imbalance()

  var steps_left = network.excess.size + network.arcs.size
  while steps_left > 0 and @queue.pop_front() is some(node) {
    invariant @fits(network) and network.is_flow_from(old network)
    decreases steps_left

    @is_queued[node] = false
    steps_left -= 1
    if not network.has_load(@sign, node) { continue }
    steps_left -= @unload(edit network, node)
  }
}

// Passes a node's load to its lower neighbors. If some is left, the node rises above the lowest
// neighbor that has room, and has the next turn too. Returns the steps to charge for this.
//
// If there are hubs, the scan begins where the node's last one stopped, or else a hub would use up
// the wave's steps on its first few loads. Without them, that makes some grids twice as slow.
fn Wave.unload<Id: Stored>(edit self, edit network: Network<Id>, node: Size) -> Size {
  proved require @fits(network), node < @heights.size, network.imbalance() <= max_amount
  claim never panics
  claim @fits(network)
  claim network.is_flow_from(old network) and network.imbalance() <= (old network).imbalance()

  (first, end) = (network.first_arc(node), network.end_arc(node))
  var lowest = stranded, next = @next_arcs.get(node) else first
  for tried in 0..end - first {
    arc = if next < end { next } else { first }
    next = arc + 1
    if network.room_for(@sign, arc) == 0 { continue }
    neighbor = network.arcs[arc].head.int()
    if @heights[neighbor] >= @heights[node] {
      lowest = min(lowest, @heights[neighbor])
      continue
    }

    network.pass_excess(arc)
    if not replace(edit @is_queued[neighbor], true) { @queue.push_back(neighbor) }
    if network.excess[node] == 0 {
      if @next_arcs.is_empty() { return end - first }
      @next_arcs[node] = arc
      return tried + 1
    }
  }

  @heights[node] = lowest.saturating_add(1)
  if @heights[node] != stranded {
    @is_queued[node] = true
    @queue.push_front(node)
  }

  end - first
}

spec fn Wave.fits<Id: Stored>(self, network: Network<Id>) -> Bool {
  @heights.size == network.excess.size
    and @is_queued.size == network.excess.size
    and (@next_arcs.is_empty() or @next_arcs.size == network.excess.size)
    and every node in @queue.items() { node < network.excess.size }
}
