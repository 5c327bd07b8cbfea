// Moves excess in bulk along the widest routes, however long they are.
//
// A search for short paths prefers a light edge that skips ahead to the heavy ones that could carry
// everything. A sweep instead ranks the nodes by how much they could pass on, in the maximum
// adjacency order of Fujishige, and passes each load down that ranking. Small amounts merge or
// cancel on the way. It needn't reach a maximum flow, since cut.stet finishes whatever is left.

import ./network { Network, Sign, max_amount }
import ./stored { Stored }

// Widths that are within a factor of four count as equal, and those nodes are ranked as they come.
// There's a tier for a width of 0, and one for each two of an Int's 63 bits, which makes 33.
const tier_count = tier_of(Int.max_value()) + 1

// The width of a node that has been ranked.
const ranked = -1

// A node's width is what it can absorb, and the room on its arcs to the nodes that are ranked so
// far. It waits in the tier for that width, and `top` is the highest tier that may have any nodes.
type Ranking { widths: List<Int>, tiers: List<Deque<Size>>, top: Size = 0 }

// Whether any load had a way to go when a sweep began. It says nothing of what the sweep left.
pub type Found = a_way | no_way

// Sweeps the positive loads, and then the negative ones, unless the first sweep found no way.
pub fn run_both<Id: Stored>(edit network: Network<Id>) -> Found {
  proved require network.imbalance() <= max_amount
  claim never panics
  claim terminates
  claim network.is_flow_from(old network) and network.imbalance() <= (old network).imbalance()

  if run(edit network, :positive) == :no_way { return :no_way }
  run(edit network, :negative)
}

// Moves the loads, which are the excesses that have this sign, toward those that have the other.
// It takes time in proportion to the network's size.
fn run<Id: Stored>(edit network: Network<Id>, sign: Sign) -> Found {
  proved require network.imbalance() <= max_amount
  claim never panics
  claim terminates
  claim network.is_flow_from(old network) and network.imbalance() <= (old network).imbalance()

  nodes = widest_first(network, sign)
  var ranks = List.filled(network.excess.size, network.excess.size)
  for rank, node in nodes { ranks[node] = rank }

  var ways = List<(Int, Size)>(), found = Found.no_way
  for node in reverse nodes {
    invariant network.is_flow_from(old network) and network.imbalance() <= (old network).imbalance()

    if not network.has_load(sign, node) { continue }
    found = :a_way

    // The best ranked neighbors go first, so a load fills the shortcuts that it passes.
    ways.clear()
    for arc in network.first_arc(node)..network.end_arc(node) {
      rank = ranks[network.arcs[arc].head.int()]
      if rank < ranks[node] { ways.push((rank, arc)) }
    }

    ways.sort_by(way => way.0)
    for (_, arc) in ways {
      if network.has_load(sign, node) { network.pass_excess(arc) }
    }
  }

  found
}

// Ranks the nodes that have a way to get rid of a load, as far as the last that has one. Each is
// the widest, given those before it.
fn widest_first<Id: Stored>(network: Network<Id>, sign: Sign) -> List<Size> {
  proved require network.imbalance() <= max_amount
  claim never panics
  claim terminates
  claim every node in result { node < network.excess.size }

  count = network.excess.size
  var ranking = Ranking { widths: List.filled(count, 0), tiers: List.filled(tier_count, Deque()) }
  for node, amount in network.excess {
    if network.has_load(sign.opposite(), node) { ranking.widen(node, amount.abs()) }
  }

  // A node is put in a tier at most once for itself and once for each arc.
  var nodes = List<Size>(), loads_left = network.excess.count(amount => sign.matches(amount))
  for _ in 0..count + network.arcs.size {
    if loads_left == 0 { break }
    node = ranking.pop() else break
    if replace(edit ranking.widths[node], ranked) == ranked { continue }
    nodes.push(node)
    if network.has_load(sign, node) { loads_left -= 1 }
    for arc in network.first_arc(node)..network.end_arc(node) {
      neighbor = network.arcs[arc].head.int()
      if ranking.widths[neighbor] != ranked {
        ranking.widen(neighbor, network.room_for(sign.opposite(), arc))
      }
    }
  }

  nodes
}

fn Ranking.widen(edit self, node: Size, more: Int) {
  proved require @fits(@widths.size), node < @widths.size, @widths[node] >= 0, more >= 0
  claim never panics
  claim @fits(old @widths.size)

  before = @widths[node]

  // A hub's links can add up to more than any Int, and it doesn't matter by how much.
  @widths[node] = before.saturating_add(more)
  tier = tier_of(@widths[node])
  if tier == tier_of(before) { return }
  @tiers[tier].push_back(node)
  @top = max(@top, tier)
}

fn Ranking.pop(edit self) -> Size? {
  proved require @fits(@widths.size)
  claim never panics
  claim terminates
  claim @fits(old @widths.size)
  claim if result is some(node) { node < @widths.size }

  while @top > 0 and @tiers[@top].is_empty() { @top -= 1 }
  @tiers[@top].pop_front()
}

fn tier_of(width: Int) -> Size { (width.bit_width() + 1) / 2 }

spec fn Ranking.fits(self, count: Int) -> Bool {
  @widths.size == count
    and @top < tier_count == @tiers.size
    and (every width in @widths { width >= ranked })
    and every tier in @tiers {
      every node in tier.items() { node < count }
    }
}
