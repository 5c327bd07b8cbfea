import graph
import random
import ./network { Pipe, network_of, network_with, one_way }
import ./stored { Narrow, Wide }

// With the least patience, even a small network is often swept partway through.
fn cut_of(excess: [Int], pipes: [Pipe], patience: Int = 1) -> List<Bool> {
  narrow = cut_with<Narrow>(excess, pipes, patience)
  expect cut_with<Wide>(excess, pipes, patience) == narrow
  narrow
}

fn cut_with<Id: Stored>(excess: [Int], pipes: [Pipe], patience: Int) -> List<Bool> {
  var network = network_with<Id>(excess, pipes)
  source_side(edit network, patience)
}

// The same cut by Dinic's algorithm, from the graph library.
fn reference_cut(excess: [Int], pipes: [Pipe]) -> List<Bool> {
  source = excess.size
  sink = source + 1
  var ends = List<(Int, Int)>(), capacities = List<u32>()
  for node, amount in excess {
    ends.push(if amount > 0 { (source, node) } else { (node, sink) })
    capacities.push(u32(amount.abs()))
  }

  for pipe in pipes {
    ends.extend([(pipe.from, pipe.to), (pipe.to, pipe.from)])
    capacities.extend([u32(pipe.forward), u32(pipe.backward)])
  }

  network = graph.Network.from_edges(sink + 1, ends) else panic("every end is a node")
  copy network.max_flow(source, sink, capacities).is_source_side[..source]
}

test "an empty network has an empty cut" { expect cut_of([], []) == [] }

test "a node takes its neighbor along when leaving it would cost more" {
  expect cut_of([9, -4], [Pipe { from: 0, to: 1, forward: 3, backward: 99 }]) == [true, false]
  expect cut_of([9, -4], [Pipe { from: 0, to: 1, forward: 5, backward: 0 }]) == [true, true]
}

test "a tie goes to the smaller set" {
  expect cut_of([0], []) == [false]
  expect cut_of([9, -4], [Pipe { from: 0, to: 1, forward: 4, backward: 0 }]) == [true, false]
  expect cut_of([4, -4], [Pipe { from: 0, to: 1, forward: 9, backward: 0 }]) == [false, false]
}

test "the trees start again before an estimate of depth can overflow" {
  var network = network_of([5, 0], [one_way(0, 1, 5)])
  var forest = Forest<Narrow>.new(network.excess, 100)
  forest.paths_filled = 1
  forest.nodes[0].depth = Narrow.store(Narrow.most)
  expect forest.grow(edit network, 0) == :restart
}

// Node 2 loses its parent, and could hang from node 1 instead.
test "an orphan doesn't look for a parent once the steps have run out" {
  var network = network_of([9, 9, 0, -9], [one_way(0, 2, 1), one_way(1, 2, 5), one_way(2, 3, 5)])
  var forest = Forest<Narrow>.new(network.excess, 100)
  expect forest.grow(edit network, 0) == :keep_growing
  forest.fill_path(edit network, network.end_arc(2) - 1)
  has_steps = each(true, false)
  if not has_steps { forest.steps_left = -1 }
  forest.adopt_orphans(network)
  expect forest.nodes[2].side == if has_steps { :source } else { :free }
}

// These have repeated edges, loops, one-way edges and many ties.
test "the cut of a random network is the graph library's" (seed: u64) {
  var rng = random.new(seed)
  node_count = rng.between(1, 60)
  most_room = rng.between(1, 12)
  excess = List.filled_by(node_count, _ => if rng.chance(0.4) { 0 } else { rng.between(-9, 9) })
  pipes = List.filled_by(rng.below(3 * node_count), _ => Pipe {
    from: rng.below(node_count),
    to: rng.below(node_count),
    forward: rng.between(0, most_room),
    backward: rng.between(0, most_room),
  })

  expected = reference_cut(excess, pipes)
  for patience in [1, 1_000] { expect cut_of(excess, pipes, patience) == expected }
}

// A grid has deep trees, which lose whole branches at a time.
test "the cut of a grid is the graph library's" (seed: u64) {
  var rng = random.new(seed), pipes = List<Pipe>()
  width = rng.between(1, 20)
  most_room = rng.between(1, 40)
  excess = List.filled_by(300, _ => rng.between(-20, 20))
  for to in 0..excess.size {
    for from in [to - 1, to - width] {
      if from < 0 { continue }
      pipes.push(Pipe { from, to, forward: rng.below(most_room), backward: rng.below(most_room) })
    }
  }

  expected = reference_cut(excess, pipes)
  for patience in [1, 1_000] { expect cut_of(excess, pipes, patience) == expected }
}
