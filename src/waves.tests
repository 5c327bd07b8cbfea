import random
import ./network { network_of, one_way }
import ./stored { Narrow }

test "a load that no one route has room for is split among several" {
  pipes = [(0, 1), (0, 2), (0, 3), (1, 3), (2, 3)].map(((from, to)) => one_way(from, to, 3))
  var network = network_of([9, 0, 0, -9], pipes)
  _ = run(edit network, each(Sign.all))
  expect network.excess == [0, 0, 0, 0]
}

test "nothing moves against a one-way edge" {
  var network = network_of([-4, 4], [one_way(0, 1, 9)])
  expect run(edit network, each(Sign.all)) == :finished
  expect network.excess == [-4, 4]
}

test "one wave gathers all that's scattered along a chain, whichever its sign" {
  pipes = List.filled_by(99, node => one_way(node, node + 1, 99))
  (sign, load) = each((Sign.positive, 1), (Sign.negative, -1))
  var excess = List.filled(100, load)
  excess[if load > 0 { 99 } else { 0 }] = -99 * load

  var network = network_of(excess, pipes)
  _ = run(edit network, sign)
  expect network.excess == List.filled(100, 0)
}

// A wave that lost a load or stranded it too soon would only make cuts slow, and not wrong.
test "a wave that says it's done has left no load with a way to go" (seed: u64) {
  var rng = random.new(seed)
  count = rng.between(1, 60)
  excess = List.filled_by(count, _ => rng.between(-9, 9))
  ends = List.filled_by(rng.below(4 * count), _ => (Size(rng.below(count)), Size(rng.below(count))))
  sign = each(Sign.all)

  room = rng.between(1, 12)
  var network = network_of(excess, ends.map(((from, to)) => one_way(from, to, room)))
  while run(edit network, sign) == :gave_up {}
  expect Wave<Narrow>.new(network, sign).turns.is_empty()
}
