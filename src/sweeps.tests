import ./network { Pipe, network_of, one_way, two_way }

test "one sweep carries a load along a wide chain, past its narrow shortcuts" {
  (sign, load) = each((Sign.positive, 1_000), (Sign.negative, -1_000))
  var excess = List.filled(100, 0), pipes = List<Pipe>()
  (excess[0], excess[99]) = (load, -load)
  for node in 1..100 {
    pipes.extend([two_way(node / 2, node, 1), two_way(node - 1, node, 1_000)])
  }

  var network = network_of(excess, pipes)
  expect run(edit network, sign) == :a_way
  expect network.excess == List.filled(100, 0)
}

test "one sweep gathers all that's scattered along a chain" {
  var excess = List.filled(100, 1)
  excess[each(0, 50, 99)] = -99
  var network = network_of(excess, List.filled_by(99, node => two_way(node, node + 1, 99)))
  expect run(edit network, :positive) == :a_way
  expect network.excess == List.filled(100, 0)
}

test "a load that no one route has room for is split among several" {
  var network = network_of(
    [6, 0, 0, -9],
    [two_way(0, 1, 3), two_way(0, 2, 3), two_way(1, 3, 9), two_way(2, 3, 9)],
  )
  expect run(edit network, :positive) == :a_way
  expect network.excess == [0, 0, 0, -3]
}

test "a sweep says when no load has a way to go" {
  var network = network_of([-4, 4], [one_way(0, 1, 9)])
  expect run(edit network, each(Sign.all)) == :no_way
  expect network.excess == [-4, 4]
}

test "arcs with more room in all than an Int holds still make a node wide" {
  var network = network_of([7, -7], List.filled(20, two_way(0, 1, max_amount / 2)))
  expect run(edit network, :positive) == :a_way
  expect network.excess == [0, 0]
}

// Node 2 could pass its whole load to node 1, which has room for only part of it.
test "a load fills a shortcut on its way, whatever the order of the edges" {
  var pipes: List<Pipe> = [two_way(0, 1, 4), two_way(1, 2, 99), two_way(0, 2, 3)]
  if each(true, false) { pipes.reverse() }
  var network = network_of([-7, 0, 7], pipes)
  expect run(edit network, :positive) == :a_way
  expect network.excess == [0, 0, 0]
}
