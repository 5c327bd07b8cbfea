// Joins each pair by an edge with this much room in both directions.
fn network_of(excess: [Int], edges: [(Size, Size, Int)]) -> Network {
  var network = Network.new(excess.size, edges.map(edge => (edge.0, edge.1)))
  for node, amount in excess { network.set_excess(node, amount) }
  for index, edge in edges { network.set_room(index, edge.2, edge.2) }
  network
}

test "one sweep carries a load along a wide chain, past its narrow shortcuts" {
  (sign, load) = each((Sign.positive, 1_000), (Sign.negative, -1_000))
  var excess = List.filled(100, 0), edges = List<(Size, Size, Int)>()
  (excess[0], excess[99]) = (load, -load)
  for node in 1..100 { edges.extend([(node / 2, node, 1), (node - 1, node, 1_000)]) }

  var network = network_of(excess, edges)
  expect run(edit network, sign) == :a_way
  expect network.excess == List.filled(100, 0)
}

test "one sweep gathers all that's scattered along a chain" {
  var excess = List.filled(100, 1)
  excess[each(0, 50, 99)] = -99
  var network = network_of(excess, List.filled_by(99, node => (Size(node), Size(node + 1), 99)))
  expect run(edit network, :positive) == :a_way
  expect network.excess == List.filled(100, 0)
}

test "a load that no one route has room for is split among several" {
  var network = network_of([6, 0, 0, -9], [(0, 1, 3), (0, 2, 3), (1, 3, 9), (2, 3, 9)])
  expect run(edit network, :positive) == :a_way
  expect network.excess == [0, 0, 0, -3]
}

test "a sweep says when no load has a way to go" {
  var network = network_of([-4, 4], [(0, 1, 0)])
  network.set_room(0, 9, 0)
  expect run(edit network, each(Sign.all)) == :no_way
  expect network.excess == [-4, 4]
}

test "arcs with more room in all than an Int holds still make a node wide" {
  var network = network_of([7, -7], List.filled(20, (0, 1, max_amount / 2)))
  expect run(edit network, :positive) == :a_way
  expect network.excess == [0, 0]
}

// Node 2 could pass its whole load to node 1, which has room for only part of it.
test "a load fills a shortcut on its way, whatever the order of the edges" {
  var edges: List<(Size, Size, Int)> = [(0, 1, 4), (1, 2, 99), (0, 2, 3)]
  if each(true, false) { edges.reverse() }
  var network = network_of([-7, 0, 7], edges)
  expect run(edit network, :positive) == :a_way
  expect network.excess == [0, 0, 0]
}
