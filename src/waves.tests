// Joins each pair by an edge with this much room forward, and none backward.
fn network_of(excess: [Int], ends: [(Size, Size)], room: Int) -> Network {
  var network = Network.new(excess.size, ends)
  for node, amount in excess { network.set_excess(node, amount) }
  for edge in 0..ends.size { network.set_room(edge, room, 0) }
  network
}

test "a load that no one route has room for is split among several" {
  var network = network_of([9, 0, 0, -9], [(0, 1), (0, 2), (0, 3), (1, 3), (2, 3)], room: 3)
  run(edit network)
  expect network.excess == [0, 0, 0, 0]
}

test "nothing moves against a one-way edge" {
  var network = network_of([-4, 4], [(0, 1)], room: 9)
  run(edit network)
  expect network.excess == [-4, 4]
}

test "one wave gathers all that's scattered along a chain, whichever its sign" {
  ends = List.filled_by(99, node => (Size(node), Size(node + 1)))
  sign = each(1, -1)
  var excess = List.filled(100, sign)
  excess[if sign > 0 { 99 } else { 0 }] = -99 * sign

  var network = network_of(excess, ends, room: 99)
  var wave = Wave.new(network, sign)
  wave.roll(edit network)
  expect network.excess == List.filled(100, 0)
}
