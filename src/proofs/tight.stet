// Why no set saves more than the cut, and why every set that ties with it has all of its nodes.
// This holds for any choice that a network encodes, so it doesn't mention labels or fees.
//
// A set saves exactly its gains less the room that leaves it. So it saves all the positive gains if
// it has those, has no negative ones, and has no way out. The cut is the least such set.

part of expansion

// What two nodes cost together, by which of them are in the set.
spec data Pair { from: Size, to: Size, neither: Int, only_from: Int, only_to: Int, both: Int }

// What each node saves by itself if it's in the set, and what each pair costs.
spec data Choice { own: List<Int>, pairs: List<Pair> }

spec fn Choice.is_valid(self) -> Bool {
  every pair in @pairs { pair.from < @own.size and pair.to < @own.size }
}

spec fn Choice.ends(self) -> [(Size, Size)] { @pairs.map(pair => (pair.from, pair.to)) }

spec fn Pair.room(self) -> Int { @only_from + @only_to - @neither - @both }

spec fn is_in(set: [Bool], node: Int) -> Bool { set.get(node) == true }

spec fn Pair.saving(self, set: [Bool]) -> Int {
  if is_in(set, @from) {
    @neither - if is_in(set, @to) { @both } else { @only_from }
  } else {
    if is_in(set, @to) { @neither - @only_to } else { 0 }
  }
}

spec fn Choice.saving(self, set: [Bool]) -> Int {
  opaque

  gains_in(@own, set) + @pairs.sum(pair => pair.saving(set))
}

// Each node's gain, counting the first `done` pairs, if their forward arcs have these rooms.
spec fn Choice.gains(self, rooms: [Int], done: Int) -> [Int] {
  require @is_valid(), 0 <= done <= @pairs.size, rooms.size == @pairs.size
  claim result.size == @own.size

  if done == 0 { return @own }
  (pair, forward) = (@pairs[done - 1], rooms[done - 1])
  var gains = @gains(rooms, done - 1)
  gains[pair.from] += pair.neither - pair.only_from + forward
  gains[pair.to] += pair.only_from - pair.both - forward
  gains
}

spec fn Choice.has_room_for(self, rooms: [Int]) -> Bool {
  rooms.size == @pairs.size and every index, pair in @pairs { 0 <= rooms[index] <= pair.room() }
}

spec fn is_encoded<Id: Stored>(choice: Choice, network: Network<Id>) -> Bool {
  choice.is_valid()
    and network.is_for(choice.own.size, choice.ends())
    and choice.has_room_for(network.forward_rooms())
    and network.excess == choice.gains(network.forward_rooms(), choice.pairs.size)
    and every index, pair in choice.pairs { network.capacities()[index] == pair.room() }
}

spec fn gains_in(gains: [Int], set: [Bool]) -> Int {
  range_list(0, gains.size).sum(node => gain_in(gains, set, node))
}

spec fn gain_in(gains: [Int], set: [Bool], node: Int) -> Int {
  if is_in(set, node) { gains.get(node) else 0 } else { 0 }
}

spec fn positive_sum(gains: [Int]) -> Int { gains.sum(gain => max(gain, 0)) }

spec fn Choice.way_out(self, rooms: [Int], set: [Bool], index: Int) -> Int {
  pair = @pairs.get(index) else return 0
  networks.room_leaving(set, pair.from, pair.to, rooms.get(index) else 0, pair.room())
}

// Whether the set saves `most`, no other saves more, and each that saves as much has its nodes.
spec fn Choice.is_least_best(self, set: [Bool], most: Int) -> Bool {
  set.size == @own.size and @saving(set) == most and every other: List<Bool> {
    if other.size == set.size {
      @saving(other) <= most and (@saving(other) < most or is_inside(set, other))
    }
  }
}

spec fn is_inside(set: [Bool], other: [Bool]) -> Bool {
  every node, has in set { not has or is_in(other, node) }
}

// Sending flow moves excess just as changing the pairs' rooms moves gain.
proof fn flow_keeps_gains<Id: Stored>(choice: Choice, encoded: Network<Id>, network: Network<Id>) {
  require is_encoded(choice, encoded), network.is_flow_from(encoded)
  claim is_encoded(choice, network)

  // No edge carries more than it has room for.
  networks.edges_hold_their_flow(network)

  gains = choice.gains(network.forward_rooms(), choice.pairs.size)
  prove every node, excess in network.excess { excess == gains[node] } by {
    networks.held_by_edges(encoded, choice.ends(), node)
    networks.held_by_edges(network, choice.ends(), node)
    rooms_move_gain(
      choice,
      encoded.forward_rooms(),
      network.forward_rooms(),
      node,
      choice.pairs.size,
    )
  }
}

proof fn rooms_move_gain(choice: Choice, before: [Int], after: [Int], node: Int, done: Int) {
  require choice.is_valid(), 0 <= done <= choice.pairs.size, 0 <= node < choice.own.size
  require before.size == choice.pairs.size, after.size == before.size
  claim choice.gains(after, done)[node] - networks.held_among(choice.ends(), after, node, done)
    == choice.gains(before, done)[node] - networks.held_among(choice.ends(), before, node, done)

  if done > 0 { rooms_move_gain(choice, before, after, node, done - 1) }
}

proof fn adding_a_share(gains: [Int], set: [Bool], node: Int, share: Int) {
  require 0 <= node < gains.size, set.size == gains.size

  spec after = gains.with_item_at(node, gains[node] + share)
  claim gains_in(after, set) == gains_in(gains, set) + if set[node] { share } else { 0 }

  sum_differs_at(
    range_list(0, gains.size),
    node,
    at => gain_in(after, set, at),
    at => gain_in(gains, set, at),
  )
}

proof fn saving_is_exact(choice: Choice, rooms: [Int], set: [Bool], done: Int) {
  require choice.is_valid(), 0 <= done <= choice.pairs.size, rooms.size == choice.pairs.size
  require set.size == choice.own.size
  claim gains_in(choice.own, set) + choice.pairs[..done].sum(pair => pair.saving(set))
    == gains_in(choice.gains(rooms, done), set)
      - range_list(0, done).sum(index => choice.way_out(rooms, set, index))

  if done > 0 {
    (pair, forward) = (choice.pairs[done - 1], rooms[done - 1])
    from_share = pair.neither - pair.only_from + forward
    to_share = pair.only_from - pair.both - forward
    before = choice.gains(rooms, done - 1)
    between = before.with_item_at(pair.from, before[pair.from] + from_share)
    adding_a_share(before, set, pair.from, from_share)
    adding_a_share(between, set, pair.to, to_share)
    saving_is_exact(choice, rooms, set, done - 1)
  }
}

proof fn saving_in_network<Id: Stored>(choice: Choice, network: Network<Id>, set: [Bool]) {
  require is_encoded(choice, network), set.size == choice.own.size
  claim choice.saving(set) <= gains_in(network.excess, set)
  claim (choice.saving(set) == gains_in(network.excess, set)) == network.has_no_way_out(set)

  rooms = network.forward_rooms()
  saving_is_exact(choice, rooms, set, choice.pairs.size)
  prove network.has_no_way_out(set)
      == every index in 0..choice.pairs.size { choice.way_out(rooms, set, index) == 0 } by {
    networks.ways_out_are_edges(network, choice.ends(), set)
  }

  sums_tie(choice.pairs.size, _ => 0, index => choice.way_out(rooms, set, index))
}

// If no term of one sum is above the other's, they're equal only if all of their terms are.
proof fn sums_tie(count: Int, low: fn(Int) -> Int, high: fn(Int) -> Int) {
  require count >= 0, every at in 0..count { low(at) <= high(at) }
  claim range_list(0, count).sum(low) <= range_list(0, count).sum(high)
  claim (range_list(0, count).sum(low) == range_list(0, count).sum(high))
    == every at in 0..count { low(at) == high(at) }

  if count > 0 { sums_tie(count - 1, low, high) }
}

proof fn best_gains(gains: [Int], set: [Bool]) {
  require set.size == gains.size
  claim gains_in(gains, set) <= positive_sum(gains)
  claim (gains_in(gains, set) == positive_sum(gains)) == every node, gain in gains {
    if set[node] { gain >= 0 } else { gain <= 0 }
  }
}

proof fn cut_is_best<Id: Stored>(choice: Choice, network: Network<Id>, switches: [Bool]) {
  require is_encoded(choice, network), cut.is_least_cut(network, switches)

  spec most = positive_sum(network.excess)
  claim choice.is_least_best(switches, most)

  saving_in_network(choice, network, switches)
  best_gains(network.excess, switches)
  prove every other: List<Bool> {
    if other.size == switches.size {
      choice.saving(other) <= most and (choice.saving(other) < most or is_inside(switches, other))
    }
  } by {
    saving_in_network(choice, network, other)
    best_gains(network.excess, other)
  }
}
