// A slow model of a problem, written from the spec, and random problems to compare with it.

import graph
import random
import ./penalties { Penalties }
import ./problem { Fee, Problem }

pub data Edge { from: Int, to: Int, weight: Int, table: Int }

pub data Model {
  costs: List<List<Int>>,
  edges: List<Edge>,
  tables: List<List<List<Int>>>,
  pins: List<Int?>,
  fees: List<Fee> = [],
  // Each is a node and a label.
  ruled_out: Set<(Int, Int)> = Set(),
}

// The numbers are small so that ties are common. Edges may repeat, loop or weigh nothing.
pub fn random_model(edit rng: random.Rng, node_count: Size, label_count: Size) -> Model {
  tables = List.filled_by(2, _ => random_table(edit rng, label_count))
  costs = List.filled_by(node_count, _ => List.filled_by(label_count, _ => rng.between(-4, 12)))
  edges = List.filled_by(rng.between(0, 3 * node_count), _ => Edge {
    from: rng.below(node_count),
    to: rng.below(node_count),
    weight: rng.below(4),
    table: rng.below(2),
  })

  // Some labels have no pins, so that even a large problem has fees that can be saved.
  pinned_labels = rng.between(1, label_count)
  var pins = List<Int?>()
  for _ in 0..node_count {
    pins.push(if rng.chance(0.15) { rng.below(pinned_labels) } else { none })
  }

  fees = if rng.chance(0.3) { [] } else { random_fees(edit rng, node_count, label_count) }
  var model = Model { costs, edges, tables, pins, fees }

  // Half have nothing ruled out, and some have so little that their fees can still be saved.
  most = [0, 0, min(node_count, 4), node_count * label_count][rng.below(4)]
  for _ in 0..rng.between(0, most) {
    (node, label) = (rng.below(node_count), rng.below(label_count))
    if model.choices(node) != [label] { model.ruled_out.add((node, label)) }
  }

  model
}

// Fees may overlap, repeat, list a label twice or be free.
fn random_fees(edit rng: random.Rng, node_count: Size, label_count: Size) -> List<Fee> {
  List.filled_by(rng.between(1, 2 * label_count), _ => Fee {
    labels: List.filled_by(rng.between(1, 3), _ => rng.below(label_count)),
    amount: rng.below(3 * node_count + 4),
  })
}

// A picture, whose patches each favor one label. Its moves switch whole regions.
pub fn random_picture(edit rng: random.Rng, width: Size, height: Size, label_count: Size) -> Model {
  var picture = Model { ..random_model(edit rng, width * height, label_count), edges: [] }
  for to in 0..width * height {
    (x, y) = (to % width, to / width)
    picture.costs[to][(x / 5 + y / 4) % label_count] -= 4
    if rng.chance(0.9) { picture.pins[to] = none }
    if x > 0 {
      picture.edges.push(Edge { from: to - 1, to, weight: rng.below(6), table: 0 })
    }

    if y > 0 {
      picture.edges.push(Edge { from: to - width, to, weight: rng.below(6), table: 1 })
    }
  }

  picture
}

// Shortest paths keep the triangle inequality, and every table that keeps it is one of those.
pub fn random_table(edit rng: random.Rng, size: Size) -> List<List<Int>> {
  var rows =
    List.filled_by(size, a => List.filled_by(size, b => if a == b { 0 } else { rng.below(6) }))
  for via in 0..size {
    for a in 0..size {
      for b in 0..size { rows[a][b] = min(rows[a][b], rows[a][via] + rows[via][b]) }
    }
  }

  rows
}

pub fn Model.problem(self) -> Problem {
  var problem = Problem.new(Penalties.of(@tables[0]))
  for rows in @tables[1..] { _ = problem.add_table(Penalties.of(rows)) }
  for fee in @fees { _ = problem.add_fee(fee.labels, fee.amount) }
  for row in @costs { _ = problem.add_node(row) }
  for edge in @edges {
    problem.add_edge(edge.from, edge.to, edge.weight, edge.table)
  }

  for node, pin in @pins {
    if pin is some(label) { problem.pin(node, label) }
  }

  for (node, label) in @ruled_out { problem.rule_out(node, label) }
  problem
}

// The labels that a node may have, from the lowest.
pub fn Model.choices(self, node: Int) -> List<Int> {
  List.filled_by(@tables[0].size, label => label).filter(label => {
    (@pins[node] is none or @pins[node] == label) and not @ruled_out.has((node, label))
  })
}

pub fn Model.random_start(self, edit rng: random.Rng) -> List<Int> {
  List.filled_by(@pins.size, node => rng.choice(@choices(node)) else panic("there is a label"))
}

pub fn Model.preferred_labels(self) -> List<Int> {
  List.filled_by(@pins.size, node => {
    @choices(node).min_by(label => @costs[node][label]) else panic("there is a label")
  })
}

pub fn Model.total(self, labels: [Int]) -> Int {
  var total = 0
  for node, label in labels { total += @costs[node][label] }
  for edge in @edges {
    total += edge.weight * @tables[edge.table][labels[edge.from]][labels[edge.to]]
  }

  for fee in @fees {
    if labels.any(label => fee.labels.has(label)) { total += fee.amount }
  }

  total
}

// What the largest costs and penalties, and all the fees, add up to, ignoring signs.
pub fn Model.worst_case(self) -> i128 {
  var total: i128 = 0
  for fee in @fees { total += fee.amount }
  for row in @costs { total += row.map(cost => cost.abs()).max() else 0 }
  for edge in @edges {
    total += i128(edge.weight) * (@tables[edge.table].flat_map(row => row).max() else 0)
  }

  total
}

// Tries every set of nodes. Of the cheapest, it takes the one that switches the fewest.
pub fn Model.best_move(self, labels: [Int], label: Int) -> List<Int> {
  moves = @labelings(labels.map(own => [own, label]))
  best = moves.min_by(move => (@total(move), move.count(given => given == label)))
  copy (best else panic("the labels are allowed"))
}

// The same move, for a problem that has too many sets to try. This is the network of Kolmogorov and
// Zabih, cut by the graph library. The nodes on the source's side switch, and a label that
// a node may not have is a high cost.
pub fn Model.best_move_by_flow(self, labels: [Int], label: Int) -> List<Int> {
  (source, sink) = (labels.size, labels.size + 1)
  nodes = List.filled_by(labels.size, node => node)
  var ends = List<(Int, Int)>(), capacities = List<u32>()
  var prices = List.filled_by(labels.size, node => @costs[node][label] - @costs[node][labels[node]])
  for Edge { from, to, weight, table } in @edges {
    rows = @tables[table]
    (a, b) = (labels[from], labels[to])
    prices[from] += weight * (rows[label][b] - rows[a][b])
    prices[to] -= weight * rows[label][b]
    ends.push((to, from))
    capacities.push(u32(weight * (rows[a][label] + rows[label][b] - rows[a][b])))
  }

  for node in nodes {
    price = if @choices(node).has(label) { prices[node] } else { 1_000_000_000 }
    ends.push(if price < 0 { (source, node) } else { (node, sink) })
    capacities.push(u32(price.abs()))
  }

  // Each fee has a node. It's on the source's side if a new fee is paid, or an old one is saved.
  for index, fee in @fees {
    own = sink + 1 + index
    payers = nodes.filter(node => fee.labels.has(labels[node]))
    if fee.labels.has(label) and payers.is_empty() {
      ends.append(nodes.map(node => (node, own)) + [(own, sink)])
    } else if not fee.labels.has(label) {
      ends.append(payers.map(node => (own, node)) + [(source, own)])
    }

    capacities.grow_to(ends.size, u32(fee.amount))
  }

  network = graph.Network.from_edges(sink + 1 + @fees.size, ends) else panic("every end is a node")
  switches = network.max_flow(source, sink, capacities).is_source_side
  List.filled_by(labels.size, node => if switches[node] { label } else { labels[node] })
}

pub fn Model.optimum(self) -> Int {
  labels = List.filled_by(@tables[0].size, label => label)
  totals = @labelings(List.filled(@costs.size, labels)).map(labeling => @total(labeling))
  totals.min() else panic("some labeling is allowed")
}

// Every labeling that gives each node one of its candidates, and a label that it may have.
fn Model.labelings(self, candidates: [List<Int>]) -> List<List<Int>> {
  var found: List<List<Int>> = [[]]
  for node, labels in candidates {
    allowed = labels.filter(label => @choices(node).has(label))
    found = found.flat_map(start => allowed.map(label => start + [label]))
  }

  found
}

test "the model's two ways of making a move agree" (seed: u64) {
  var rng = random.new(seed)
  plain = random_model(edit rng, rng.between(0, 8), 4)
  start = plain.random_start(edit rng)
  for label in 0..4 {
    expect plain.best_move_by_flow(start, label) == plain.best_move(start, label)
  }
}
