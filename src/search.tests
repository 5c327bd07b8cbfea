import random
import ./model
import ./penalties { Penalties }
import ./problem { max_total }

test "a problem with no nodes costs nothing" {
  solution = solve(Problem.new(Penalties.uniform(3)))
  expect solution.labels == [] and solution.cost.total == 0
}

test "a search records each move, and ends when every label has had its turn" {
  var problem = Problem.new(Penalties.uniform(3))
  for costs in [[9, 0, 9], [0, 1, 9], [9, 0, 9]] { _ = problem.add_node(costs) }
  problem.add_edge(0, 1, weight: 2)
  problem.add_edge(1, 2, weight: 2)

  solution = solve(problem)
  expect solution.labels == [1, 1, 1] and solution.start_total == 4
  expect solution.moves.map(move => (move.label, move.switched, move.total))
    == [(0, 0, 4), (1, 1, 1), (2, 0, 1), (0, 0, 1)]
}

test "a start that breaks a pin is refused" {
  var problem = Problem.new(Penalties.uniform(2))
  problem.pin(problem.add_node([0, 5]), 1)
  expect solve_from(problem, [0]) fails :pinned(0, 1)
  expect solve_from(problem, [2]) fails :no_such_label(2)
}

test "with two labels, the result is the true optimum from any start" (seed: u64) {
  var rng = random.new(seed)
  plain = model.random_model(edit rng, rng.between(0, 9), 2)
  optimum = plain.optimum()
  expect solve(plain.problem()).cost.total == optimum
  expect solve_from(plain.problem(), plain.random_start(edit rng)).cost.total == optimum
}

test "a search makes the model's moves, and ends where none helps" (seed: u64) {
  var rng = random.new(seed)
  label_count = rng.between(1, 5)
  plain = model.random_model(edit rng, rng.between(0, 7), label_count)
  var labels = plain.random_start(edit rng)
  solution = solve_from(plain.problem(), labels)

  expect solution.start_total == plain.total(labels)
  for move in solution.moves {
    next = plain.best_move(labels, move.label)
    expect move.total == plain.total(next) and move.total <= plain.total(labels)
    expect move.switched == next.count(l => l == move.label) - labels.count(l => l == move.label)
    labels = next
  }

  expect solution.labels == labels
  for label in 0..label_count { expect plain.best_move(labels, label) == labels }
}

// The model makes its own search, and doesn't follow the solution's choice of labels or its ending.
fn expect_same_search(plain: model.Model, start: [Int], solution: Solution) {
  label_count = plain.tables[0].size
  var labels = copy start, moves = List<Move>(), tried = Set<Int>()
  while tried.size < label_count {
    label = moves.size % label_count
    next = plain.best_move_by_flow(labels, label)
    if next != labels { tried = Set() }
    tried.add(label)
    switched = next.count(l => l == label) - labels.count(l => l == label)
    moves.push(Move { label, switched, total: plain.total(next) })
    labels = next
  }

  expect solution.start_total == plain.total(start)
  expect solution.moves == moves
  expect solution.labels == labels
}

test "a search of hundreds of nodes and many labels is the model's, move for move" (seed: u64) {
  set_time_limit(120s)
  var rng = random.new(seed)
  label_count = rng.between(3, 9)
  tangle = model.random_model(edit rng, rng.between(8, 300), label_count)
  picture = model.random_picture(edit rng, rng.between(1, 20), 20, label_count)
  for plain in [tangle, picture] {
    expect_same_search(plain, plain.preferred_labels(), solve(plain.problem()))
    start = plain.random_start(edit rng)
    expect_same_search(plain, start, solve_from(plain.problem(), start))
  }
}

test "a larger solution keeps its pins, avoids what's ruled out, and adds up" (seed: u64) {
  var rng = random.new(seed)
  plain = model.random_model(edit rng, 80, rng.between(2, 7))
  Solution { labels, cost, .. } = solve(plain.problem())
  for node, pin in plain.pins { expect pin is none or pin == labels[node] }
  for (node, label) in plain.ruled_out { expect labels[node] != label }
  expect cost.total == plain.total(labels) and cost.by_fee.sum() == cost.fee_total
  expect cost.total == cost.node_total + cost.edge_total + cost.fee_total
  expect cost.by_node.sum() == cost.node_total and cost.by_edge.sum() == cost.edge_total
}

test "a solution doesn't depend on the order of the edges or the fees" (seed: u64) {
  var rng = random.new(seed)
  var plain = model.random_model(edit rng, 40, 4)
  first = solve(plain.problem())
  rng.shuffle(edit plain.edges)
  rng.shuffle(edit plain.fees)
  second = solve(plain.problem())
  expect second.labels == first.labels and second.moves == first.moves
}

// Boykov, Veksler and Zabih showed this, for costs that aren't negative, and no fees.
test "with uniform penalties, the result is within twice the optimum" (seed: u64) {
  var rng = random.new(seed)
  var plain = model.random_model(edit rng, rng.between(1, 6), 3)
  plain.tables = List.filled(2, Penalties.uniform(3).rows)
  plain.costs = plain.costs.map(row => row.map(cost => cost.abs()))
  plain.fees = []
  expect solve(plain.problem()).cost.total <= 2 * plain.optimum()
}

test "scaling a problem up to max_total changes no label" (seed: u64) {
  var rng = random.new(seed)
  var plain = model.random_model(edit rng, rng.between(1, 5), rng.between(2, 4))
  start = plain.random_start(edit rng)
  small = solve_from(plain.problem(), start)

  scale = max_total / max(Int(plain.worst_case()), 1)
  plain.costs = plain.costs.map(row => row.map(cost => cost * scale))
  for edit edge in plain.edges { edge.weight *= scale }
  for edit fee in plain.fees { fee.amount *= scale }

  large = solve_from(plain.problem(), start)
  expect large.labels == small.labels and large.cost.total == small.cost.total * scale
}
