import random
import ./model
import ./penalties { Penalties }

// Three nodes in a row. Each of the first two would save 3 by taking label 1.
fn row() -> Problem {
  var problem = Problem.new(Penalties.uniform(3))
  for costs in [[3, 0, 9], [3, 0, 9], [0, 9, 9]] { _ = problem.add_node(costs) }
  problem.add_edge(0, 1, weight: 50)
  problem.add_edge(1, 2, weight: 5)
  problem
}

test "nodes switch together when neither could afford to alone" {
  expect expand(row(), [0, 0, 0], 1) == [1, 1, 0]
}

test "a pinned node stays, and holds its neighbor back" {
  var problem = row()
  problem.pin(0, 0)
  expect expand(problem, [0, 0, 0], 1) == [0, 0, 0]
}

test "nothing switches for a tie" {
  var problem = row()
  problem.add_edge(1, 2)
  expect expand(problem, [0, 0, 0], 1) == [0, 0, 0]
}

test "a move is refused a bad label or a bad start" {
  var problem = row()
  problem.pin(2, 1)
  expect expand(problem, [0, 0, 1], 3) fails :no_such_label(3)
  expect expand(problem, [0, 7, 1], 0) fails :no_such_label(7)
  expect expand(problem, [0, 0], 0) fails :wrong_node_count(3, 2)
  expect expand(problem, [0, 0, 0], 1) fails :pinned(2, 1)
}

test "a move is the best of all the sets that could switch" (seed: u64) {
  var rng = random.new(seed)
  label_count = rng.between(1, 5)
  plain = model.random_model(edit rng, rng.between(0, 8), label_count)
  start = plain.random_start(edit rng)
  for label in 0..label_count {
    expect expand(plain.problem(), start, label) == plain.best_move(start, label)
  }
}

// A problem that needs wide numbers is too large to test.
test "a move is the same with wide numbers" (seed: u64) {
  var rng = random.new(seed)
  plain = model.random_model(edit rng, rng.between(0, 40), 4)
  (problem, labels) = (plain.problem(), plain.random_start(edit rng))
  for label in 0..4 {
    move = Expansion.new(problem, labels, label)
    expect move.cut_in_new_network<Wide>() == move.cut_in_new_network<Narrow>()
  }
}

test "only a maximum flow vouches for a move" {
  problem = row()
  labels = [0, 0, 0]
  move = Expansion.new(problem, labels, 1)
  var network = network_for(problem)
  move.encode(edit network)
  expect move.most_saved(network) == 6

  _ = cut.source_side(edit network)
  expect move.most_saved(network) == 1
  expect problem.total([1, 1, 0]) == 5 and problem.total(labels) == 6
}
