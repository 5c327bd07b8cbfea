// The README's problem. A sensor's second reading disagrees with those around it.
fn readings() -> Problem {
  var problem = Problem.new(Penalties.uniform(2))
  for costs in [[0, 4], [3, 0], [0, 4], [6, 0], [6, 0]] { _ = problem.add_node(costs) }
  for node in 1..5 { problem.add_edge(node - 1, node, weight: 2) }
  problem
}

test "a blip is smoothed away, and a real change is kept" {
  solution = solve(readings())
  expect solution.labels == [0, 0, 0, 1, 1]
  expect solution.cost == Breakdown {
    total: 5,
    node_total: 3,
    edge_total: 2,
    by_node: [0, 3, 0, 0, 0],
    by_edge: [0, 0, 2, 0],
  }
}

test "a solution can be corrected with a pin, and solved again" {
  var problem = readings()
  var labels = solve(problem).labels
  problem.pin(1, 1)
  labels[1] = 1
  solution = solve_from(problem, labels)
  expect solution.labels == [0, 1, 0, 1, 1] and solution.cost.total == 6
}

test "a caller can make the moves one at a time" {
  problem = readings()
  expect expand(problem, [0, 0, 0, 0, 0], 1) == [0, 0, 0, 1, 1]
}

test "a refusal says what's wrong" {
  expect "{ProblemError.wrong_label_count(3, 2)}" == "the problem has 3 labels, but this is for 2"
  expect "{ProblemError.wrong_node_count(1, 4)}" == "the problem has 1 node, but this is for 4"
  expect "{ProblemError.pinned(7, 2)}" == "node 7 is pinned to label 2"
  expect "{ProblemError.fee_without_labels}"
    == "a fee needs at least one label, and this has no labels"
  expect "{ProblemError.negative_fee(-1)}" == "a fee's amount can't be negative, and this is -1"
  expect "{ProblemError.total_too_large}"
    == "the costs, penalties and fees could add up to more than 10^18 (max_total)"
  expect "{PenaltyError.negative(1, 0)}" == "the penalty from label 1 to 0 is negative"
}

// The claims name these constants, so they'd stay true if one were changed.
test "the limits are the ones that the README gives" {
  expect max_total == 1_000_000_000_000_000_000
  expect "{ProblemError.too_many_nodes_or_edges}"
    == "a problem can have 2,000,000,000 nodes, and as many edges"
}

// Three nodes with no edges. The last two would each save 3 with label 1, which has a fee.
fn loners(fee: Int) -> Problem {
  var problem = Problem.new(Penalties.uniform(2))
  for costs in [[0, 9], [3, 0], [3, 0]] { _ = problem.add_node(costs) }
  _ = problem.add_fee([1], fee)
  problem
}

test "an unused label comes in only if it gains more than its fee" {
  expect expand(loners(fee: 5), [0, 0, 0], 1) == [0, 1, 1]
  expect expand(loners(fee: 6), [0, 0, 0], 1) == [0, 0, 0]
}
