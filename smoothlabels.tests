// The problems and helpers that these tests share.

// The README's problem. A sensor's second reading disagrees with those around it.
fn readings() -> Problem {
  var problem = Problem.new(Penalties.uniform(2))
  for costs in [[0, 4], [3, 0], [0, 4], [6, 0], [6, 0]] { _ = problem.add_node(costs) }
  for node in 1..5 { problem.add_edge(node - 1, node, weight: 2) }
  problem
}

fn solve_readings(fee: Int) -> Solution {
  var problem = readings()
  problem.pin(0, 0)
  _ = problem.add_fee([1], fee)
  solve(problem)
}

// Three nodes with no edges. The last two would each save 3 with label 1, which has a fee.
fn loners(fee: Int) -> Problem {
  var problem = Problem.new(Penalties.uniform(2))
  for costs in [[0, 9], [3, 0], [3, 0]] { _ = problem.add_node(costs) }
  _ = problem.add_fee([1], fee)
  problem
}

// Each of three nodes prefers its own label.
fn solve_crops(fees: [Fee]) -> Solution {
  var problem = Problem.new(Penalties.uniform(3))
  for costs in [[0, 9, 9], [4, 0, 9], [4, 9, 0]] { _ = problem.add_node(costs) }
  for fee in fees { _ = problem.add_fee(fee.labels, fee.amount) }
  solve(problem)
}

// Both nodes prefer label 0, which has a large fee.
fn pair_with_fee() -> Problem {
  var problem = Problem.new(Penalties.uniform(3))
  for _ in 0..2 { _ = problem.add_node([0, 1, 1]) }
  _ = problem.add_fee([0], 1_000_000)
  problem
}

// Three nodes in a row, with a label ruled out for the middle one.
fn row(all_costs: [[Int; 3]], weight: Int, ruled_out: Int) -> Problem {
  var problem = Problem.new(Penalties.uniform(3))
  for costs in all_costs { _ = problem.add_node(costs) }
  for node in 1..3 { problem.add_edge(node - 1, node, weight) }
  problem.rule_out(1, ruled_out)
  problem
}

fn moves_of(solution: Solution) -> List<(Int, Int, Int)> {
  solution.moves.map(move => (move.label, move.switched, move.total))
}

fn parts_of(solution: Solution) -> (Int, Int, Int) {
  (solution.cost.node_total, solution.cost.edge_total, solution.cost.fee_total)
}

// Searches, moves and pins.

test "a blip is smoothed away, and a real change is kept" {
  solution = solve(readings())
  expect solution.labels == [0, 0, 0, 1, 1]
  expect solution.cost == Breakdown {
    total: 5,
    node_total: 3,
    edge_total: 2,
    by_node: [0, 3, 0, 0, 0],
    by_edge: [0, 0, 2, 0],
  }
}

test "a solution can be corrected with a pin, and solved again" {
  var problem = readings()
  var labels = solve(problem).labels
  problem.pin(1, 1)
  labels[1] = 1
  solution = solve_from(problem, labels)
  expect solution.labels == [0, 1, 0, 1, 1] and solution.cost.total == 6
}

test "a caller can make the moves one at a time" {
  problem = readings()
  expect expand(problem, [0, 0, 0, 0, 0], 1) == [0, 0, 0, 1, 1]
}

test "with no nodes, each label has a turn and no fee is paid" {
  var problem = Problem.new(Penalties.uniform(3))
  _ = problem.add_fee([0], 5)
  solution = solve(problem)
  expect solution.start_total == 0 and moves_of(solution) == [(0, 0, 0), (1, 0, 0), (2, 0, 0)]
  expect solution.labels == [] and solution.cost.by_fee == [0]
}

test "with one label, there's one move, and that label can't be ruled out" {
  var problem = Problem.new(Penalties.uniform(1))
  for costs in [[-4], [7]] { _ = problem.add_node(costs) }
  problem.add_edge(0, 1, weight: 5)
  _ = problem.add_fee([0], 2)
  solution = solve(problem)
  expect solution.start_total == 5 and moves_of(solution) == [(0, 0, 5)]
  expect solution.labels == [0, 0] and parts_of(solution) == (3, 0, 2)
  expect problem.rule_out(0, 0) fails :last_label(0, 0)
}

test "a broken pin is named before a later fault, and the lowest node's first" {
  var problem = Problem.new(Penalties.uniform(3))
  for _ in 0..2 { _ = problem.add_node([0, 0, 0]) }
  problem.pin(1, 2)
  problem.pin(0, 1)
  expect solve_from(problem, [0, 0]) fails :pinned(0, 1)
  expect expand(problem, [0, 0], 9) fails :pinned(0, 1)
  expect expand(problem, [1, 2], 9) fails :no_such_label(9)

  problem.rule_out(0, 0)
  expect problem.pin(0, 0) fails :pinned(0, 1)
}

// Fees.

test "an unused label comes in only if it gains more than its fee" {
  expect expand(loners(fee: 5), [0, 0, 0], 1) == [0, 1, 1]
  expect expand(loners(fee: 6), [0, 0, 0], 1) == [0, 0, 0]
}

test "a real change is kept if it's worth its fee" {
  solution = solve_readings(fee: 9)
  expect solution.start_total == 15 and moves_of(solution) == [(0, 1, 14), (1, 0, 14)]
  expect solution.labels == [0, 0, 0, 1, 1] and parts_of(solution) == (3, 2, 9)
}

test "a real change is smoothed away if it isn't worth its fee" {
  solution = solve_readings(fee: 11)
  expect solution.start_total == 17 and moves_of(solution) == [(0, 3, 15), (1, 0, 15)]
  expect solution.labels == [0, 0, 0, 0, 0] and parts_of(solution) == (15, 0, 0)
}

test "nodes that share no edge leave together to save a fee, but not for a tie" {
  solution = solve(loners(fee: 7))
  expect solution.labels == [0, 0, 0] and solution.cost.total == 6

  tie = solve(loners(fee: 6))
  expect tie.labels == [0, 1, 1] and tie.cost.total == 6
}

test "a fee can't be saved while a pinned node has its label" {
  var problem = loners(fee: 7)
  problem.pin(1, 1)
  solution = solve(problem)
  expect solution.labels == [0, 1, 1] and solution.cost.total == 7
}

test "a shared fee is saved only by emptying all of its labels" {
  kept = solve_crops([Fee { labels: [1, 2], amount: 5 }])
  expect kept.labels == [0, 1, 2] and kept.cost.total == 5

  saved = solve_crops([Fee { labels: [1, 2], amount: 9 }])
  expect saved.labels == [0, 0, 0] and saved.cost.total == 8
}

test "one move can save several fees" {
  solution = solve_crops([Fee { labels: [1], amount: 5 }, Fee { labels: [2], amount: 5 }])
  expect solution.start_total == 10 and moves_of(solution) == [(0, 2, 8), (1, 0, 8), (2, 0, 8)]
  expect solution.labels == [0, 0, 0]
}

// Ruling out.

test "the preferred labels pass over what's ruled out, until it's allowed again" {
  var problem = Problem.new(Penalties.uniform(3))
  for costs in [[0, 5, 3], [0, 4, 4], [0, 1, 1]] { _ = problem.add_node(costs) }
  for node in [0, 0, 1] { problem.rule_out(node, 0) }
  expect problem.preferred_labels() == [2, 1, 0]
  expect solve(problem).labels == [2, 1, 0] and solve(problem).cost.total == 7

  problem.allow(0, 0)
  solution = solve(problem)
  expect solution.labels == [0, 1, 0] and solution.cost.total == 4

  problem.allow(2, 0)
  expect solve(problem) == solution
}

test "heavy edges can't outweigh ruling a label out" {
  costs = [[0, 9, 9], [0, 4, 2], [0, 9, 9]]
  light = solve(row(costs, weight: 3, ruled_out: 0))
  expect light.labels == [0, 2, 0] and light.cost.total == 8

  heavy = solve(row(costs, weight: 20, ruled_out: 0))
  expect heavy.start_total == 42 and heavy.labels == [2, 2, 2]
  expect moves_of(heavy) == [(0, 0, 42), (1, 3, 22), (2, 3, 20), (0, 0, 20), (1, 0, 20)]
}

test "other nodes still take a label that's ruled out for one, but not for a tie" {
  costs = [[5, 0, 5]; 3]
  expect expand(row(costs, weight: 1, ruled_out: 1), [0, 0, 0], 1) == [1, 0, 1]
  expect expand(row(costs, weight: 5, ruled_out: 1), [0, 0, 0], 1) == [0, 0, 0]
}

test "a ruled-out label is refused in a start, and still priced in a breakdown" {
  var problem = row([[5, 0, 5]; 3], weight: 1, ruled_out: 1)
  problem.rule_out(2, 1)
  expect solve_from(problem, [1, 1, 1]) fails :ruled_out(1, 1)
  expect expand(problem, [1, 1, 1], 0) fails :ruled_out(1, 1)
  expect solve_from(problem, [1, 0, 1]) fails :ruled_out(2, 1)

  cost = problem.breakdown([0, 1, 0])
  expect (cost.node_total, cost.edge_total, cost.total) == (10, 2, 12)

  // It's named even if an earlier node breaks its pin.
  problem.pin(0, 0)
  expect solve_from(problem, [1, 1, 1]) fails :ruled_out(1, 1)
}

test "leaving each node two labels doesn't make a search find the optimum" {
  var problem = Problem.new(Penalties.linear(4))
  for _ in 0..2 { _ = problem.add_node([12, 0, 0, 0]) }
  problem.add_edge(0, 1, weight: 10)
  for (node, label) in [(0, 1), (0, 3), (1, 1), (1, 2)] { problem.rule_out(node, label) }
  stuck = solve_from(problem, [0, 0])
  expect moves_of(stuck) == [(0, 0, 24), (1, 0, 24), (2, 0, 24), (3, 0, 24)]
  expect stuck.cost.total == 24
  expect solve(problem).labels == [2, 3] and solve(problem).cost.total == 10
}

// Fees and ruling out together.

test "a fee can't be saved if a node that pays it has no other label" {
  var problem = loners(fee: 7)
  expect solve(problem).labels == [0, 0, 0] and solve(problem).cost.total == 6
  problem.rule_out(1, 0)
  expect solve(problem).labels == [0, 1, 1] and solve(problem).cost.total == 7
}

test "a fee that no one label can save is paid, until its labels are ruled out" {
  var problem = pair_with_fee()
  expect solve(problem).labels == [1, 1] and solve(problem).cost.total == 2

  problem.rule_out(0, 2)
  problem.rule_out(1, 1)
  expect solve(problem).labels == [0, 0] and solve(problem).cost.total == 1_000_000

  for node in 0..2 { problem.rule_out(node, 0) }
  expect solve(problem).labels == [1, 2] and solve(problem).cost.total == 2
}

test "a fee's label can't be ruled out for a node that's pinned to it or has no other" {
  var problem = pair_with_fee()
  problem.pin(0, 0)
  expect problem.rule_out(0, 0) fails :pinned(0, 0)

  for label in [1, 2] { problem.rule_out(1, label) }
  expect problem.rule_out(1, 0) fails :last_label(1, 0)
}

// Limits and messages.

// The claims name these constants, so they'd stay true if one were changed.
test "the limits are the ones that the README gives" {
  expect max_total == 1_000_000_000_000_000_000
  expect "{ProblemError.too_many_nodes_or_edges}"
    == "a problem can have 2,000,000,000 nodes, and as many edges"
}

test "the largest fee that fits can be saved" {
  var problem = Problem.new(Penalties.uniform(2))
  _ = problem.add_node([1, 0])
  _ = problem.add_fee([1], max_total - 1)
  solution = solve(problem)
  expect solution.start_total == max_total - 1
  expect solution.labels == [0] and solution.cost.total == 1
}

test "an edge that can cost nothing may have any weight" {
  var problem = Problem.new(Penalties.linear(2, cap: 0))
  for costs in [[0, 1], [1, 0]] { _ = problem.add_node(costs) }
  problem.add_edge(0, 1, weight: Int.max_value())
  expect solve(problem).labels == [0, 1] and solve(problem).cost.total == 0
}

test "ruling out uses none of the limit" {
  var problem = Problem.new(Penalties.uniform(2))
  _ = problem.add_node([0, max_total])
  problem.rule_out(0, 0)
  problem.rule_out(0, 0)
  expect problem.rule_out(0, 1) fails :last_label(0, 1)
  expect solve(problem).labels == [1] and solve(problem).cost.total == max_total
}

test "a ruled-out label's cost still counts toward the limit" {
  var problem = Problem.new(Penalties.uniform(2))
  problem.rule_out(problem.add_node([0, max_total]), 1)
  expect problem.add_node([0, 1]) fails :total_too_large
}

test "a refusal says what's wrong" {
  expect "{ProblemError.wrong_label_count(3, 2)}" == "the problem has 3 labels, but this is for 2"
  expect "{ProblemError.wrong_node_count(1, 4)}" == "the problem has 1 node, but this is for 4"
  expect "{ProblemError.pinned(7, 2)}" == "node 7 is pinned to label 2"
  expect "{ProblemError.ruled_out(7, 2)}" == "label 2 is ruled out for node 7"
  expect "{ProblemError.last_label(7, 2)}" == "label 2 is the last one that node 7 has left"
  expect "{ProblemError.fee_without_labels}"
    == "a fee needs at least one label, and this has no labels"
  expect "{ProblemError.negative_fee(-1)}" == "a fee's amount can't be negative, and this is -1"
  expect "{ProblemError.total_too_large}"
    == "the costs, penalties and fees could add up to more than 10^18 (max_total)"
  expect "{PenaltyError.negative(1, 0)}" == "the penalty from label 1 to 0 is negative"
}
