test "a breakdown has each node's cost and each edge's penalty" {
  var problem = two_nodes()
  expect problem.add_node([7, 7, 3]) == 2
  problem.add_edge(0, 1, weight: 10)
  problem.add_edge(1, 2)
  expect problem.breakdown([1, 0, 2])
    == Breakdown { total: 13, node_total: 1, edge_total: 12, by_node: [0, -2, 3], by_edge: [10, 2] }
}

test "an edge reads its own table, from the row of its first node" {
  var problem = two_nodes()
  uphill = problem.add_table(Penalties.of([[0, 3, 6], [0, 0, 3], [0, 0, 0]]))
  problem.add_edge(0, 1, table: uphill)
  problem.add_edge(1, 0, table: uphill)
  problem.add_edge(1, 0)
  expect problem.breakdown([0, 2]).by_edge == [6, 0, 2]
}

test "repeated edges add up, and an edge from a node to itself is free" {
  var problem = two_nodes()
  for (from, to) in [(0, 1), (0, 1), (1, 1)] { problem.add_edge(from, to) }
  expect problem.breakdown([0, 1]).by_edge == [1, 1, 0]
}

test "a labeling needs one real label for each node" {
  expect two_nodes().breakdown([0]) fails :wrong_node_count(2, 1)
  expect two_nodes().breakdown([0, 3]) fails :no_such_label(3)
  expect two_nodes().breakdown([-1, 0]) fails :no_such_label(-1)
}

fn four_fees() -> Problem {
  var problem = Problem.new(Penalties.uniform(3))
  expect problem.add_fee([1, 2], 5) == 0
  expect problem.add_fee([2], 3) == 1
  expect problem.add_fee([1, 1], 1) == 2
  expect problem.add_fee([0, 1, 2], 2) == 3
  problem
}

test "a breakdown has what each fee charged" {
  var problem = four_fees()
  for costs in [[0, 9, 9], [4, 0, 9], [4, 9, 0]] { _ = problem.add_node(costs) }
  problem.add_edge(0, 1, weight: 2)
  expect problem.breakdown([0, 1, 1]) == Breakdown {
    total: 19,
    node_total: 9,
    edge_total: 2,
    fee_total: 8,
    by_node: [0, 0, 9],
    by_edge: [2],
    by_fee: [5, 0, 1, 2],
  }
}

test "a problem with no nodes pays no fee" {
  cost = four_fees().breakdown([])
  expect cost.by_fee == [0, 0, 0, 0] and cost.total == 0
}
