test "nodes and edges may use all of max_total, and no more" {
  var problem = Problem.new(Penalties.uniform(2))
  _ = problem.add_node([0, max_total / 4])
  _ = problem.add_node([max_total / 4, -1])
  expect problem.add_edge(0, 1, weight: max_total / 2 + 1) fails :total_too_large
  problem.add_edge(0, 1, weight: max_total / 2)
  expect problem.add_node([0, -1]) fails :total_too_large
  expect problem.breakdown([1, 0]).total == max_total
}

test "an edge counts the largest penalty in its own table toward the limit" {
  var problem = Problem.new(Penalties.uniform(2))
  node = problem.add_node([0, 0])
  table = problem.add_table(Penalties.of([[0, 1], [1_000, 0]]))
  expect problem.add_edge(node, node, max_total / 1_000 + 1, table) fails :total_too_large
  problem.add_edge(node, node, max_total / 1_000, table)
  expect problem.add_edge(node, node) fails :total_too_large
}

test "a fee's whole amount counts toward the limit" {
  var problem = Problem.new(Penalties.uniform(2))
  _ = problem.add_node([1, 0])
  expect problem.add_fee([1], max_total) fails :total_too_large
  expect problem.add_fee([1], max_total - 1) == 0
  expect problem.add_node([1, 0]) fails :total_too_large
  expect problem.add_edge(0, 0) fails :total_too_large
  expect problem.add_fee([0], 1) fails :total_too_large
}
