test "what's refused leaves the problem as it was" {
  var problem = two_nodes()
  expect problem.add_node([1, 2]) fails :wrong_label_count(3, 2)
  expect problem.add_node([1, 2, Int.max_value()]) fails :total_too_large
  expect problem.add_node([1, 2, Int.min_value()]) fails :total_too_large
  expect problem.add_edge(0, 2) fails :no_such_node(2)
  expect problem.add_edge(-1, 1) fails :no_such_node(-1)
  expect problem.add_edge(0, 1, weight: -1) fails :negative_weight(-1)
  expect problem.add_edge(0, 1, weight: Int.max_value()) fails :total_too_large
  expect problem.add_edge(0, 1, table: 1) fails :no_such_table(1)
  expect problem.add_table(Penalties.uniform(2)) fails :wrong_label_count(3, 2)
  expect problem == two_nodes()
}

test "an edge is refused for its first fault" {
  var problem = Problem.new(Penalties.uniform(2))
  for _ in 0..2 { _ = problem.add_node([0, 0]) }
  expect problem.add_edge(5, 7, -1, 3) fails :no_such_node(5)
  expect problem.add_edge(0, 7, -1, 3) fails :no_such_node(7)
  expect problem.add_edge(0, 1, -1, 3) fails :negative_weight(-1)
  expect problem.add_edge(0, 1, 2 * max_total, 3) fails :no_such_table(3)
  expect problem.add_edge(0, 1, 2 * max_total, 0) fails :total_too_large
}

test "a fee is refused for its first fault, and takes no number" {
  var problem = Problem.new(Penalties.uniform(2))
  expect problem.add_fee([], -1) fails :fee_without_labels
  expect problem.add_fee([0, 2], -1) fails :no_such_label(2)
  expect problem.add_fee([-1], Int.max_value()) fails :no_such_label(-1)
  expect problem.add_fee([0], -1) fails :negative_fee(-1)
  expect problem.add_fee([0], Int.min_value()) fails :negative_fee(_)
  expect problem.add_fee([0], Int.max_value()) fails :total_too_large
  expect problem == Problem.new(Penalties.uniform(2))
  expect problem.add_fee([0], 0) == 0
  expect problem.add_fee([0], 0) == 1
}
