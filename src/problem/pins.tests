test "a second pin can't overrule the first" {
  var problem = two_nodes()
  problem.pin(1, 2)
  problem.pin(1, 2)
  expect problem.pin(1, 0) fails :pinned(1, 2)
  expect problem.pins == [none, 2]
}

test "a pin needs a real node and a real label" {
  var problem = two_nodes()
  expect problem.pin(2, 0) fails :no_such_node(2)
  expect problem.pin(0, 3) fails :no_such_label(3)
  expect problem.unpin(-1) fails :no_such_node(-1)
  expect problem == two_nodes()
}

test "a pin outlasts every other call that builds the problem" {
  var problem = two_nodes()
  problem.pin(0, 2)
  problem.pin(1, 1)
  problem.pin(problem.add_node([1, 0, 1]), 0)
  table = problem.add_table(Penalties.uniform(3))
  problem.add_edge(0, 1, table: table)
  expect problem.pins == [2, 1, 0]

  problem.unpin(1)
  problem.unpin(1)
  expect problem.unpin(3) fails :no_such_node(3)
  expect problem.pins == [2, none, 0]
}
