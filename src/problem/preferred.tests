test "a node prefers its pin, and then its cheapest and lowest label" {
  var problem = two_nodes()
  _ = problem.add_node([8, 3, 3])
  expect problem.preferred_labels() == [1, 0, 1]
  problem.pin(0, 2)
  expect problem.preferred_labels() == [2, 0, 1]
  problem.unpin(0)
  expect problem.preferred_labels() == [1, 0, 1]
}

test "the preferred labels ignore fees" {
  var problem = two_nodes()
  _ = problem.add_fee([1], 1_000)
  expect problem.preferred_labels() == [1, 0]
}
