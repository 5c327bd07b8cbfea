test "ruling out and allowing need a real node, and then a real label" {
  var problem = Problem.new(Penalties.uniform(2))
  _ = problem.add_node([0, max_total])
  before = problem
  expect problem.rule_out(1, 2) fails :no_such_node(1)
  expect problem.rule_out(0, 2) fails :no_such_label(2)
  expect problem.rule_out(-1, -1) fails :no_such_node(-1)
  expect problem.rule_out(0, -1) fails :no_such_label(-1)
  expect problem.allow(1, 2) fails :no_such_node(1)
  expect problem.allow(0, 2) fails :no_such_label(2)
  expect problem == before
}

test "a node's last label can't be ruled out until another is allowed" {
  var problem = two_nodes()
  last = each(0..3)
  for step in [1, 2, 2, 1] { problem.rule_out(1, (last + step) % 3) }
  before = problem
  expect problem.rule_out(1, last) fails :last_label(1, _)
  expect problem == before

  problem.rule_out(0, last)
  problem.allow(1, (last + each(1, 2)) % 3)
  problem.rule_out(1, last)
}

test "the label that a node is pinned to can't be ruled out until it's unpinned" {
  var problem = two_nodes()
  problem.pin(1, 2)
  before = problem
  expect problem.rule_out(1, 2) fails :pinned(1, 2)
  expect problem == before

  problem.unpin(1)
  problem.rule_out(1, 2)
}

test "a node can't be pinned to a ruled-out label until it's allowed" {
  var problem = two_nodes()
  problem.rule_out(1, 2)
  before = problem
  expect problem.pin(1, 2) fails :ruled_out(1, 2)
  expect problem == before

  problem.allow(1, 2)
  problem.pin(1, 2)
}

test "a pinned node's other labels can be ruled out, and stay so when it's unpinned" {
  var problem = two_nodes()
  problem.pin(1, 2)
  for label in [0, 1] { problem.rule_out(1, label) }
  expect problem.rule_out(1, 2) fails :last_label(1, 2)

  problem.unpin(1)
  expect problem.pin(1, 0) fails :ruled_out(1, 0)
}
