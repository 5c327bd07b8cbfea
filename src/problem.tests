import random
import ./model { Model }

fn two_nodes() -> Problem {
  var problem = Problem.new(Penalties.linear(3))
  _ = problem.add_node([5, 0, 9])
  _ = problem.add_node([-2, 4, 1])
  problem
}

test "a breakdown has each node's cost and each edge's penalty" {
  var problem = two_nodes()
  expect problem.add_node([7, 7, 3]) == 2
  problem.add_edge(0, 1, weight: 10)
  problem.add_edge(1, 2)
  expect problem.breakdown([1, 0, 2])
    == Breakdown { total: 13, node_total: 1, edge_total: 12, by_node: [0, -2, 3], by_edge: [10, 2] }
}

test "an edge reads its own table, from the row of its first node" {
  var problem = two_nodes()
  uphill = problem.add_table(Penalties.of([[0, 3, 6], [0, 0, 3], [0, 0, 0]]))
  problem.add_edge(0, 1, table: uphill)
  problem.add_edge(1, 0, table: uphill)
  problem.add_edge(1, 0)
  expect problem.breakdown([0, 2]).by_edge == [6, 0, 2]
}

test "repeated edges add up, and an edge from a node to itself is free" {
  var problem = two_nodes()
  for (from, to) in [(0, 1), (0, 1), (1, 1)] { problem.add_edge(from, to) }
  expect problem.breakdown([0, 1]).by_edge == [1, 1, 0]
}

test "what's refused leaves the problem as it was" {
  var problem = two_nodes()
  expect problem.add_node([1, 2]) fails :wrong_label_count(3, 2)
  expect problem.add_node([1, 2, Int.max_value()]) fails :total_too_large
  expect problem.add_node([1, 2, Int.min_value()]) fails :total_too_large
  expect problem.add_edge(0, 2) fails :no_such_node(2)
  expect problem.add_edge(-1, 1) fails :no_such_node(-1)
  expect problem.add_edge(0, 1, weight: -1) fails :negative_weight(-1)
  expect problem.add_edge(0, 1, weight: Int.max_value()) fails :total_too_large
  expect problem.add_edge(0, 1, table: 1) fails :no_such_table(1)
  expect problem.add_table(Penalties.uniform(2)) fails :wrong_label_count(3, 2)
  expect problem == two_nodes()
}

test "an edge is refused for its first fault" {
  var problem = Problem.new(Penalties.uniform(2))
  for _ in 0..2 { _ = problem.add_node([0, 0]) }
  expect problem.add_edge(5, 7, -1, 3) fails :no_such_node(5)
  expect problem.add_edge(0, 7, -1, 3) fails :no_such_node(7)
  expect problem.add_edge(0, 1, -1, 3) fails :negative_weight(-1)
  expect problem.add_edge(0, 1, 2 * max_total, 3) fails :no_such_table(3)
  expect problem.add_edge(0, 1, 2 * max_total, 0) fails :total_too_large
}

test "a labeling needs one real label for each node" {
  expect two_nodes().breakdown([0]) fails :wrong_node_count(2, 1)
  expect two_nodes().breakdown([0, 3]) fails :no_such_label(3)
  expect two_nodes().breakdown([-1, 0]) fails :no_such_label(-1)
}

test "nodes and edges may use all of max_total, and no more" {
  var problem = Problem.new(Penalties.uniform(2))
  _ = problem.add_node([0, max_total / 4])
  _ = problem.add_node([max_total / 4, -1])
  expect problem.add_edge(0, 1, weight: max_total / 2 + 1) fails :total_too_large
  problem.add_edge(0, 1, weight: max_total / 2)
  expect problem.add_node([0, -1]) fails :total_too_large
  expect problem.breakdown([1, 0]).total == max_total
}

test "a node prefers its pin, and then its cheapest and lowest label" {
  var problem = two_nodes()
  _ = problem.add_node([8, 3, 3])
  expect problem.preferred_labels() == [1, 0, 1]
  problem.pin(0, 2)
  expect problem.preferred_labels() == [2, 0, 1]
  problem.unpin(0)
  expect problem.preferred_labels() == [1, 0, 1]
}

test "a second pin can't overrule the first" {
  var problem = two_nodes()
  problem.pin(1, 2)
  problem.pin(1, 2)
  expect problem.pin(1, 0) fails :pinned(1, 2)
  expect problem.pins == [none, 2]
}

test "a pin needs a real node and a real label" {
  var problem = two_nodes()
  expect problem.pin(2, 0) fails :no_such_node(2)
  expect problem.pin(0, 3) fails :no_such_label(3)
  expect problem.unpin(-1) fails :no_such_node(-1)
  expect problem == two_nodes()
}

test "a pin outlasts every other call that builds the problem" {
  var problem = two_nodes()
  problem.pin(0, 2)
  problem.pin(1, 1)
  problem.pin(problem.add_node([1, 0, 1]), 0)
  table = problem.add_table(Penalties.uniform(3))
  problem.add_edge(0, 1, table: table)
  expect problem.pins == [2, 1, 0]

  problem.unpin(1)
  problem.unpin(1)
  expect problem.unpin(3) fails :no_such_node(3)
  expect problem.pins == [2, none, 0]
}

test "ruling out and allowing need a real node, and then a real label" {
  var problem = Problem.new(Penalties.uniform(2))
  _ = problem.add_node([0, max_total])
  before = problem
  expect problem.rule_out(1, 2) fails :no_such_node(1)
  expect problem.rule_out(0, 2) fails :no_such_label(2)
  expect problem.rule_out(-1, -1) fails :no_such_node(-1)
  expect problem.rule_out(0, -1) fails :no_such_label(-1)
  expect problem.allow(1, 2) fails :no_such_node(1)
  expect problem.allow(0, 2) fails :no_such_label(2)
  expect problem == before
}

test "a node's last label can't be ruled out until another is allowed" {
  var problem = two_nodes()
  last = each(0..3)
  for step in [1, 2, 2, 1] { problem.rule_out(1, (last + step) % 3) }
  before = problem
  expect problem.rule_out(1, last) fails :last_label(1, _)
  expect problem == before

  problem.rule_out(0, last)
  problem.allow(1, (last + each(1, 2)) % 3)
  problem.rule_out(1, last)
}

test "the label that a node is pinned to can't be ruled out until it's unpinned" {
  var problem = two_nodes()
  problem.pin(1, 2)
  before = problem
  expect problem.rule_out(1, 2) fails :pinned(1, 2)
  expect problem == before

  problem.unpin(1)
  problem.rule_out(1, 2)
}

test "a node can't be pinned to a ruled-out label until it's allowed" {
  var problem = two_nodes()
  problem.rule_out(1, 2)
  before = problem
  expect problem.pin(1, 2) fails :ruled_out(1, 2)
  expect problem == before

  problem.allow(1, 2)
  problem.pin(1, 2)
}

test "a pinned node's other labels can be ruled out, and stay so when it's unpinned" {
  var problem = two_nodes()
  problem.pin(1, 2)
  for label in [0, 1] { problem.rule_out(1, label) }
  expect problem.rule_out(1, 2) fails :last_label(1, 2)

  problem.unpin(1)
  expect problem.pin(1, 0) fails :ruled_out(1, 0)
}

test "an edge counts the largest penalty in its own table toward the limit" {
  var problem = Problem.new(Penalties.uniform(2))
  node = problem.add_node([0, 0])
  table = problem.add_table(Penalties.of([[0, 1], [1_000, 0]]))
  expect problem.add_edge(node, node, max_total / 1_000 + 1, table) fails :total_too_large
  problem.add_edge(node, node, max_total / 1_000, table)
  expect problem.add_edge(node, node) fails :total_too_large
}

test "a fee is refused for its first fault, and takes no number" {
  var problem = Problem.new(Penalties.uniform(2))
  expect problem.add_fee([], -1) fails :fee_without_labels
  expect problem.add_fee([0, 2], -1) fails :no_such_label(2)
  expect problem.add_fee([-1], Int.max_value()) fails :no_such_label(-1)
  expect problem.add_fee([0], -1) fails :negative_fee(-1)
  expect problem.add_fee([0], Int.min_value()) fails :negative_fee(_)
  expect problem.add_fee([0], Int.max_value()) fails :total_too_large
  expect problem == Problem.new(Penalties.uniform(2))
  expect problem.add_fee([0], 0) == 0
  expect problem.add_fee([0], 0) == 1
}

test "a fee's whole amount counts toward the limit" {
  var problem = Problem.new(Penalties.uniform(2))
  _ = problem.add_node([1, 0])
  expect problem.add_fee([1], max_total) fails :total_too_large
  expect problem.add_fee([1], max_total - 1) == 0
  expect problem.add_node([1, 0]) fails :total_too_large
  expect problem.add_edge(0, 0) fails :total_too_large
  expect problem.add_fee([0], 1) fails :total_too_large
}

fn four_fees() -> Problem {
  var problem = Problem.new(Penalties.uniform(3))
  expect problem.add_fee([1, 2], 5) == 0
  expect problem.add_fee([2], 3) == 1
  expect problem.add_fee([1, 1], 1) == 2
  expect problem.add_fee([0, 1, 2], 2) == 3
  problem
}

test "a breakdown has what each fee charged" {
  var problem = four_fees()
  for costs in [[0, 9, 9], [4, 0, 9], [4, 9, 0]] { _ = problem.add_node(costs) }
  problem.add_edge(0, 1, weight: 2)
  expect problem.breakdown([0, 1, 1]) == Breakdown {
    total: 19,
    node_total: 9,
    edge_total: 2,
    fee_total: 8,
    by_node: [0, 0, 9],
    by_edge: [2],
    by_fee: [5, 0, 1, 2],
  }
}

test "a problem with no nodes pays no fee" {
  cost = four_fees().breakdown([])
  expect cost.by_fee == [0, 0, 0, 0] and cost.total == 0
}

test "the preferred labels ignore fees" {
  var problem = two_nodes()
  _ = problem.add_fee([1], 1_000)
  expect problem.preferred_labels() == [1, 0]
}

// Makes one random call on the problem. It changes the model to match before it knows whether the
// call will be refused. A few of these costs, weights or fees are enough to reach the limit.
fn call_both(edit rng: random.Rng, edit problem: Problem, edit plain: Model) {
  (node, label) = (rng.below(plain.costs.size), rng.below(3))
  unit = max_total / 100
  match rng.below(9) {
    0 => {
      costs = List.filled_by(3, _ => unit * rng.between(-9, 9))
      plain.costs.push(costs)
      plain.pins.push(none)
      _ = problem.add_node(costs)
    }
    1 => {
      (to, table) = (rng.below(plain.costs.size), rng.below(plain.tables.size))
      weight = unit * rng.below(4)
      plain.edges.push(model.Edge { from: node, to, weight, table })
      problem.add_edge(node, to, weight, table)
    }
    2 => {
      rows = model.random_table(edit rng, 3)
      plain.tables.push(rows)
      _ = problem.add_table(Penalties.of(rows))
    }
    3 => {
      plain.pins[node] = label
      problem.pin(node, label)
    }
    4 => {
      fee = Fee { labels: [label, rng.below(3)], amount: unit * rng.below(9) }
      plain.fees.push(fee)
      _ = problem.add_fee(fee.labels, fee.amount)
    }
    5 | 6 => {
      plain.ruled_out.add((node, label))
      problem.rule_out(node, label)
    }
    7 => {
      plain.ruled_out.swap_remove((node, label))
      problem.allow(node, label)
    }
    else => {
      plain.pins[node] = none
      problem.unpin(node)
    }
  }
}

test "a problem that's built in any order is the model's, and refuses only what it must" (
  seed: u64,
) {
  var rng = random.new(seed)
  var plain = model.random_model(edit rng, 3, 3)
  var problem = plain.problem()
  for _ in 0..90 {
    var wanted = copy plain
    was_accepted = {
      call_both(edit rng, edit problem, edit wanted)
      true
    } catch _ {
      false
    }

    moves_a_pin = any node, pin in plain.pins {
      pin is not none and wanted.pins[node] is not none and wanted.pins[node] != pin
    }

    leaves_no_label = any node in 0..wanted.pins.size { wanted.choices(node).is_empty() }
    fits = wanted.worst_case() <= 1_000_000_000_000_000_000
    expect was_accepted == (fits and not moves_a_pin and not leaves_no_label)
    if was_accepted { plain = wanted }

    labels = plain.random_start(edit rng)
    expect problem.pins == plain.pins and problem.breakdown(labels).total == plain.total(labels)
    expect problem.preferred_labels() == plain.preferred_labels()
    for node in 0..labels.size {
      for label in 0..3 {
        expect problem.is_ruled_out(node, label) == plain.ruled_out.has((node, label))
      }
    }
  }
}
