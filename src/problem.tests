import random
import ./model { Model }

// The tests of each part, in problem/, share this.
fn two_nodes() -> Problem {
  var problem = Problem.new(Penalties.linear(3))
  _ = problem.add_node([5, 0, 9])
  _ = problem.add_node([-2, 4, 1])
  problem
}

// Makes one random call on the problem. It changes the model to match before it knows whether the
// call will be refused. A few of these costs, weights or fees are enough to reach the limit.
fn call_both(edit rng: random.Rng, edit problem: Problem, edit plain: Model) {
  (node, label) = (rng.below(plain.costs.size), rng.below(3))
  unit = max_total / 100
  match rng.below(9) {
    0 => {
      costs = List.filled_by(3, _ => unit * rng.between(-9, 9))
      plain.costs.push(costs)
      plain.pins.push(none)
      _ = problem.add_node(costs)
    }
    1 => {
      (to, table) = (rng.below(plain.costs.size), rng.below(plain.tables.size))
      weight = unit * rng.below(4)
      plain.edges.push(model.Edge { from: node, to, weight, table })
      problem.add_edge(node, to, weight, table)
    }
    2 => {
      rows = model.random_table(edit rng, 3)
      plain.tables.push(rows)
      _ = problem.add_table(Penalties.of(rows))
    }
    3 => {
      plain.pins[node] = label
      problem.pin(node, label)
    }
    4 => {
      fee = Fee { labels: [label, rng.below(3)], amount: unit * rng.below(9) }
      plain.fees.push(fee)
      _ = problem.add_fee(fee.labels, fee.amount)
    }
    5 | 6 => {
      plain.ruled_out.add((node, label))
      problem.rule_out(node, label)
    }
    7 => {
      plain.ruled_out.swap_remove((node, label))
      problem.allow(node, label)
    }
    else => {
      plain.pins[node] = none
      problem.unpin(node)
    }
  }
}

test "a problem that's built in any order is the model's, and refuses only what it must" (
  seed: u64,
) {
  var rng = random.new(seed)
  var plain = model.random_model(edit rng, 3, 3)
  var problem = plain.problem()
  for _ in 0..90 {
    var wanted = copy plain
    was_accepted = {
      call_both(edit rng, edit problem, edit wanted)
      true
    } catch _ {
      false
    }

    moves_a_pin = any node, pin in plain.pins {
      pin is not none and wanted.pins[node] is not none and wanted.pins[node] != pin
    }

    leaves_no_label = any node in 0..wanted.pins.size { wanted.choices(node).is_empty() }
    fits = wanted.worst_case() <= 1_000_000_000_000_000_000
    expect was_accepted == (fits and not moves_a_pin and not leaves_no_label)
    if was_accepted { plain = wanted }

    labels = plain.random_start(edit rng)
    expect problem.pins == plain.pins and problem.breakdown(labels).total == plain.total(labels)
    expect problem.preferred_labels() == plain.preferred_labels()
    for node in 0..labels.size {
      for label in 0..3 {
        expect problem.is_ruled_out(node, label) == plain.ruled_out.has((node, label))
      }
    }
  }
}
