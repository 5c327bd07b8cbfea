// Rules out tens of millions of labels, and solves a heavy chain of a million nodes that has some.

import smoothlabels { Penalties, Problem }
import ./support/timed

// Each of these takes a few seconds in the gate, which doesn't optimize.
const time_limit = 30s

data WrongAnswer { name: Text }

fn main() {
  check("one label left", keeps_the_one_label_left)
  check("heavy chain", heavy_chain_breaks_where_it_must)
}

fn check(name: Str, is_right: fn() -> Bool fails smoothlabels.ProblemError) {
  if not timed.run(name, time_limit, is_right) { fail WrongAnswer { name } }
}

// Ruling out all but one of a node's labels, upward or downward, mustn't take time in proportion to
// the square of their number.
fn keeps_the_one_label_left() -> Bool {
  label_count = 4_000
  kept = List.filled_by(8_000, node => 7 * node % label_count)
  var problem = Problem.new(Penalties.uniform(label_count))
  for own in kept {
    node = problem.add_node(List.filled_by(label_count, label => Int(label == own)))
    for step in 0..label_count {
      label = if node % 2 == 0 { step } else { label_count - 1 - step }
      if label != own { problem.rule_out(node, label) }
    }
  }

  problem.preferred_labels() == kept
}

// Every thousandth node has a label ruled out, 0 and 1 by turns. So the chain has to break once
// between each two of them, and only the nodes that can't have label 0 pay for label 1.
fn heavy_chain_breaks_where_it_must() -> Bool {
  (node_count, weight) = (1_000_000, 100_000_000)
  var problem = Problem.new(Penalties.uniform(2))
  for _ in 0..node_count {
    node = problem.add_node([0, 1])
    if node > 0 { problem.add_edge(node - 1, node, weight) }
    if node % 1_000 == 0 { problem.rule_out(node, node / 1_000 % 2) }
  }

  start = List.filled_by(node_count, node => Int(node % 2_000 != 1_000))
  solution = smoothlabels.solve_from(problem, start)
  solution.labels == List.filled_by(node_count, node => Int(node % 2_000 == 0))
    and solution.cost.total == 999 * weight + 500
}
