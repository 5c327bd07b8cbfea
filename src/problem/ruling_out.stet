// Keeping a node from having a label.

part of problem

// Keeps a node from having a label, whatever that costs. It can't be the last label that the node
// has left, or the one that it's pinned to.
pub fn Problem.rule_out(edit self, node: Int, label: Int) fails ProblemError {
  claim never panics
  claim succeeds
    == (@has_node(node)
      and @has_label(label)
      and @pins[node] != label
      and (old self).leaves_another(node, label))
  claim if fails { identical(self, old self) }
  claim if succeeds {
    @rules_out(node, label) and differ_only_at(old self, self, node, label)
  }

  claim identical(self, Problem { ..old self, ruled_out: @ruled_out })

  @check_node(node)
  @check_label(label)
  if @is_ruled_out(node, label) { return }
  if not @has_another_label(node, label) { fail :last_label(node, label) }
  if @pins[node] == label { fail :pinned(node, label) }

  @ruled_out[label].grow_to(node + 1, false)
  @ruled_out[label][node] = true
}

// Undoes `rule_out`. It does nothing if the label isn't ruled out for the node.
pub fn Problem.allow(edit self, node: Int, label: Int) fails ProblemError {
  claim never panics
  claim succeeds == (@has_node(node) and @has_label(label))
  claim if fails or not (old self).rules_out(node, label) { identical(self, old self) }
  claim if succeeds {
    not @rules_out(node, label) and differ_only_at(old self, self, node, label)
  }

  claim identical(self, Problem { ..old self, ruled_out: @ruled_out })

  @check_node(node)
  @check_label(label)
  if @is_ruled_out(node, label) { @ruled_out[label][node] = false }
}

fn Problem.is_ruled_out(self, node: Int, label: Int) -> Bool { @ruled_out[label].get(node) == true }

// This tries the nearest labels first. If it began at 0, ruling out a run of a node's labels would
// take time in proportion to the square of their number.
fn Problem.has_another_label(self, node: Int, label: Int) -> Bool {
  proved require @has_label(label)
  claim result == @leaves_another(node, label)

  for distance in 1..@label_count() {
    (lower, higher) = (label - distance, label + distance)
    if lower >= 0 and not @is_ruled_out(node, lower) { return true }
    if higher < @label_count() and not @is_ruled_out(node, higher) { return true }
  }

  false
}

// The claims are written in terms of these definitions, which are never compiled.

spec fn is_marked(columns: [List<Bool>], node: Int, label: Int) -> Bool {
  0 <= label < columns.size and 0 <= node < columns[label].size and columns[label][node]
}

spec fn has_label_left(ruled_out: [List<Bool>], node: Int) -> Bool {
  any label in 0..ruled_out.size { not is_marked(ruled_out, node, label) }
}

pub spec fn Problem.rules_out(self, node: Int, label: Int) -> Bool {
  is_marked(@ruled_out, node, label)
}

// Whether the node has some other label that isn't ruled out.
pub spec fn Problem.leaves_another(self, node: Int, label: Int) -> Bool {
  any other in 0..@costs.size { other != label and not @rules_out(node, other) }
}

// Whether the two rule out the same, apart from this label for this node.
pub spec fn differ_only_at(before: Problem, after: Problem, node: Int, label: Int) -> Bool {
  every at: Int {
    every other: Int {
      (at == node and other == label) or after.rules_out(at, other) == before.rules_out(at, other)
    }
  }
}
