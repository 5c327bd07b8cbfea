// Holding a node to a label.

part of problem

// Holds a node to a label, whatever that costs. To pin it to another, unpin it first. The label
// can't be one that's ruled out for it.
pub fn Problem.pin(edit self, node: Int, label: Int) fails ProblemError {
  claim never panics
  claim succeeds
    == (@has_node(node)
      and @has_label(label)
      and ((old @pins)[node] else label) == label
      and not @rules_out(node, label))
  claim if fails { identical(self, old self) }
  claim if succeeds {
    identical(self, Problem { ..old self, pins: (old @pins).with_item_at(node, label) })
  }

  @check_node(node)
  @check_label(label)
  if @pins[node] is some(held) and held != label { fail :pinned(node, held) }
  if @is_ruled_out(node, label) { fail :ruled_out(node, label) }
  @pins[node] = label
}

pub fn Problem.unpin(edit self, node: Int) fails ProblemError {
  claim never panics
  claim succeeds == @has_node(node)
  claim if fails { identical(self, old self) }
  claim if succeeds {
    identical(self, Problem { ..old self, pins: (old @pins).with_item_at(node, none) })
  }

  @check_node(node)
  @pins[node] = none
}
