// What the pins and the ruled-out labels together allow, in a start and in a move.

part of problem

// A search can only start from a labeling that has no ruled-out label, and keeps the pins.
internal fn Problem.check_start(self, labels: [Int]) fails ProblemError {
  claim succeeds == @allows(labels)

  @check_labeling(labels)
  for node, label in labels {
    if @is_ruled_out(node, label) { fail :ruled_out(node, label) }
  }

  for node, pin in @pins {
    if pin is some(held) and labels[node] != held { fail :pinned(node, held) }
  }
}

// Whether a move may give the node this label.
internal fn Problem.can_take(self, node: Int, label: Int) -> Bool {
  (@pins[node] else label) == label and not @is_ruled_out(node, label)
}

// The claims are written in terms of these definitions, which are never compiled.

// Whether this is a labeling that has no ruled-out label, and keeps the pins.
pub spec fn Problem.allows(self, labels: [Int]) -> Bool {
  @is_labeling(labels)
    and (every node, label in labels { not @rules_out(node, label) })
    and every node, pin in @pins {
      if pin is some(held) { labels[node] == held }
    }
}
