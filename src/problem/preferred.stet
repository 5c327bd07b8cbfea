// The labels that a search starts from, unless it's given others.

part of problem

// The labeling that ignores the edges and the fees. Each node has its pin, or else its cheapest
// label that isn't ruled out, and a tie goes to the lowest.
pub fn Problem.preferred_labels(self) -> List<Int> {
  claim @allows(result)
  claim every node, pin in @pins { pin is not none or @is_cheapest(node, result[node]) }

  List.filled_by(@node_count, node => @pins[node] else @cheapest_label(node))
}

fn Problem.cheapest_label(self, node: Int) -> Int {
  proved require @has_node(node)
  claim @has_label(result) and @is_cheapest(node, result)

  var best = 0
  while @is_ruled_out(node, best) {
    invariant @has_label(best) and every lower in 0..best { @rules_out(node, lower) }
    decreases @label_count() - best

    best += 1
  }

  for label in best + 1..@label_count() {
    invariant 0 <= best < label and not @rules_out(node, best)
    invariant every other in 0..label {
      @rules_out(node, other) or @cost(node, best) <= @cost(node, other)
    }

    if @is_ruled_out(node, label) { continue }
    if @node_cost(node, label) < @node_cost(node, best) { best = label }
  }

  best
}

// The claims are written in terms of these definitions, which are never compiled.

// Whether this is among the labels that aren't ruled out for the node, none of those costs it less,
// and no lower one costs it the same.
pub spec fn Problem.is_cheapest(self, node: Int, label: Int) -> Bool {
  not @rules_out(node, label)
    and (every other in 0..@costs.size {
      @rules_out(node, other) or @cost(node, label) <= @cost(node, other)
    })
    and every lower in 0..label {
      @rules_out(node, lower) or @cost(node, label) < @cost(node, lower)
    }
}
