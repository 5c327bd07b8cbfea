// Starting a problem, and adding its nodes, edges, tables and fees.

part of problem

// The most nodes, and the most edges. It lets 32 bits number the two arcs of every edge.
pub const max_count = 2_000_000_000

// Starts a problem that has no nodes. The penalties say how many labels it has, and become table 0.
pub fn Problem.new(take penalties: Penalties) -> Problem {
  claim never panics
  claim result.node_count == 0 and result.edges.is_empty() and result.tables == [old penalties]

  costs = List.filled(penalties.label_count(), List<Int>())
  ruled_out = List.filled(penalties.label_count(), List<Bool>())
  Problem { tables: [penalties], costs, ruled_out }
}

// Adds a node that has these costs, one for each label, and returns its number. A cost may be
// negative.
pub fn Problem.add_node(edit self, costs: [Int]) -> Size fails ProblemError {
  claim never panics
  claim succeeds
    == (costs.size == @label_count()
      and old @node_count < max_count
      and (old self).worst_case() + largest_size(costs) <= max_total)
  claim if fails { identical(self, old self) }
  claim @tables == old @tables and @fees == old @fees and @label_count() == (old self).label_count()
  claim if succeeds {
    result == old @node_count and @edges == old @edges and @pins == old @pins + [none]
  }

  claim if succeeds {
    every label, cost in costs { @cost(result, label) == cost }
  }

  claim if succeeds {
    every label in 0..@label_count() { not @rules_out(result, label) }
  }

  claim every node in 0..old @node_count {
    every label in 0..@label_count() { @cost(node, label) == (old self).cost(node, label) }
  }

  if costs.size != @label_count() { fail :wrong_label_count(@label_count(), costs.size) }
  if @node_count >= max_count { fail :too_many_nodes_or_edges }

  var largest = 0
  for label, cost in costs {
    // A node uses as much of the limit as its largest cost, ignoring signs.
    invariant largest == largest_size(costs[..label])

    if not -@headroom <= cost <= @headroom { fail :total_too_large }
    largest = max(largest, cost.abs())
  }

  @headroom -= largest
  for label, cost in costs { @costs[label].push(cost) }
  @pins.push(none)
  @node_count += 1
  prove costs_of(@costs, @node_count - 1) == costs

  // The earlier nodes keep their costs, so they use as much of the limit as they did.
  prove every node in 0..old @node_count { costs_of(@costs, node) == costs_of(old @costs, node) }
  proof new_node_adds_its_limit(old @costs, @costs, old @node_count)
  @node_count - 1
}

// Joins two nodes. The edge costs `weight` times the table's penalty from the label of `from` to
// the label of `to`.
pub fn Problem.add_edge(edit self, from: Int, to: Int, weight: Int = 1, table: Int = 0)
    fails ProblemError {
  claim never panics
  claim succeeds
    == (@has_node(from)
      and @has_node(to)
      and weight >= 0
      and 0 <= table < @tables.size
      and old @edges.size < max_count
      and (old self).worst_case() + weight * @tables[table].largest <= max_total)
  claim if fails { identical(self, old self) }
  claim if succeeds { @edges == old @edges + [Edge { from, to, weight, table }] }
  claim identical(self, Problem { ..old self, edges: @edges, headroom: @headroom })

  @check_node(from)
  @check_node(to)
  if weight < 0 { fail :negative_weight(weight) }
  if not 0 <= table < @tables.size { fail :no_such_table(table) }
  if @edges.size >= max_count { fail :too_many_nodes_or_edges }

  largest = weight.checked_mul(@tables[table].largest) else fail :total_too_large
  if largest > @headroom { fail :total_too_large }
  @headroom -= largest
  @edges.push(Edge { from, to, weight, table })
}

// Adds another table of penalties, and returns the number to give `add_edge` as its `table`.
pub fn Problem.add_table(edit self, take penalties: Penalties) -> Size fails ProblemError {
  claim never panics
  claim succeeds == ((old penalties).rows.size == @label_count())
  claim if fails { identical(self, old self) }
  claim if succeeds {
    result == old @tables.size and @tables == old @tables + [old penalties]
  }

  claim identical(self, Problem { ..old self, tables: @tables })

  given = penalties.label_count()
  if given != @label_count() { fail :wrong_label_count(@label_count(), given) }

  @tables.push(penalties)
  @tables.size - 1
}

// Adds a fee, which is paid once if any node has any of these labels, and returns its number.
pub fn Problem.add_fee(edit self, labels: [Int], amount: Int) -> Size fails ProblemError {
  claim never panics
  claim succeeds
    == (is_valid_fee(labels, amount, @label_count())
      and (old self).worst_case() + amount <= max_total)
  claim if fails { identical(self, old self) }
  claim if succeeds {
    result == old @fees.size and @fees == old @fees + [Fee { labels, amount }]
  }

  claim identical(self, Problem { ..old self, fees: @fees, headroom: @headroom })

  if labels.is_empty() { fail :fee_without_labels }
  for label in labels { @check_label(label) }
  if amount < 0 { fail :negative_fee(amount) }
  if amount > @headroom { fail :total_too_large }

  @headroom -= amount
  @fees.push(Fee { labels, amount })
  @fees.size - 1
}

// The claims are written in terms of these definitions, which are never compiled.

pub spec fn is_valid_fee(labels: [Int], amount: Int, label_count: Int) -> Bool {
  labels.size >= 1 and amount >= 0 and every label in labels { 0 <= label < label_count }
}
