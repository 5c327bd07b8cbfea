// What a labeling costs.

part of problem

// What a labeling costs. `by_node` adds up to `node_total`, `by_edge` to `edge_total` and `by_fee`
// to `fee_total`, and those three add up to `total`. A fee that isn't paid has 0 in `by_fee`.
pub data Breakdown {
  total: Int,
  node_total: Int,
  edge_total: Int,
  fee_total: Int = 0,
  by_node: List<Int>,
  by_edge: List<Int>,
  by_fee: List<Int> = [],
}

// Works out the cost of any labeling, even one that breaks a pin or has a ruled-out label.
pub fn Problem.breakdown(self, labels: [Int]) -> Breakdown fails ProblemError {
  claim succeeds == @is_labeling(labels)
  claim if succeeds { @is_breakdown(labels, result) }
  claim never panics

  @check_labeling(labels)
  @itemize(labels)
}

internal fn Problem.itemize(self, labels: [Int]) -> Breakdown {
  proved require @is_labeling(labels)
  claim @is_breakdown(labels, result)
  claim never panics

  by_node = List.filled_by(@node_count, node => @node_cost(node, labels[node]))
  by_edge = @edges.map(edge => @edge_cost(edge, labels[edge.from], labels[edge.to]))
  by_fee = @charges(labels)
  proof node_sums_fit(self, labels, by_node)
  proof edge_sums_fit(self, labels, by_edge)
  proof fee_sums_fit(self, by_fee)
  node_total = by_node.sum()
  edge_total = by_edge.sum()
  fee_total = by_fee.sum()
  total = node_total + edge_total + fee_total
  Breakdown { total, node_total, edge_total, fee_total, by_node, by_edge, by_fee }
}

internal fn Problem.total(self, labels: [Int]) -> Int {
  proved require @is_labeling(labels)
  claim result == @exact_total(labels)
  claim never panics

  var total = 0
  for node, label in labels {
    invariant total == @cost_of_nodes(labels, node)

    proof node_costs_are_limited(self, labels, node + 1)
    total += @node_cost(node, label)
  }

  proof node_costs_are_limited(self, labels, @node_count)
  for index, edge in @edges {
    invariant total == @cost_of_nodes(labels, @node_count) + @cost_of_edges(labels, index)

    proof edge_costs_are_limited(self, labels, index + 1)
    total += @edge_cost(edge, labels[edge.from], labels[edge.to])
  }

  by_fee = @charges(labels)
  proof fee_sums_fit(self, by_fee)
  proof total_is_limited(self, labels)
  total + by_fee.sum()
}

// What each fee charges for this labeling.
internal fn Problem.charges(self, labels: [Int]) -> List<Int> {
  proved require @is_labeling(labels)
  claim never panics
  claim result.size == @fees.size
    and every index, fee in @fees { result[index] == fee.charge(labels) }

  if @fees.is_empty() { return [] }

  var is_used = List.filled(@label_count(), false)
  for node, label in labels {
    invariant every other, used in is_used { used == labels[..node].has(other) }

    is_used[label] = true
  }

  @fees.map(fee => if fee.labels.any(label => is_used[label]) { fee.amount } else { 0 })
}

// What changing from one labeling to the other saves on each fee.
internal fn Problem.savings(self, before: [Int], after: [Int]) -> List<Int> {
  proved require @is_labeling(before), @is_labeling(after)
  claim never panics
  claim result.size == @fees.size
    and every index, fee in @fees { result[index] == fee.saved(before, after) }

  (was_paid, is_paid) = (@charges(before), @charges(after))
  List.filled_by(@fees.size, index => max(was_paid[index] - is_paid[index], 0))
}

internal fn Problem.node_cost(self, node: Int, label: Int) -> Int { @costs[label][node] }

internal fn Problem.edge_cost(self, edge: Edge, from_label: Int, to_label: Int) -> Int {
  proved require @edges.has(edge), @has_label(from_label), @has_label(to_label)
  claim never panics
  claim result == @penalty(edge, from_label, to_label) and 0 <= result <= max_total

  proof penalty_is_limited(self, edge, from_label, to_label)
  edge.weight * @tables[edge.table].rows[from_label][to_label]
}

// The claims are written in terms of these definitions, which are never compiled.

pub spec fn Problem.cost(self, node: Int, label: Int) -> Int {
  if 0 <= node < @node_count and @has_label(label) { @costs[label][node] } else { 0 }
}

pub spec fn Problem.penalty(self, edge: Edge, from_label: Int, to_label: Int) -> Int {
  if edge.table < @tables.size and @has_label(from_label) and @has_label(to_label) {
    edge.weight * @tables[edge.table].rows[from_label][to_label]
  } else {
    0
  }
}

pub spec fn Problem.penalty_under(self, edge: Edge, labels: [Int]) -> Int {
  @penalty(edge, label_at(labels, edge.from), label_at(labels, edge.to))
}

// Whether any node has any of the fee's labels.
pub spec fn Fee.is_due(self, labels: [Int]) -> Bool {
  any label in labels { @labels.has(label) }
}

pub spec fn Fee.charge(self, labels: [Int]) -> Int {
  if @is_due(labels) { @amount } else { 0 }
}

// The fee's amount, if `before` pays it and `after` doesn't.
pub spec fn Fee.saved(self, before: [Int], after: [Int]) -> Int {
  if @is_due(before) and not @is_due(after) { @amount } else { 0 }
}

pub spec fn Problem.fees_saved(self, before: [Int], after: [Int]) -> Int {
  @fees.sum(fee => fee.saved(before, after))
}

pub spec fn Problem.total_before_fees(self, labels: [Int]) -> Int {
  range_list(0, @node_count).sum(node => @cost(node, label_at(labels, node)))
    + @edges.sum(edge => @penalty_under(edge, labels))
}

pub spec fn Problem.exact_total(self, labels: [Int]) -> Int {
  @total_before_fees(labels) + @fees.sum(fee => fee.charge(labels))
}

pub spec fn Problem.is_breakdown(self, labels: [Int], parts: Breakdown) -> Bool {
  parts.by_node.size == @node_count
    and parts.by_edge.size == @edges.size
    and parts.by_fee.size == @fees.size
    and (every node, cost in parts.by_node { cost == @cost(node, label_at(labels, node)) })
    and (every index, edge in @edges { parts.by_edge[index] == @penalty_under(edge, labels) })
    and (every index, fee in @fees { parts.by_fee[index] == fee.charge(labels) })
    and parts.node_total == parts.by_node.sum()
    and parts.edge_total == parts.by_edge.sum()
    and parts.fee_total == parts.by_fee.sum()
    and parts.total == parts.node_total + parts.edge_total + parts.fee_total
    and parts.total == @exact_total(labels)
}
