// A labeling problem: its nodes, edges and fees, and what a labeling of them costs.

part proofs/limit

import ./penalties { Penalties }

// A problem is refused if its largest costs, penalties and fees could add up to more than this. It
// leaves room for the differences and flows that a cut works out, so that none overflows an Int.
pub const max_total = 1_000_000_000_000_000_000

// The most nodes, and the most edges. It lets 32 bits number the two arcs of every edge.
pub const max_count = 2_000_000_000

pub data Edge { from: Size, to: Size, weight: Int, table: Size }

// A labeling pays the amount once if any node has any of these labels.
pub data Fee { labels: List<Int>, amount: Int }

// Nodes, edges, labels, tables and fees are each numbered from 0, in the order they were added.
pub type Problem {
  pub readonly node_count: Size = 0,
  pub readonly edges: List<Edge> = [],
  pub readonly tables: List<Penalties>,
  pub readonly fees: List<Fee> = [],
  // For each node, the label that it has to have, if any.
  pub readonly pins: List<Int?> = [],
  // This is `costs[label][node]`, since a move reads one label's cost for every node.
  costs: List<List<Int>>,
  // This is `ruled_out[label][node]`. A column only grows as far as it has to, so a problem with
  // nothing ruled out stores nothing for its nodes.
  ruled_out: List<List<Bool>>,
  // How much of `max_total` the nodes, edges and fees haven't used.
  headroom: Int = max_total,
}
  claim @costs.size >= 1 and @pins.size == @node_count
  claim every column in @costs { column.size == @node_count }
  claim every table in @tables { table.rows.size == @costs.size }
  claim every edge in @edges {
    edge.from < @node_count
      and edge.to < @node_count
      and edge.weight >= 0
      and edge.table < @tables.size
  }
  claim every pin in @pins {
    if pin is some(label) { 0 <= label < @costs.size }
  }
  claim @ruled_out.size == @costs.size and every column in @ruled_out { column.size <= @node_count }
  // Every node has a label that it may have, so there's always an answer.
  claim every node, pin in @pins {
    if pin is some(label) { not is_marked(@ruled_out, node, label) }
  }
  claim every node in 0..@node_count { has_label_left(@ruled_out, node) }
  claim every fee in @fees { is_valid_fee(fee.labels, fee.amount, @costs.size) }
  claim @node_count <= max_count and @edges.size <= max_count
  claim 0 <= @headroom <= max_total
    and @headroom == max_total - worst_case_of(@node_count, @costs, @edges, @tables, @fees)
  // Only `unpin` lets a pin go. This also covers the methods that are added later.
  claim every method except [unpin] { keeps_pins(old @pins, @pins) }
  claim every method except [rule_out, allow] { @ruled_out == old @ruled_out }

// What a labeling costs. `by_node` adds up to `node_total`, `by_edge` to `edge_total` and `by_fee`
// to `fee_total`, and those three add up to `total`. A fee that isn't paid has 0 in `by_fee`.
pub data Breakdown {
  total: Int,
  node_total: Int,
  edge_total: Int,
  fee_total: Int = 0,
  by_node: List<Int>,
  by_edge: List<Int>,
  by_fee: List<Int> = [],
}

pub type ProblemError =
  | no_such_node(node: Int)
  | no_such_label(label: Int)
  | no_such_table(table: Int)
  | wrong_label_count(expected: Int, given: Int)
  | wrong_node_count(expected: Int, given: Int)
  | negative_weight(weight: Int)
  | total_too_large
  | too_many_nodes_or_edges
  | pinned(node: Int, label: Int)
  | fee_without_labels
  | negative_fee(amount: Int)
  | ruled_out(node: Int, label: Int)
  | last_label(node: Int, label: Int)

ProblemError is Shown {
  fn text(self) -> Text {
    match self {
      :no_such_node(node) => "there is no node {node}"
      :no_such_label(label) => "there is no label {label}"
      :no_such_table(table) => "there is no table of penalties {table}"
      :wrong_label_count(expected, given) =>
        "the problem has {expected.with_noun("label", "labels")}, but this is for {given}"
      :wrong_node_count(expected, given) =>
        "the problem has {expected.with_noun("node", "nodes")}, but this is for {given}"
      :negative_weight(weight) => "an edge's weight can't be negative, and this is {weight}"
      :total_too_large =>
        "the costs, penalties and fees could add up to more than 10^18 (max_total)"
      :too_many_nodes_or_edges =>
        "a problem can have {max_count.with_commas()} nodes, and as many edges"
      :pinned(node, label) => "node {node} is pinned to label {label}"
      :fee_without_labels => "a fee needs at least one label, and this has no labels"
      :negative_fee(amount) => "a fee's amount can't be negative, and this is {amount}"
      :ruled_out(node, label) => "label {label} is ruled out for node {node}"
      :last_label(node, label) => "label {label} is the last one that node {node} has left"
    }
  }
}

// Starts a problem that has no nodes. The penalties say how many labels it has, and become table 0.
pub fn Problem.new(take penalties: Penalties) -> Problem {
  claim never panics
  claim result.node_count == 0 and result.edges.is_empty() and result.tables == [old penalties]

  costs = List.filled(penalties.label_count(), List<Int>())
  ruled_out = List.filled(penalties.label_count(), List<Bool>())
  Problem { tables: [penalties], costs, ruled_out }
}

pub fn Problem.label_count(self) -> Size { @costs.size }

// Adds a node that has these costs, one for each label, and returns its number. A cost may be
// negative.
pub fn Problem.add_node(edit self, costs: [Int]) -> Size fails ProblemError {
  claim never panics
  claim succeeds
    == (costs.size == @label_count()
      and old @node_count < max_count
      and (old self).worst_case() + largest_size(costs) <= max_total)
  claim if fails { identical(self, old self) }
  claim @tables == old @tables and @fees == old @fees and @label_count() == (old self).label_count()
  claim if succeeds {
    result == old @node_count and @edges == old @edges and @pins == old @pins + [none]
  }

  claim if succeeds {
    every label, cost in costs { @cost(result, label) == cost }
  }

  claim if succeeds {
    every label in 0..@label_count() { not @rules_out(result, label) }
  }

  claim every node in 0..old @node_count {
    every label in 0..@label_count() { @cost(node, label) == (old self).cost(node, label) }
  }

  if costs.size != @label_count() { fail :wrong_label_count(@label_count(), costs.size) }
  if @node_count >= max_count { fail :too_many_nodes_or_edges }

  var largest = 0
  for label, cost in costs {
    invariant largest == largest_size(costs[..label])

    if not -@headroom <= cost <= @headroom { fail :total_too_large }
    largest = max(largest, cost.abs())
  }

  @headroom -= largest
  for label, cost in costs { @costs[label].push(cost) }
  @pins.push(none)
  @node_count += 1
  prove costs_of(@costs, @node_count - 1) == costs

  // The earlier nodes keep their costs, so they use as much of the limit as they did.
  prove every node in 0..old @node_count { costs_of(@costs, node) == costs_of(old @costs, node) }
  proof new_node_adds_its_limit(old @costs, @costs, old @node_count)
  @node_count - 1
}

// Joins two nodes. The edge costs `weight` times the table's penalty from the label of `from` to
// the label of `to`.
pub fn Problem.add_edge(edit self, from: Int, to: Int, weight: Int = 1, table: Int = 0)
    fails ProblemError {
  claim never panics
  claim succeeds
    == (@has_node(from)
      and @has_node(to)
      and weight >= 0
      and 0 <= table < @tables.size
      and old @edges.size < max_count
      and (old self).worst_case() + weight * @tables[table].largest <= max_total)
  claim if fails { identical(self, old self) }
  claim if succeeds { @edges == old @edges + [Edge { from, to, weight, table }] }
  claim identical(self, Problem { ..old self, edges: @edges, headroom: @headroom })

  @check_node(from)
  @check_node(to)
  if weight < 0 { fail :negative_weight(weight) }
  if not 0 <= table < @tables.size { fail :no_such_table(table) }
  if @edges.size >= max_count { fail :too_many_nodes_or_edges }

  largest = weight.checked_mul(@tables[table].largest) else fail :total_too_large
  if largest > @headroom { fail :total_too_large }
  @headroom -= largest
  @edges.push(Edge { from, to, weight, table })
}

// Adds another table of penalties, and returns the number to give `add_edge` as its `table`.
pub fn Problem.add_table(edit self, take penalties: Penalties) -> Size fails ProblemError {
  claim never panics
  claim succeeds == ((old penalties).rows.size == @label_count())
  claim if fails { identical(self, old self) }
  claim if succeeds {
    result == old @tables.size and @tables == old @tables + [old penalties]
  }

  claim identical(self, Problem { ..old self, tables: @tables })

  given = penalties.label_count()
  if given != @label_count() { fail :wrong_label_count(@label_count(), given) }

  @tables.push(penalties)
  @tables.size - 1
}

// Adds a fee, which is paid once if any node has any of these labels, and returns its number.
pub fn Problem.add_fee(edit self, labels: [Int], amount: Int) -> Size fails ProblemError {
  claim never panics
  claim succeeds
    == (is_valid_fee(labels, amount, @label_count())
      and (old self).worst_case() + amount <= max_total)
  claim if fails { identical(self, old self) }
  claim if succeeds {
    result == old @fees.size and @fees == old @fees + [Fee { labels, amount }]
  }

  claim identical(self, Problem { ..old self, fees: @fees, headroom: @headroom })

  if labels.is_empty() { fail :fee_without_labels }
  for label in labels { @check_label(label) }
  if amount < 0 { fail :negative_fee(amount) }
  if amount > @headroom { fail :total_too_large }

  @headroom -= amount
  @fees.push(Fee { labels, amount })
  @fees.size - 1
}

// Holds a node to a label, whatever that costs. To pin it to another, unpin it first. The label
// can't be one that's ruled out for it.
pub fn Problem.pin(edit self, node: Int, label: Int) fails ProblemError {
  claim never panics
  claim succeeds
    == (@has_node(node)
      and @has_label(label)
      and ((old @pins)[node] else label) == label
      and not @rules_out(node, label))
  claim if fails { identical(self, old self) }
  claim if succeeds {
    identical(self, Problem { ..old self, pins: (old @pins).with_item_at(node, label) })
  }

  @check_node(node)
  @check_label(label)
  if @pins[node] is some(held) and held != label { fail :pinned(node, held) }
  if @is_ruled_out(node, label) { fail :ruled_out(node, label) }
  @pins[node] = label
}

pub fn Problem.unpin(edit self, node: Int) fails ProblemError {
  claim never panics
  claim succeeds == @has_node(node)
  claim if fails { identical(self, old self) }
  claim if succeeds {
    identical(self, Problem { ..old self, pins: (old @pins).with_item_at(node, none) })
  }

  @check_node(node)
  @pins[node] = none
}

// Keeps a node from having a label, whatever that costs. It can't be the last label that the node
// has left, or the one that it's pinned to.
pub fn Problem.rule_out(edit self, node: Int, label: Int) fails ProblemError {
  claim never panics
  claim succeeds
    == (@has_node(node)
      and @has_label(label)
      and @pins[node] != label
      and (old self).leaves_another(node, label))
  claim if fails { identical(self, old self) }
  claim if succeeds {
    @rules_out(node, label) and differ_only_at(old self, self, node, label)
  }

  claim identical(self, Problem { ..old self, ruled_out: @ruled_out })

  @check_node(node)
  @check_label(label)
  if @is_ruled_out(node, label) { return }
  if not @has_another_label(node, label) { fail :last_label(node, label) }
  if @pins[node] == label { fail :pinned(node, label) }

  @ruled_out[label].grow_to(node + 1, false)
  @ruled_out[label][node] = true
}

// Undoes `rule_out`. It does nothing if the label isn't ruled out for the node.
pub fn Problem.allow(edit self, node: Int, label: Int) fails ProblemError {
  claim never panics
  claim succeeds == (@has_node(node) and @has_label(label))
  claim if fails or not (old self).rules_out(node, label) { identical(self, old self) }
  claim if succeeds {
    not @rules_out(node, label) and differ_only_at(old self, self, node, label)
  }

  claim identical(self, Problem { ..old self, ruled_out: @ruled_out })

  @check_node(node)
  @check_label(label)
  if @is_ruled_out(node, label) { @ruled_out[label][node] = false }
}

// Whether a move may give the node this label.
internal fn Problem.can_take(self, node: Int, label: Int) -> Bool {
  (@pins[node] else label) == label and not @is_ruled_out(node, label)
}

fn Problem.is_ruled_out(self, node: Int, label: Int) -> Bool { @ruled_out[label].get(node) == true }

// This tries the nearest labels first. If it began at 0, ruling out a run of a node's labels would
// take time in proportion to the square of their number.
fn Problem.has_another_label(self, node: Int, label: Int) -> Bool {
  proved require @has_label(label)
  claim result == @leaves_another(node, label)

  for distance in 1..@label_count() {
    (lower, higher) = (label - distance, label + distance)
    if lower >= 0 and not @is_ruled_out(node, lower) { return true }
    if higher < @label_count() and not @is_ruled_out(node, higher) { return true }
  }

  false
}

// The labeling that ignores the edges and the fees. Each node has its pin, or else its cheapest
// label that isn't ruled out, and a tie goes to the lowest.
pub fn Problem.preferred_labels(self) -> List<Int> {
  claim @allows(result)
  claim every node, pin in @pins { pin is not none or @is_cheapest(node, result[node]) }

  List.filled_by(@node_count, node => @pins[node] else @cheapest_label(node))
}

fn Problem.cheapest_label(self, node: Int) -> Int {
  proved require @has_node(node)
  claim @has_label(result) and @is_cheapest(node, result)

  var best = 0
  while @is_ruled_out(node, best) {
    invariant @has_label(best) and every lower in 0..best { @rules_out(node, lower) }
    decreases @label_count() - best

    best += 1
  }

  for label in best + 1..@label_count() {
    invariant 0 <= best < label and not @rules_out(node, best)
    invariant every other in 0..label {
      @rules_out(node, other) or @cost(node, best) <= @cost(node, other)
    }

    if @is_ruled_out(node, label) { continue }
    if @node_cost(node, label) < @node_cost(node, best) { best = label }
  }

  best
}

// Works out the cost of any labeling, even one that breaks a pin or has a ruled-out label.
pub fn Problem.breakdown(self, labels: [Int]) -> Breakdown fails ProblemError {
  claim succeeds == @is_labeling(labels)
  claim if succeeds { @is_breakdown(labels, result) }
  claim never panics

  @check_labeling(labels)
  @itemize(labels)
}

internal fn Problem.itemize(self, labels: [Int]) -> Breakdown {
  proved require @is_labeling(labels)
  claim @is_breakdown(labels, result)
  claim never panics

  by_node = List.filled_by(@node_count, node => @node_cost(node, labels[node]))
  by_edge = @edges.map(edge => @edge_cost(edge, labels[edge.from], labels[edge.to]))
  by_fee = @charges(labels)
  proof node_sums_fit(self, labels, by_node)
  proof edge_sums_fit(self, labels, by_edge)
  proof fee_sums_fit(self, by_fee)
  node_total = by_node.sum()
  edge_total = by_edge.sum()
  fee_total = by_fee.sum()
  total = node_total + edge_total + fee_total
  Breakdown { total, node_total, edge_total, fee_total, by_node, by_edge, by_fee }
}

internal fn Problem.total(self, labels: [Int]) -> Int {
  proved require @is_labeling(labels)
  claim result == @exact_total(labels)
  claim never panics

  var total = 0
  for node, label in labels {
    invariant total == @cost_of_nodes(labels, node)

    proof node_costs_are_limited(self, labels, node + 1)
    total += @node_cost(node, label)
  }

  proof node_costs_are_limited(self, labels, @node_count)
  for index, edge in @edges {
    invariant total == @cost_of_nodes(labels, @node_count) + @cost_of_edges(labels, index)

    proof edge_costs_are_limited(self, labels, index + 1)
    total += @edge_cost(edge, labels[edge.from], labels[edge.to])
  }

  by_fee = @charges(labels)
  proof fee_sums_fit(self, by_fee)
  proof total_is_limited(self, labels)
  total + by_fee.sum()
}

// What each fee charges for this labeling.
internal fn Problem.charges(self, labels: [Int]) -> List<Int> {
  proved require @is_labeling(labels)
  claim never panics
  claim result.size == @fees.size
    and every index, fee in @fees { result[index] == fee.charge(labels) }

  if @fees.is_empty() { return [] }

  var is_used = List.filled(@label_count(), false)
  for node, label in labels {
    invariant every other, used in is_used { used == labels[..node].has(other) }

    is_used[label] = true
  }

  @fees.map(fee => if fee.labels.any(label => is_used[label]) { fee.amount } else { 0 })
}

// What changing from one labeling to the other saves on each fee.
internal fn Problem.savings(self, before: [Int], after: [Int]) -> List<Int> {
  proved require @is_labeling(before), @is_labeling(after)
  claim never panics
  claim result.size == @fees.size
    and every index, fee in @fees { result[index] == fee.saved(before, after) }

  (was_paid, is_paid) = (@charges(before), @charges(after))
  List.filled_by(@fees.size, index => max(was_paid[index] - is_paid[index], 0))
}

internal fn Problem.node_cost(self, node: Int, label: Int) -> Int { @costs[label][node] }

internal fn Problem.edge_cost(self, edge: Edge, from_label: Int, to_label: Int) -> Int {
  proved require @edges.has(edge), @has_label(from_label), @has_label(to_label)
  claim never panics
  claim result == @penalty(edge, from_label, to_label) and 0 <= result <= max_total

  proof penalty_is_limited(self, edge, from_label, to_label)
  edge.weight * @tables[edge.table].rows[from_label][to_label]
}

fn Problem.check_node(self, node: Int) fails ProblemError {
  if not 0 <= node < @node_count { fail :no_such_node(node) }
}

internal fn Problem.check_label(self, label: Int) fails ProblemError {
  if not 0 <= label < @label_count() { fail :no_such_label(label) }
}

fn Problem.check_labeling(self, labels: [Int]) fails ProblemError {
  if labels.size != @node_count { fail :wrong_node_count(@node_count, labels.size) }
  for label in labels { @check_label(label) }
}

// A search can only start from a labeling that has no ruled-out label, and keeps the pins.
internal fn Problem.check_start(self, labels: [Int]) fails ProblemError {
  claim succeeds == @allows(labels)

  @check_labeling(labels)
  for node, label in labels {
    if @is_ruled_out(node, label) { fail :ruled_out(node, label) }
  }

  for node, pin in @pins {
    if pin is some(held) and labels[node] != held { fail :pinned(node, held) }
  }
}

// The claims are written in terms of these definitions, which are never compiled.

spec fn keeps_pins(before: [Int?], after: [Int?]) -> Bool {
  before.size <= after.size and every node, pin in before { pin is none or after[node] == pin }
}

spec fn is_marked(columns: [List<Bool>], node: Int, label: Int) -> Bool {
  0 <= label < columns.size and 0 <= node < columns[label].size and columns[label][node]
}

spec fn has_label_left(ruled_out: [List<Bool>], node: Int) -> Bool {
  any label in 0..ruled_out.size { not is_marked(ruled_out, node, label) }
}

pub spec fn Problem.rules_out(self, node: Int, label: Int) -> Bool {
  is_marked(@ruled_out, node, label)
}

// Whether the node has some other label that isn't ruled out.
pub spec fn Problem.leaves_another(self, node: Int, label: Int) -> Bool {
  any other in 0..@costs.size { other != label and not @rules_out(node, other) }
}

// Whether the two rule out the same, apart from this label for this node.
pub spec fn differ_only_at(before: Problem, after: Problem, node: Int, label: Int) -> Bool {
  every at: Int {
    every other: Int {
      (at == node and other == label) or after.rules_out(at, other) == before.rules_out(at, other)
    }
  }
}

pub spec fn is_valid_fee(labels: [Int], amount: Int, label_count: Int) -> Bool {
  labels.size >= 1 and amount >= 0 and every label in labels { 0 <= label < label_count }
}

pub spec fn Problem.has_node(self, node: Int) -> Bool { 0 <= node < @node_count }

pub spec fn Problem.has_label(self, label: Int) -> Bool { 0 <= label < @costs.size }

pub spec fn Problem.is_labeling(self, labels: [Int]) -> Bool {
  labels.size == @node_count and every label in labels { @has_label(label) }
}

// Whether this is a labeling that has no ruled-out label, and keeps the pins.
pub spec fn Problem.allows(self, labels: [Int]) -> Bool {
  @is_labeling(labels)
    and (every node, label in labels { not @rules_out(node, label) })
    and every node, pin in @pins {
      if pin is some(held) { labels[node] == held }
    }
}

pub spec fn Problem.cost(self, node: Int, label: Int) -> Int {
  if 0 <= node < @node_count and @has_label(label) { @costs[label][node] } else { 0 }
}

// Whether this is among the labels that aren't ruled out for the node, none of those costs it less,
// and no lower one costs it the same.
pub spec fn Problem.is_cheapest(self, node: Int, label: Int) -> Bool {
  not @rules_out(node, label)
    and (every other in 0..@costs.size {
      @rules_out(node, other) or @cost(node, label) <= @cost(node, other)
    })
    and every lower in 0..label {
      @rules_out(node, lower) or @cost(node, label) < @cost(node, lower)
    }
}

pub spec fn Problem.penalty(self, edge: Edge, from_label: Int, to_label: Int) -> Int {
  if edge.table < @tables.size and @has_label(from_label) and @has_label(to_label) {
    edge.weight * @tables[edge.table].rows[from_label][to_label]
  } else {
    0
  }
}

// What each node's largest cost, each edge's largest penalty and each fee add up to, ignoring
// signs.
pub spec fn Problem.worst_case(self) -> Int {
  worst_case_of(@node_count, @costs, @edges, @tables, @fees)
}

spec fn worst_case_of(
  node_count: Int,
  costs: [List<Int>],
  edges: [Edge],
  tables: [Penalties],
  fees: [Fee],
) -> Int {
  range_list(0, node_count).sum(node => largest_size(costs_of(costs, node)))
    + edges.sum(edge => edge.limit(tables))
    + fees.sum(fee => fee.amount)
}

pub spec fn Problem.node_limit(self, node: Int) -> Int { largest_size(costs_of(@costs, node)) }

pub spec fn Edge.limit(self, tables: [Penalties]) -> Int {
  if @table < tables.size { @weight * tables[@table].largest } else { 0 }
}

spec fn costs_of(costs: [List<Int>], node: Int) -> [Int] {
  costs.map(column => column.get(node) else 0)
}

pub spec fn largest_size(costs: [Int]) -> Int {
  claim result >= 0 and every cost in costs { -result <= cost <= result }

  last = costs.last() else return 0
  max(largest_size(costs[..costs.size - 1]), max(last, -last))
}

pub spec fn label_at(labels: [Int], node: Int) -> Int { labels.get(node) else -1 }

pub spec fn Problem.penalty_under(self, edge: Edge, labels: [Int]) -> Int {
  @penalty(edge, label_at(labels, edge.from), label_at(labels, edge.to))
}

// Whether any node has any of the fee's labels.
pub spec fn Fee.is_due(self, labels: [Int]) -> Bool {
  any label in labels { @labels.has(label) }
}

pub spec fn Fee.charge(self, labels: [Int]) -> Int {
  if @is_due(labels) { @amount } else { 0 }
}

// The fee's amount, if `before` pays it and `after` doesn't.
pub spec fn Fee.saved(self, before: [Int], after: [Int]) -> Int {
  if @is_due(before) and not @is_due(after) { @amount } else { 0 }
}

pub spec fn Problem.fees_saved(self, before: [Int], after: [Int]) -> Int {
  @fees.sum(fee => fee.saved(before, after))
}

pub spec fn Problem.total_before_fees(self, labels: [Int]) -> Int {
  range_list(0, @node_count).sum(node => @cost(node, label_at(labels, node)))
    + @edges.sum(edge => @penalty_under(edge, labels))
}

pub spec fn Problem.exact_total(self, labels: [Int]) -> Int {
  @total_before_fees(labels) + @fees.sum(fee => fee.charge(labels))
}

pub spec fn Problem.is_breakdown(self, labels: [Int], parts: Breakdown) -> Bool {
  parts.by_node.size == @node_count
    and parts.by_edge.size == @edges.size
    and parts.by_fee.size == @fees.size
    and (every node, cost in parts.by_node { cost == @cost(node, label_at(labels, node)) })
    and (every index, edge in @edges { parts.by_edge[index] == @penalty_under(edge, labels) })
    and (every index, fee in @fees { parts.by_fee[index] == fee.charge(labels) })
    and parts.node_total == parts.by_node.sum()
    and parts.edge_total == parts.by_edge.sum()
    and parts.fee_total == parts.by_fee.sum()
    and parts.total == parts.node_total + parts.edge_total + parts.fee_total
    and parts.total == @exact_total(labels)
}
