// The limit of 10^18: what counts toward it, and why no sum of a problem's costs passes it.

part of problem

// A problem is refused if its largest costs, penalties and fees could add up to more than this. It
// leaves room for the differences and flows that a cut works out, so that none overflows an Int.
pub const max_total = 1_000_000_000_000_000_000

// The claims are written in terms of these definitions, which are never compiled.

// What each node's largest cost, each edge's largest penalty and each fee add up to, ignoring
// signs.
pub spec fn Problem.worst_case(self) -> Int {
  worst_case_of(@node_count, @costs, @edges, @tables, @fees)
}

spec fn worst_case_of(
  node_count: Int,
  costs: [List<Int>],
  edges: [Edge],
  tables: [Penalties],
  fees: [Fee],
) -> Int {
  range_list(0, node_count).sum(node => largest_size(costs_of(costs, node)))
    + edges.sum(edge => edge.limit(tables))
    + fees.sum(fee => fee.amount)
}

pub spec fn Problem.node_limit(self, node: Int) -> Int { largest_size(costs_of(@costs, node)) }

pub spec fn Edge.limit(self, tables: [Penalties]) -> Int {
  if @table < tables.size { @weight * tables[@table].largest } else { 0 }
}

spec fn costs_of(costs: [List<Int>], node: Int) -> [Int] {
  costs.map(column => column.get(node) else 0)
}

pub spec fn largest_size(costs: [Int]) -> Int {
  claim result >= 0 and every cost in costs { -result <= cost <= result }

  last = costs.last() else return 0
  max(largest_size(costs[..costs.size - 1]), max(last, -last))
}

// These four add up the first `done` nodes or edges.

spec fn Problem.cost_of_nodes(self, labels: [Int], done: Int) -> Int {
  range_list(0, done).sum(node => @cost(node, label_at(labels, node)))
}

spec fn Problem.cost_of_edges(self, labels: [Int], done: Int) -> Int {
  require 0 <= done <= @edges.size

  @edges[..done].sum(edge => @penalty_under(edge, labels))
}

pub spec fn Problem.limit_of_nodes(self, done: Int) -> Int {
  range_list(0, done).sum(node => @node_limit(node))
}

pub spec fn Problem.limit_of_edges(self, done: Int) -> Int {
  require 0 <= done <= @edges.size

  @edges[..done].sum(edge => edge.limit(@tables))
}

pub spec fn Problem.limit_of_fees(self) -> Int { @fees.sum(fee => fee.amount) }

proof fn new_node_adds_its_limit(before: [List<Int>], after: [List<Int>], count: Int) {
  require count >= 0
  require every node in 0..count { costs_of(after, node) == costs_of(before, node) }
  claim range_list(0, count + 1).sum(node => largest_size(costs_of(after, node)))
    == range_list(0, count).sum(node => largest_size(costs_of(before, node)))
      + largest_size(costs_of(after, count))
}

pub proof fn limits_fit(problem: Problem, nodes: Int, edges: Int) {
  require 0 <= nodes <= problem.node_count, 0 <= edges <= problem.edges.size
  claim problem.limit_of_nodes(nodes) >= 0 and problem.limit_of_edges(edges) >= 0
  claim problem.limit_of_fees() >= 0
  claim problem.limit_of_nodes(nodes) + problem.limit_of_edges(edges) + problem.limit_of_fees()
    <= max_total
  claim every edge in problem.edges { 0 <= edge.limit(problem.tables) <= max_total }

  prove every edge in problem.edges { edge.limit(problem.tables) >= 0 }
  prove 0 <= problem.limit_of_nodes(nodes) <= problem.limit_of_nodes(problem.node_count)
}

pub proof fn penalty_is_limited(problem: Problem, edge: Edge, from_label: Int, to_label: Int) {
  require problem.edges.has(edge)
  claim 0 <= problem.penalty(edge, from_label, to_label) <= edge.limit(problem.tables) <= max_total

  limits_fit(problem, 0, 0)
}

proof fn node_costs_are_limited(problem: Problem, labels: [Int], done: Int) {
  require 0 <= done <= problem.node_count

  spec limit = problem.limit_of_nodes(done)
  claim -limit <= problem.cost_of_nodes(labels, done) <= limit <= max_total

  limits_fit(problem, done, 0)
  if done > 0 { node_costs_are_limited(problem, labels, done - 1) }
}

proof fn edge_costs_are_limited(problem: Problem, labels: [Int], done: Int) {
  require 0 <= done <= problem.edges.size
  claim 0 <= problem.cost_of_edges(labels, done) <= problem.limit_of_edges(done) <= max_total

  limits_fit(problem, 0, done)
  if done > 0 {
    edge = problem.edges[done - 1]
    penalty_is_limited(problem, edge, label_at(labels, edge.from), label_at(labels, edge.to))
    edge_costs_are_limited(problem, labels, done - 1)
  }
}

pub proof fn total_is_limited(problem: Problem, labels: [Int]) {
  claim -max_total <= problem.exact_total(labels) <= max_total

  limits_fit(problem, problem.node_count, problem.edges.size)
  node_costs_are_limited(problem, labels, problem.node_count)
  edge_costs_are_limited(problem, labels, problem.edges.size)
}

proof fn node_sums_fit(problem: Problem, labels: [Int], by_node: [Int]) {
  require by_node.size == problem.node_count
  require every node, cost in by_node { cost == problem.cost(node, label_at(labels, node)) }
  claim -max_total <= by_node.sum() <= max_total
  claim every done in 0..=by_node.size { -max_total <= by_node[..done].sum() <= max_total }

  prove every done in 0..=by_node.size { -max_total <= by_node[..done].sum() <= max_total } by {
    node_costs_are_limited(problem, labels, done)
  }
}

proof fn edge_sums_fit(problem: Problem, labels: [Int], by_edge: [Int]) {
  require by_edge.size == problem.edges.size
  require every index, cost in by_edge {
    cost == problem.penalty_under(problem.edges[index], labels)
  }

  claim 0 <= by_edge.sum() <= max_total
  claim every done in 0..=by_edge.size { 0 <= by_edge[..done].sum() <= max_total }

  prove every done in 0..=by_edge.size {
    by_edge[..done].sum() == problem.cost_of_edges(labels, done)
  }

  prove every done in 0..=by_edge.size { 0 <= by_edge[..done].sum() <= max_total } by {
    edge_costs_are_limited(problem, labels, done)
  }
}

pub proof fn fee_sums_fit(problem: Problem, by_fee: [Int]) {
  require by_fee.size == problem.fees.size
  require every index, fee in problem.fees { 0 <= by_fee[index] <= fee.amount }
  claim 0 <= by_fee.sum() <= problem.limit_of_fees() <= max_total
  claim every done in 0..=by_fee.size { 0 <= by_fee[..done].sum() <= max_total }

  limits_fit(problem, 0, 0)
}
