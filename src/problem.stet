// A labeling problem: what it holds, and what's always true of that. Each of its parts has one
// subject, with the definitions for that subject's claims.

part problem/allowed, problem/building, problem/errors, problem/limit
part problem/pins, problem/preferred, problem/pricing, problem/ruling_out

import ./penalties { Penalties }

pub data Edge { from: Size, to: Size, weight: Int, table: Size }

// A labeling pays the amount once if any node has any of these labels.
pub data Fee { labels: List<Int>, amount: Int }

// Nodes, edges, labels, tables and fees are each numbered from 0, in the order they were added.
pub type Problem {
  pub readonly node_count: Size = 0,
  pub readonly edges: List<Edge> = [],
  pub readonly tables: List<Penalties>,
  pub readonly fees: List<Fee> = [],
  // For each node, the label that it has to have, if any.
  pub readonly pins: List<Int?> = [],
  // This is `costs[label][node]`, since a move reads one label's cost for every node.
  costs: List<List<Int>>,
  // This is `ruled_out[label][node]`. A column only grows as far as it has to, so a problem with
  // nothing ruled out stores nothing for its nodes.
  ruled_out: List<List<Bool>>,
  // How much of `max_total` the nodes, edges and fees haven't used.
  headroom: Int = max_total,
}
  claim @costs.size >= 1 and @pins.size == @node_count
  claim every column in @costs { column.size == @node_count }
  claim every table in @tables { table.rows.size == @costs.size }
  claim every edge in @edges {
    edge.from < @node_count
      and edge.to < @node_count
      and edge.weight >= 0
      and edge.table < @tables.size
  }
  claim every pin in @pins {
    if pin is some(label) { 0 <= label < @costs.size }
  }
  claim @ruled_out.size == @costs.size and every column in @ruled_out { column.size <= @node_count }
  // Every node has a label that it may have, so there's always an answer.
  claim every node, pin in @pins {
    if pin is some(label) { not is_marked(@ruled_out, node, label) }
  }
  claim every node in 0..@node_count { has_label_left(@ruled_out, node) }
  claim every fee in @fees { is_valid_fee(fee.labels, fee.amount, @costs.size) }
  claim @node_count <= max_count and @edges.size <= max_count
  claim 0 <= @headroom <= max_total
    and @headroom == max_total - worst_case_of(@node_count, @costs, @edges, @tables, @fees)
  // Only `unpin` lets a pin go. This also covers the methods that are added later.
  claim every method except [unpin] {
    old @pins.size <= @pins.size
      and every node, pin in old @pins { pin is none or @pins[node] == pin }
  }
  claim every method except [rule_out, allow] { @ruled_out == old @ruled_out }

pub fn Problem.label_count(self) -> Size { @costs.size }

fn Problem.check_node(self, node: Int) fails ProblemError {
  if not 0 <= node < @node_count { fail :no_such_node(node) }
}

internal fn Problem.check_label(self, label: Int) fails ProblemError {
  if not 0 <= label < @label_count() { fail :no_such_label(label) }
}

fn Problem.check_labeling(self, labels: [Int]) fails ProblemError {
  if labels.size != @node_count { fail :wrong_node_count(@node_count, labels.size) }
  for label in labels { @check_label(label) }
}

// The claims are written in terms of these definitions, which are never compiled.

pub spec fn Problem.has_node(self, node: Int) -> Bool { 0 <= node < @node_count }

pub spec fn Problem.has_label(self, label: Int) -> Bool { 0 <= label < @costs.size }

pub spec fn Problem.is_labeling(self, labels: [Int]) -> Bool {
  labels.size == @node_count and every label in labels { @has_label(label) }
}

pub spec fn label_at(labels: [Int], node: Int) -> Int { labels.get(node) else -1 }
