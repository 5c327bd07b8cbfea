// Why `lower_bound` is a lower bound.

part of expansion

// The gains of the nodes that `mix` switches.
spec fn gains_taken(gains: [Int], labels: [Int], mix: [Int]) -> Int {
  range_list(0, gains.size).sum(node => gain_taken(gains, labels, mix, node))
}

spec fn gain_taken(gains: [Int], labels: [Int], mix: [Int], node: Int) -> Int {
  if label_at(mix, node) == label_at(labels, node) { 0 } else { gains.get(node) else 0 }
}

// What the nodes and the first `done` edges cost.
spec fn partial_total(problem: Problem, labels: [Int], done: Int) -> Int {
  require 0 <= done <= problem.edges.size

  range_list(0, problem.node_count).sum(node => problem.cost(node, label_at(labels, node)))
    + problem.edges[..done].sum(edge => problem.penalty_under(edge, labels))
}

spec fn covers_mix(problem: Problem, labels: [Int], mix: [Int], gains: [Int], done: Int) -> Bool {
  opaque

  0 <= done <= problem.edges.size
    and partial_total(problem, labels, done) - partial_total(problem, mix, done)
      <= gains_taken(gains, labels, mix)
}

// On the nodes and the first `done` edges, no set of nodes saves more than its gains.
spec fn covers(problem: Problem, labels: [Int], offers: [Int], gains: [Int], done: Int) -> Bool {
  every mix: List<Int> {
    if is_mix(labels, offers, mix) { covers_mix(problem, labels, mix, gains, done) }
  }
}

proof fn nodes_are_covered(problem: Problem, labels: [Int], offers: [Int], gains: [Int]) {
  require labels.size == problem.node_count, offers.size == labels.size, gains.size == labels.size
  require every node, gain in gains {
    gain == problem.cost(node, labels[node]) - problem.cost(node, offers[node])
  }

  claim covers(problem, labels, offers, gains, 0)

  prove every mix: List<Int> {
    if is_mix(labels, offers, mix) { covers_mix(problem, labels, mix, gains, 0) }
  }
}

proof fn adding_a_gain(gains: [Int], labels: [Int], mix: [Int], node: Int, share: Int) {
  require 0 <= node < gains.size

  spec after = gains.with_item_at(node, gains[node] + share)
  claim gains_taken(after, labels, mix)
    == gains_taken(gains, labels, mix)
      + if label_at(mix, node) == label_at(labels, node) { 0 } else { share }

  sum_differs_at(
    range_list(0, gains.size),
    node,
    at => gain_taken(after, labels, mix, at),
    at => gain_taken(gains, labels, mix, at),
  )
}

proof fn edge_is_covered(
  problem: Problem,
  labels: [Int],
  offers: [Int],
  before: [Int],
  after: [Int],
  index: Int,
  outcomes: Outcomes,
  forward: Int,
) {
  require 0 <= index < problem.edges.size
  require labels.size == problem.node_count, offers.size == labels.size, before.size == labels.size

  spec edge = problem.edges[index]
  spec from_share = outcomes.neither - outcomes.only_from + forward
  spec to_share = outcomes.only_from - outcomes.both - forward
  spec between = before.with_item_at(edge.from, before[edge.from] + from_share)

  require outcomes.neither == problem.penalty(edge, labels[edge.from], labels[edge.to])
  require outcomes.only_from == problem.penalty(edge, offers[edge.from], labels[edge.to])
  require outcomes.only_to == problem.penalty(edge, labels[edge.from], offers[edge.to])
  require outcomes.both == problem.penalty(edge, offers[edge.from], offers[edge.to])
  require 0 <= forward <= outcomes.only_from + outcomes.only_to - outcomes.neither - outcomes.both
  require after == between.with_item_at(edge.to, between[edge.to] + to_share)
  require covers(problem, labels, offers, before, index)

  claim covers(problem, labels, offers, after, index + 1)

  prove every mix: List<Int> {
    if is_mix(labels, offers, mix) { covers_mix(problem, labels, mix, after, index + 1) }
  } by {
    adding_a_gain(before, labels, mix, edge.from, from_share)
    adding_a_gain(between, labels, mix, edge.to, to_share)
    one_more_edge(problem, labels, index)
    one_more_edge(problem, mix, index)
  }
}

proof fn one_more_edge(problem: Problem, labels: [Int], done: Int) {
  require 0 <= done < problem.edges.size
  claim partial_total(problem, labels, done + 1)
    == partial_total(problem, labels, done) + problem.penalty_under(problem.edges[done], labels)
}

proof fn gains_bound_the_total(problem: Problem, labels: [Int], offers: [Int], gains: [Int]) {
  require covers(problem, labels, offers, gains, problem.edges.size)
  claim every mix: List<Int> {
    if is_mix(labels, offers, mix) {
      problem.exact_total(labels) - gains.sum(gain => max(gain, 0)) <= problem.exact_total(mix)
    }
  } by {
    unfold covers_mix(problem, labels, mix, gains, problem.edges.size)
  }
}
