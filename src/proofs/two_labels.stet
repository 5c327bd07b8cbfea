// Why a search over two labels ends at the true optimum.
//
// Take any other labeling. Giving each node the higher of its two labels is a move to label 1, and
// giving it the lower is a move to label 0. Together those cost no more than ours and the other do,
// and neither is cheaper than ours. So the other isn't cheaper either.

part of search

proof fn two_labels_are_optimal(problem: Problem, labels: [Int]) {
  require problem.label_count() == 2, problem.allows(labels)
  require cannot_help(problem, labels, 0), cannot_help(problem, labels, 1)
  claim is_optimum(problem, labels)

  prove every other: List<Int> {
    if problem.allows(other) { problem.exact_total(labels) <= problem.exact_total(other) }
  } by {
    other_is_no_cheaper(problem, labels, other)
  }
}

proof fn other_is_no_cheaper(problem: Problem, labels: [Int], other: [Int]) {
  require problem.label_count() == 2, problem.allows(labels), problem.allows(other)
  require cannot_help(problem, labels, 0), cannot_help(problem, labels, 1)
  claim problem.exact_total(labels) <= problem.exact_total(other)

  higher =
    range_list(0, labels.size).map(node => max(label_at(labels, node), label_at(other, node)))
  lower = range_list(0, labels.size).map(node => min(label_at(labels, node), label_at(other, node)))
  prove is_move(problem, labels, 1, higher)
  prove is_move(problem, labels, 0, lower)
  sorting_costs_no_more(problem, labels, other, higher, lower)
}

proof fn sorting_costs_no_more(problem: Problem, a: [Int], b: [Int], higher: [Int], lower: [Int]) {
  require problem.label_count() == 2, problem.is_labeling(a), problem.is_labeling(b)
  require higher.size == problem.node_count, lower.size == problem.node_count
  require every node in 0..problem.node_count {
    label_at(higher, node) == max(a[node], b[node])
      and label_at(lower, node) == min(a[node], b[node])
  }

  claim problem.exact_total(higher) + problem.exact_total(lower)
    <= problem.exact_total(a) + problem.exact_total(b)

  sum_of_pairs_le(
    range_list(0, problem.node_count),
    node => problem.cost(node, label_at(higher, node)),
    node => problem.cost(node, label_at(lower, node)),
    node => problem.cost(node, label_at(a, node)),
    node => problem.cost(node, label_at(b, node)),
  )

  sum_of_pairs_le(
    problem.edges,
    edge => problem.penalty_under(edge, higher),
    edge => problem.penalty_under(edge, lower),
    edge => problem.penalty_under(edge, a),
    edge => problem.penalty_under(edge, b),
  )

  // The higher has label 1 if either labeling does, and the lower only if both do. So too for 0.
  prove every fee in problem.fees {
    fee.charge(higher) + fee.charge(lower) <= fee.charge(a) + fee.charge(b)
  }
}

proof fn sum_of_pairs_le<T: Exact>(
  xs: [T],
  f: fn(T) -> Int,
  g: fn(T) -> Int,
  h: fn(T) -> Int,
  k: fn(T) -> Int,
) {
  require every x in xs { f(x) + g(x) <= h(x) + k(x) }
  claim xs.sum(f) + xs.sum(g) <= xs.sum(h) + xs.sum(k)
}
