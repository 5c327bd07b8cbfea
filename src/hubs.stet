// The extra nodes and edges by which a move's network counts the fees that it could save. This is
// the method of Delong, Osokin, Isack and Boykov.
//
// Each fee has a hub, whose gain is what emptying the fee's labels would save. Links make it take
// along a hub for each of those labels, and make that one take along the nodes that have the label.
// So a node has at most one link, however many fees its label has.

import ./problem { Problem }

// The hubs are numbered after the problem's nodes, first the labels' and then the fees'. A link is
// `(node, hub)`, and a set that has the hub has to have that node too.
internal data Hubs { gains: List<Int> = [], links: List<(Size, Size)> = [] }

// There are no hubs unless taking all of the offers would save some fee.
internal fn Hubs.new(problem: Problem, labels: [Int], offers: [Int]) -> Hubs {
  (before, after) = (problem.charges(labels), problem.charges(offers))
  savings = List.filled_by(problem.fees.size, index => max(before[index] - after[index], 0))
  if savings.all(saving => saving == 0) { return Hubs {} }

  var links = List<(Size, Size)>(), is_linked = List.filled(problem.label_count(), false)
  for index, fee in problem.fees {
    if savings[index] == 0 { continue }
    for label in fee.labels {
      links.push((label_hub(problem, label), fee_hub(problem, index)))
      is_linked[label] = true
    }
  }

  for node, label in labels {
    if is_linked[label] { links.push((node, label_hub(problem, label))) }
  }

  Hubs { gains: List.filled(problem.label_count(), 0) + savings, links }
}

fn label_hub(problem: Problem, label: Int) -> Size { problem.node_count + label }

fn fee_hub(problem: Problem, index: Int) -> Size {
  problem.node_count + problem.label_count() + index
}
