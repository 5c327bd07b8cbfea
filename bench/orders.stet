// Writes a problem with its nodes and edges in another order, which mustn't make it much slower.

import random
import smoothlabels { Problem }

pub type Order = natural | reversed | strided | shuffled

// The problem has to have just one table, and no fees or ruled-out labels.
pub fn Order.apply(self, problem: Problem) -> Problem {
  // A problem's costs are private, and this sees only what a user would. But pricing the labeling
  // that gives every node one label shows each node's cost for it.
  costs = List.filled_by(problem.label_count(), label => {
    problem.breakdown(List.filled(problem.node_count, label)).by_node
  })

  var other = Problem.new(problem.tables[0]), numbers = List.filled(problem.node_count, 0)
  for node in @sequence(problem.node_count) {
    numbers[node] = other.add_node(costs.map(by_node => by_node[node]))
    if problem.pins[node] is some(label) { other.pin(numbers[node], label) }
  }

  for index in @sequence(problem.edges.size) {
    edge = problem.edges[index]
    other.add_edge(numbers[edge.from], numbers[edge.to], edge.weight)
  }

  other
}

// Each number below `count`, in this order.
pub fn Order.sequence(self, count: Size) -> List<Int> {
  var numbers: List<Int> = List.filled_by(count, at => at)
  match self {
    :natural => {}
    :reversed => numbers.reverse()
    :strided => numbers.sort_by_int(number => number * 77_777 % count)
    :shuffled => {
      var rng = random.new(count)
      rng.shuffle(edit numbers)
    }
  }

  numbers
}
