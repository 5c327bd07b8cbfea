// Searches a chain of a million nodes with five labels, and checks every move against dynamic
// programming.

import random
import smoothlabels { Move, Penalties, Problem }

const node_count = 1_000_000
const label_count = 5
const weight = 25
const cap = 3

type Mismatch = start_total | move(at: Int) | labels | could_still_help(label: Int)

// The total of some switches, and then their number, so that a tie goes to the fewest.
type Score = (Int, Int)

fn main() {
  var rng = random.new(5), problem = Problem.new(Penalties.linear(label_count, cap))
  costs = List.filled_by(node_count, node => {
    favorite = node / 300 % label_count
    List.filled_by(label_count, label => rng.below(100) - 20 * Int(label == favorite))
  })

  for row in costs {
    node = problem.add_node(row)
    if node > 0 { problem.add_edge(node - 1, node, weight) }
  }

  solution = smoothlabels.solve(problem)
  var labels: List<Int> =
    costs.map(row => row.find_min_by(cost => cost) else panic("it has labels"))
  if solution.start_total != total_of(costs, labels) { fail Mismatch.start_total }
  for at, move in solution.moves {
    if move != make_best_move(costs, edit labels, at % label_count) { fail Mismatch.move(at) }
  }

  if solution.labels != labels { fail Mismatch.labels }
  for label in 0..label_count {
    if make_best_move(costs, edit labels, label).switched > 0 {
      fail Mismatch.could_still_help(label)
    }
  }
}

fn penalty(a: Int, b: Int) -> Int { weight * min((a - b).abs(), cap) }

fn total_of(costs: [List<Int>], labels: [Int]) -> Int {
  var total = costs[0][labels[0]]
  for node in 1..labels.size {
    total += costs[node][labels[node]] + penalty(labels[node - 1], labels[node])
  }

  total
}

// A node's choice is 0 to stay or 1 to switch. `best` has the best score of the chain so far for
// each choice of its last node, and `earlier` has the choice of the node before that led to each.
fn make_best_move(costs: [List<Int>], edit labels: [Int], label: Int) -> Move {
  var best: [Score; 2] = [(costs[0][labels[0]], 0), (costs[0][label], 1)]
  var earlier = List.filled(labels.size, [0, 0])
  for node in 1..labels.size {
    var next = best
    for choice, given in [labels[node], label] {
      after_stay = (best[0].0 + penalty(labels[node - 1], given), best[0].1)
      after_switch = (best[1].0 + penalty(label, given), best[1].1)
      (total, switched) = if after_switch < after_stay { after_switch } else { after_stay }
      next[choice] = (total + costs[node][given], switched + choice)
      earlier[node][choice] = Int(after_switch < after_stay)
    }

    best = next
  }

  var choice = Int(best[1] < best[0])
  (total, switched) = best[choice]
  for node in reverse 0..labels.size {
    if choice == 1 { labels[node] = label }
    choice = earlier[node][choice]
  }

  Move { label, switched, total }
}
