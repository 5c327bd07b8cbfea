// The whole search, which makes moves until none would help.

import ./expansion
import ./problem { Breakdown, Problem, ProblemError }

// A label that was offered, the number of nodes that switched to it, and the total after that.
pub data Move { label: Int, switched: Int, total: Int }

// `moves` has every move that was made, in order, including those that switched nothing.
// `start_total` is the total before the first.
pub data Solution { labels: List<Int>, cost: Breakdown, start_total: Int, moves: List<Move> }

pub fn solve_from(problem: Problem, start: [Int]) -> Solution fails ProblemError {
  claim succeeds == problem.allows(start)
  claim if succeeds { is_solution(problem, result) }

  problem.check_start(start)
  search(problem, copy start)
}

pub fn solve(problem: Problem) -> Solution {
  claim is_solution(problem, result)

  search(problem, problem.preferred_labels())
}

fn search(problem: Problem, take start: List<Int>) -> Solution {
  proved require problem.allows(start)
  claim is_solution(problem, result)

  start_total = problem.total(start)
  var labels = start, moves = List<Move>()
  var network = expansion.network_for(problem)

  // The labels take turns. The last `settled` of them are known not to help any more.
  var label = 0, settled = 0
  while settled < problem.label_count() {
    invariant problem.allows(labels) and problem.has_label(label)

    moved = expansion.best_move(problem, labels, label, edit network)
    switched = count_differences(labels, moved.labels)

    // A second move to the same label never helps, so even a move that did help settles its own.
    settled = if switched == 0 { settled + 1 } else { 1 }
    moves.push(Move { label, switched, total: moved.total })
    labels = take moved.labels
    label = if label + 1 < problem.label_count() { label + 1 } else { 0 }
  }

  cost = problem.itemize(labels)
  Solution { labels, cost, start_total, moves }
}

fn count_differences(before: [Int], after: [Int]) -> Int {
  var count = 0
  for node, label in before { count += Int(label != after[node]) }
  count
}

// The labels keep the pins, and the breakdown is theirs.
pub spec fn is_solution(problem: Problem, solution: Solution) -> Bool {
  problem.allows(solution.labels) and problem.is_breakdown(solution.labels, solution.cost)
}
