// The whole search, which makes moves until none would help.

part proofs/two_labels

import ./expansion { is_move }
import ./problem as problems { Breakdown, Problem, ProblemError, label_at }

// A label that was offered, the number of nodes that switched to it, and the total after that.
pub data Move { label: Int, switched: Int, total: Int }

// `moves` has every move that was made, in order, including those that switched nothing.
// `start_total` is the total before the first.
pub data Solution { labels: List<Int>, cost: Breakdown, start_total: Int, moves: List<Move> }

pub fn solve_from(problem: Problem, start: [Int]) -> Solution fails ProblemError {
  claim succeeds == problem.allows(start)
  claim if succeeds { is_solution(problem, start, result) }
  claim if succeeds {
    result.cost.total <= result.start_total == problem.exact_total(start)
  }

  problem.check_start(start)
  search(problem, copy start)
}

pub fn solve(problem: Problem) -> Solution {
  claim is_solution(problem, problem.preferred_labels(), result)

  search(problem, problem.preferred_labels())
}

fn search(problem: Problem, take start: List<Int>) -> Solution {
  proved require problem.allows(start)
  claim never panics
  claim terminates
  claim is_solution(problem, old start, result)
  claim result.cost.total <= result.start_total == problem.exact_total(old start)

  start_total = problem.total(start)
  var labels = start, total = start_total, moves = List<Move>()
  var network = expansion.network_for(problem)

  // The labels take turns. The last `settled` of them are known not to help any more.
  var label = 0, settled = 0
  while settled < problem.label_count() {
    // The moves so far lead down to these labels, and no settled label can improve them.
    invariant is_history(problem, old start, moves, labels)
    invariant never_rises(start_total, moves, problem.exact_total(labels))
    invariant total == problem.exact_total(labels) <= start_total
    invariant every earlier in 0..problem.label_count() {
      if turns_since(earlier, label, problem.label_count()) <= settled {
        cannot_help(problem, labels, earlier)
      }
    }

    // A move either lowers the total or settles one more label.
    decreases (problem.exact_total(labels) + problems.max_total, problem.label_count() - settled)

    moved = expansion.best_move(problem, labels, total, label, edit network)
    proof problems.total_is_limited(problem, moved.labels)
    switched = count_differences(labels, moved.labels)

    // A second move to the same label never helps, so even a move that did help settles its own.
    settled = if switched == 0 { settled + 1 } else { 1 }
    moves.push(Move { label, switched, total: moved.total })
    total = moved.total
    labels = take moved.labels
    label = if label + 1 < problem.label_count() { label + 1 } else { 0 }
  }

  proof if problem.label_count() == 2 { two_labels_are_optimal(problem, labels) }
  cost = problem.itemize(labels)
  Solution { labels, cost, start_total, moves }
}

fn count_differences(before: [Int], after: [Int]) -> Int {
  proved require before.size == after.size
  claim result == differences(before, after)
  claim (result == 0) == (before == after)

  var count = 0
  for node, label in before { count += Int(label != after[node]) }
  count
}

// The claims are written in terms of these definitions, which are never compiled.

pub spec fn is_solution(problem: Problem, start: [Int], solution: Solution) -> Bool {
  problem.allows(solution.labels)
    and problem.is_breakdown(solution.labels, solution.cost)
    and solution.start_total == problem.exact_total(start)
    and is_history(problem, start, solution.moves, solution.labels)
    and never_rises(solution.start_total, solution.moves, solution.cost.total)
    and (every label in 0..problem.label_count() { cannot_help(problem, solution.labels, label) })
    and (problem.label_count() != 2 or is_optimum(problem, solution.labels))
}

// Whether there are labelings that lead from `start` to `end`, with each move the record of a step.
pub spec fn is_history(problem: Problem, start: [Int], moves: [Move], end: [Int]) -> Bool {
  last = moves.last() else return end == start
  any before: List<Int> {
    is_history(problem, start, moves[..moves.size - 1], before)
      and is_record(problem, before, last, end)
  }
}

// Whether the step is a best move to its label, and the count and the total are its real ones.
pub spec fn is_record(problem: Problem, before: [Int], move: Move, after: [Int]) -> Bool {
  problem.has_label(move.label)
    and expansion.is_best_move(problem, before, move.label, after)
    and move.switched == differences(before, after)
    and move.total == problem.exact_total(after)
}

spec fn differences(before: [Int], after: [Int]) -> Int {
  range_list(0, before.size).count(node => label_at(before, node) != label_at(after, node))
}

// Whether the moves lead from one total to the other, and none is above the one before it.
pub spec fn never_rises(start_total: Int, moves: [Move], end_total: Int) -> Bool {
  (moves.last()?.total else start_total) == end_total and every at, move in moves {
    move.total <= if at == 0 { start_total } else { moves[at - 1].total }
  }
}

// Whether no set of nodes could lower the total by switching to the label.
pub spec fn cannot_help(problem: Problem, labels: [Int], label: Int) -> Bool {
  every other: List<Int> {
    if is_move(problem, labels, label, other) {
      problem.exact_total(labels) <= problem.exact_total(other)
    }
  }
}

// Whether no labeling that the problem allows is cheaper.
pub spec fn is_optimum(problem: Problem, labels: [Int]) -> Bool {
  every other: List<Int> {
    if problem.allows(other) { problem.exact_total(labels) <= problem.exact_total(other) }
  }
}

spec fn turns_since(earlier: Int, label: Int, label_count: Int) -> Int {
  if earlier < label { label - earlier } else { label + label_count - earlier }
}
