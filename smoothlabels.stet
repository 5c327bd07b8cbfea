// Gives each node of a graph one of several labels, balancing the node's own preference against
// agreement with its neighbors. The method is alpha expansion, which takes one label at a time and
// uses a minimum cut to choose the best set of nodes to switch to it.

pub module

import ./src/expansion
import ./src/penalties
import ./src/problem as problems
import ./src/search

pub type LabelCount = penalties.LabelCount

pub type Penalties = penalties.Penalties
pub type PenaltyError = penalties.PenaltyError
pub type Triangle = penalties.Triangle

pub type Problem = problems.Problem
pub type ProblemError = problems.ProblemError
pub type Edge = problems.Edge
pub type Fee = problems.Fee
pub type Breakdown = problems.Breakdown

pub type Solution = search.Solution
pub type Move = search.Move

// The most that a problem's largest costs and penalties, and all of its fees, may add up to.
pub const max_total = problems.max_total

// Starts from the preferred labels, and makes moves until none would lower the total. With two
// labels the result is the true optimum. With more, a cheaper labeling may exist.
pub fn solve(problem: Problem) -> Solution {
  claim never panics
  claim terminates
  claim keeps_pins(problem, result.labels) and avoids_ruled_out(problem, result.labels)
  claim result.cost.total <= result.start_total == problem.exact_total(problem.preferred_labels())
  claim is_optimum_if_two_labels(problem, result.cost.total)
  claim search.is_solution(problem, problem.preferred_labels(), result)

  search.solve(problem)
}

// The same, from labels of your own, such as an earlier solution's. They have to keep the pins,
// and none may be ruled out for its node.
pub fn solve_from(problem: Problem, start: [Int]) -> Solution fails ProblemError {
  claim never panics
  claim terminates
  claim succeeds == problem.allows(start)
  claim if succeeds {
    keeps_pins(problem, result.labels) and avoids_ruled_out(problem, result.labels)
  }

  claim if succeeds {
    result.cost.total <= result.start_total == problem.exact_total(start)
  }

  claim if succeeds { is_optimum_if_two_labels(problem, result.cost.total) }
  claim if succeeds { search.is_solution(problem, start, result) }

  search.solve_from(problem, start)
}

// Makes one move. It returns the cheapest labeling that comes from switching nodes to `label`,
// apart from those that are pinned or have it ruled out. It changes nothing unless the total falls.
// The labels have to keep the pins, and none may be ruled out for its node. Even with two labels,
// one move needn't reach the optimum.
pub fn expand(problem: Problem, labels: [Int], label: Int) -> List<Int> fails ProblemError {
  claim never panics
  claim terminates
  claim succeeds == (problem.allows(labels) and problem.has_label(label))
  claim if succeeds {
    keeps_pins(problem, result) and avoids_ruled_out(problem, result)
  }

  claim if succeeds { problem.exact_total(result) <= problem.exact_total(labels) }
  claim if succeeds { expansion.is_best_move(problem, labels, label, result) }

  expansion.expand(problem, labels, label)
}

// The claims are written in terms of these definitions, which are never compiled.

spec fn keeps_pins(problem: Problem, labels: [Int]) -> Bool {
  every node, pin in problem.pins {
    if pin is some(held) { labels.get(node) == held }
  }
}

spec fn avoids_ruled_out(problem: Problem, labels: [Int]) -> Bool {
  every node, given in labels { not problem.rules_out(node, given) }
}

// If there are just two labels, no labeling that the problem allows costs less than this.
spec fn is_optimum_if_two_labels(problem: Problem, total: Int) -> Bool {
  problem.label_count() != 2 or every other: List<Int> {
    if problem.allows(other) { total <= problem.exact_total(other) }
  }
}
