// Gives each node of a graph one of several labels, balancing the node's own preference against
// agreement with its neighbors. The method is alpha expansion, which takes one label at a time and
// uses a minimum cut to choose the best set of nodes to switch to it.

pub module

import ./src/expansion
import ./src/penalties
import ./src/problem as problems
import ./src/search

pub type LabelCount = penalties.LabelCount

pub type Penalties = penalties.Penalties
pub type PenaltyError = penalties.PenaltyError
pub type Triangle = penalties.Triangle

pub type Problem = problems.Problem
pub type ProblemError = problems.ProblemError
pub type Edge = problems.Edge
pub type Fee = problems.Fee
pub type Breakdown = problems.Breakdown

pub type Solution = search.Solution
pub type Move = search.Move

// The most that a problem's largest costs and penalties, and all of its fees, may add up to.
pub const max_total = problems.max_total

// Starts from the preferred labels, and makes moves until none would lower the total. With two
// labels the result is the true optimum. With more, a cheaper labeling may exist.
pub fn solve(problem: Problem) -> Solution {
  claim never panics
  claim terminates
  claim search.is_solution(problem, problem.preferred_labels(), result)
  claim result.cost.total <= result.start_total == problem.exact_total(problem.preferred_labels())

  // Nobody gets a ruled-out label or loses a pin, and no total is lower than this one if there are
  // only two labels.
  claim every node, given in result.labels { not problem.rules_out(node, given) }
  claim every node, pin in problem.pins {
    if pin is some(held) { result.labels[node] == held }
  }

  claim if problem.label_count() == 2 {
    every other: List<Int> {
      if problem.allows(other) { result.cost.total <= problem.exact_total(other) }
    }
  }

  search.solve(problem)
}

// The same, from labels of your own, such as an earlier solution's. They have to keep the pins,
// and none may be ruled out for its node.
pub fn solve_from(problem: Problem, start: [Int]) -> Solution fails ProblemError {
  claim never panics
  claim terminates
  claim succeeds == problem.allows(start)
  claim if succeeds { search.is_solution(problem, start, result) }
  claim if succeeds {
    result.cost.total <= result.start_total == problem.exact_total(start)
  }

  claim if succeeds {
    every node, given in result.labels { not problem.rules_out(node, given) }
  }

  search.solve_from(problem, start)
}

// Makes one move. It returns the cheapest labeling that comes from switching nodes to `label`,
// apart from those that are pinned or have it ruled out. It changes nothing unless the total falls.
// The labels have to keep the pins, and none may be ruled out for its node.
pub fn expand(problem: Problem, labels: [Int], label: Int) -> List<Int> fails ProblemError {
  claim never panics
  claim terminates
  claim succeeds == (problem.allows(labels) and problem.has_label(label))
  claim if succeeds { expansion.is_best_move(problem, labels, label, result) }
  claim if succeeds { problem.exact_total(result) <= problem.exact_total(labels) }
  claim if succeeds {
    every node, given in result { not problem.rules_out(node, given) }
  }

  expansion.expand(problem, labels, label)
}
