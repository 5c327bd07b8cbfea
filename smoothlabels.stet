// Gives each node of a graph one of several labels, balancing the node's own preference against
// agreement with its neighbors. The method is alpha expansion, which takes one label at a time and
// uses a minimum cut to choose the best set of nodes to switch to it.

pub module

import ./src/expansion
import ./src/penalties
import ./src/problem as problems

pub type LabelCount = penalties.LabelCount

pub type Penalties = penalties.Penalties
pub type PenaltyError = penalties.PenaltyError
pub type Triangle = penalties.Triangle

pub type Problem = problems.Problem
pub type ProblemError = problems.ProblemError
pub type Edge = problems.Edge
pub type Breakdown = problems.Breakdown

// The most that a problem's largest costs and penalties may add up to.
pub const max_total = problems.max_total

// Makes one move. It returns the cheapest labeling that comes from switching unpinned nodes to
// `label`, and changes nothing unless the total falls. The labels have to keep the pins.
pub fn expand(problem: Problem, labels: [Int], label: Int) -> List<Int> fails ProblemError {
  expansion.expand(problem, labels, label)
}
