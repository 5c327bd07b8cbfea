// Gives each node of a graph one of several labels, balancing the node's own preference against
// agreement with its neighbors. The method is alpha expansion, which takes one label at a time and
// uses a minimum cut to choose the best set of nodes to switch to it.

pub module

import ./src/penalties
import ./src/problem

pub type LabelCount = penalties.LabelCount

pub type Penalties = penalties.Penalties
pub type PenaltyError = penalties.PenaltyError
pub type Triangle = penalties.Triangle

pub type Problem = problem.Problem
pub type ProblemError = problem.ProblemError
pub type Edge = problem.Edge
pub type Breakdown = problem.Breakdown

// The most that a problem's largest costs and penalties may add up to.
pub const max_total = problem.max_total
