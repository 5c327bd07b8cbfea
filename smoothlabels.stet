// Gives each node of a graph one of several labels, balancing the node's own preference against
// agreement with its neighbors. The method is alpha expansion, which takes one label at a time and
// uses a minimum cut to choose the best set of nodes to switch to it.

pub module

import ./src/penalties

pub type LabelCount = penalties.LabelCount

pub type Penalties = penalties.Penalties
pub type PenaltyError = penalties.PenaltyError
pub type Triangle = penalties.Triangle
