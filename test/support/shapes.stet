// Builds problems with two labels from mixes of some plain shapes, costs and weights. The sizes are
// such that time in proportion to the square of the size would go over shape_checks.stet's limits.

import random
import smoothlabels { Penalties, Problem }
import /bench/orders { Order }

pub type Shape = ring | doubled_chain | ladder | strip | band | grid | tree | wheel

pub type Costs = noise | quarters | halves | ends | one_against_all | sparse

pub type Weights = medium | equal | heavy | mixed

// Light edges that skip along the shape, so that its shortest paths are its narrowest.
pub type Shortcuts = lags | near | far | hubs

// A one-way table charges for just one of the two ways to disagree. Those problems are slower, as
// README.md says, so they're smaller.
pub table Table | node_count: Int {
  symmetric     | 200_000
  one_way       | 100_000
}

// `scale` multiplies the number of nodes.
pub data Case {
  shape: Shape,
  costs: Costs,
  weights: Weights,
  table: Table,
  seed: Int,
  scale: Int = 1,
  shortcuts: Shortcuts? = none,
  order: Order = :natural,
}

pub fn problem_for(case: Case) -> Problem {
  var rng = random.new(case.seed)
  count = case.scale * case.table.node_count
  var problem = Problem.new(case.table.penalties(edit rng))
  for node in 0..count {
    gain = case.costs.gain(edit rng, node, count)
    _ = problem.add_node([max(gain, 0), max(-gain, 0)])
    for from in case.shape.neighbors(edit rng, node, count) {
      if from >= 0 {
        problem.add_edge(from, node, case.weights.draw(edit rng, count))
      }
    }
  }

  if case.shortcuts is some(shortcuts) { shortcuts.add_to(edit problem, edit rng) }
  case.order.apply(problem)
}

fn Shortcuts.add_to(self, edit problem: Problem, edit rng: random.Rng) {
  count = problem.node_count
  hubs = List.filled_by(if self == :hubs { 2 } else { 0 }, _ => problem.add_node([0, 0]))
  for node in 1..count {
    others: List<Int> = match self {
      :lags => [node - 60, node - 1_440, node - 10_080]
      :near => [node - rng.between(1, 1_000)]
      :far => [rng.below(node)]
      :hubs => [hubs[0], hubs[1]]
    }

    for from in others {
      if from >= 0 { problem.add_edge(from, node, weight: rng.between(1, 3)) }
    }
  }
}

fn Table.penalties(self, edit rng: random.Rng) -> Penalties {
  if self == :symmetric { return Penalties.uniform(2) }
  penalty = rng.below(2)
  Penalties.of([[0, penalty], [1 - penalty, 0]])
}

// The earlier nodes that a node is joined to. The caller leaves out any that are negative.
fn Shape.neighbors(self, edit rng: random.Rng, node: Int, count: Int) -> List<Int> {
  match self {
    :ring => if node == count - 1 { [node - 1, 0] } else { [node - 1] }
    :doubled_chain => [node - 1, node - 1]
    :ladder => grid_neighbors(node, width: 2)
    :strip => grid_neighbors(node, width: 10)
    :band => [node - 1, node - 2, node - 3]
    :grid => grid_neighbors(node, width: count.isqrt())
    :tree => [node - rng.between(1, 5)]
    :wheel => [node - 1, 0]
  }
}

fn grid_neighbors(node: Int, width: Int) -> List<Int> {
  if node % width == 0 { [node - width] } else { [node - width, node - 1] }
}

// How much less label 1 costs than label 0.
fn Costs.gain(self, edit rng: random.Rng, node: Int, count: Int) -> Int {
  noise = rng.below(100) - rng.below(100)
  match self {
    :noise => noise
    :quarters => noise + if node * 4 / count % 2 == 0 { 30 } else { -30 }
    :halves => if node < count / 2 { 1 } else { -1 }
    :ends => 1_000 * count * (Int(node == 0) - Int(node == count - 1))
    :one_against_all => if node == 0 { 2 * count } else { -1 }
    :sparse => if rng.chance(0.001) { 1_000 * noise } else { 0 }
  }
}

fn Weights.draw(self, edit rng: random.Rng, count: Int) -> Int {
  match self {
    :medium => rng.between(1, 5_000)
    :equal => count
    :heavy => rng.between(50_000_000, 100_000_000)
    :mixed => 1 << rng.below(30)
  }
}
