// Times the search on large problems. Its argument is the side of a square, which has a node for
// each pixel. The chain and the random graph have as many nodes as the square.

import random
import smoothlabels { Penalties, Problem }
import ./timing { report }

data BadSide {}

BadSide is Shown {
  fn text(self) -> Text { "give one argument, a side of 1 to 10,000 pixels" }
}

fn main() {
  [argument] = Env.args() else fail BadSide {}
  side = argument.to_int() else fail BadSide {}
  if not 1 <= side <= 10_000 { fail BadSide {} }

  report("picture, 2 labels", picture(side, Penalties.uniform(2), weight: 40))
  report("picture, 8 labels", picture(side, Penalties.uniform(8), weight: 40))
  report("picture, 16 levels", picture(side, Penalties.linear(16, cap: 4), weight: 15))
  report("picture, 2 labels, heavy edges", picture(side, Penalties.uniform(2), weight: 1_000_000))
  report("chain, 4 labels", chain(side * side, weight: 200))
  report("chain, 4 labels, heavy edges", chain(side * side, weight: 1_000_000))
  report("random graph, 4 labels", random_graph(side * side))
}

// The true label is the cheapest on average, but noise often hides that.
fn noisy_costs(edit rng: random.Rng, label_count: Size, truth: Int) -> List<Int> {
  List.filled_by(label_count, label => rng.below(100) + if label == truth { 0 } else { 30 })
}

fn picture(side: Int, penalties: Penalties, weight: Int) -> Problem {
  label_count = penalties.label_count()
  var rng = random.new(1), problem = Problem.new(penalties)
  for y in 0..side {
    for x in 0..side {
      node = problem.add_node(noisy_costs(edit rng, label_count, (x / 70 + y / 90) % label_count))
      if x > 0 { problem.add_edge(node - 1, node, weight) }
      if y > 0 { problem.add_edge(node - side, node, weight) }
    }
  }

  problem
}

fn chain(size: Int, weight: Int) -> Problem {
  var rng = random.new(2), problem = Problem.new(Penalties.uniform(4))
  for at in 0..size {
    node = problem.add_node(noisy_costs(edit rng, 4, at * 8 / size % 4))
    if at > 0 { problem.add_edge(node - 1, node, weight) }
  }

  problem
}

fn random_graph(size: Int) -> Problem {
  var rng = random.new(3), problem = Problem.new(Penalties.uniform(4))
  for at in 0..size { _ = problem.add_node(noisy_costs(edit rng, 4, at % 4)) }
  for _ in 0..2 * size {
    problem.add_edge(rng.below(size), rng.below(size), weight: 20)
  }

  problem
}
