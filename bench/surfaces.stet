// Times the search on a noisy depth map of 15 surfaces, without fees and then with one on each of
// its 32 labels.

import random
import smoothlabels { Penalties, Problem }
import ./timing { report }

const width = 640
const height = 480
const label_count = 32

fn main() {
  report("no fees", depth_map(), :labels_and_moves)
  for amount in [1_000, 10_000, 100_000, 1_000_000, 10_000_000] {
    var problem = depth_map()
    for label in 0..label_count { _ = problem.add_fee([label], amount) }
    report("fees of {amount.with_commas()}", problem, :labels_and_moves)
  }
}

// A pixel's reading is up to three levels from its surface's depth.
pub fn depth_map() -> Problem {
  var rng = random.new(1), problem = Problem.new(Penalties.uniform(label_count))
  for y in 0..height {
    for x in 0..width {
      surface = 5 * x / width + 5 * (3 * y / height)
      reading = 2 * surface + 1 + rng.between(-3, 3)
      costs = List.filled_by(label_count, label => 10 * min((label - reading).abs(), 6))
      node = problem.add_node(costs)
      if x > 0 { problem.add_edge(node - 1, node, weight: 20) }
      if y > 0 { problem.add_edge(node - width, node, weight: 20) }
    }
  }

  problem
}
