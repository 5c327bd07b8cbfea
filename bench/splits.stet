// Times splitting a noisy picture and a noisy volume between pins. Each has a million nodes.

import smoothlabels { Penalties, Problem }
import ./timing { report }

fn main() {
  report("picture", noisy_grid(side: 1_000, axes: 2), :total)
  report("volume", noisy_grid(side: 100, axes: 3), :total)
}

// Each node has a random gray, and is tied most strongly to the neighbors that are most like it.
// The first node of each row is pinned to 0, and the last to 1.
pub fn noisy_grid(side: Int, axes: Int) -> Problem {
  var problem = Problem.new(Penalties.uniform(2)), grays = List<Int>(), noise = 1
  for node in 0..side.pow(axes) {
    noise = noise * 48_271 % 2_147_483_647
    grays.push(noise % 100)
    _ = problem.add_node([0, 0])
    for axis in 0..axes {
      stride = side.pow(axis)
      if node / stride % side == 0 { continue }
      problem.add_edge(node - stride, node, weight_for(grays[node] - grays[node - stride]))
    }

    if node % side == 0 { problem.pin(node, 0) }
    if node % side == side - 1 { problem.pin(node, 1) }
  }

  problem
}

fn weight_for(difference: Int) -> Int {
  likeness = (-F64(difference * difference) / 200.0).exp()
  1 + ((1e6 * likeness).floor().to_int() else panic("a likeness is from 0 to 1"))
}
