// Cleans up a noisy land survey. Each parcel was read as water, field or forest, and about one
// reading in five is wrong. One parcel, a well in the field, was visited and is known to be water.

import smoothlabels { Penalties, Problem }

const symbols = "~.#"  // Water, field and forest are labels 0, 1 and 2.

const survey = [
  "~~.~~~#~..~.....#.##.##~",
  "~#~~~~~...#..~..###~####",
  "~~~.~~.~.......#.#####.#",
  ".~~~#~..#..~....##.#####",
  "~~~~~.~......#.~.###~###",
  "~.~~...~..#.....#.####.#",
  "~~~#..#.....~....~##.###",
  "~#~.~....~...#....######",
]

fn main() {
  width = survey[0].size
  var problem = Problem.new(Penalties.uniform(symbols.size))
  for y, row in survey {
    for x, reading in row.bytes {
      // It costs 3 to contradict a reading, and 2 to differ from a neighbor.
      parcel = problem.add_node(symbols.bytes.map(symbol => if symbol == reading { 0 } else { 3 }))
      if x > 0 { problem.add_edge(parcel - 1, parcel, weight: 2) }
      if y > 0 { problem.add_edge(parcel - width, parcel, weight: 2) }
    }
  }

  well = 3 * width + 11
  problem.pin(well, 0)

  solution = smoothlabels.solve(problem)
  for y, row in survey {
    labels = solution.labels[y * width..(y + 1) * width]
    Console.print("{row}   {labels.map(label => symbols[label..label + 1]).join("")}")
  }

  Console.print("\nThe survey as it was read costs {solution.start_total}.")
  for move in solution.moves {
    switched = move.switched.with_noun("parcel", "parcels")
    Console.print("Switching {switched} to {Char(symbols[move.label])} leaves {move.total}.")
  }

  cost = solution.cost
  Console.print("That's {cost.node_total} for readings and {cost.edge_total} for borders.")
}
