# Reviews

## 2027-01-08, at 4d718fe
**No bug found.** I tried these from a separate program that imports the package:
- 1.6 million calls on 30,000 small problems, against a new brute-force model. They mixed pins,
  ruled-out labels, overlapping fees, one-way tables, many ties, empty problems, totals at and just
  past 10^18, and the largest and smallest Ints. Every labeling, move, breakdown and refusal matched.
- About 11,500 timed searches on 17 shapes of graph, with 200,000 nodes and 2 to 5 labels, or 10,000
  nodes and 32 or 128. They mixed fees, pins and ruled-out labels. None panicked or took over 14 s.
- Pictures and volumes of 1 to 4 million nodes with two labels. The seven totals that I compared
  matched a separate minimum-cut program's.
- README.md's example and the demo, which work, and forging a table or editing the pins from outside,
  which doesn't compile.

### For the owner to decide
README.md says that a cheaper labeling may exist, and that time has no useful bound. These cases keep
every rule, but could hurt a user. Times are from optimized builds, and varied by up to 40%.

1. **Ruled-out labels can leave a large fee paid when it's cheap to avoid.** Take `uniform(3)`, two
   nodes that each cost [0, 1, 1], no edges, and a fee of 1,000,000 on label 0. `solve` gives [1, 1],
   total 2. Now rule out label 2 for node 0, and label 1 for node 1. It gives [0, 0], total 1,000,000,
   though [1, 2] is allowed and costs 2. Saving the fee needs two labels at once, and a move has one.
2. **With three or more labels, a small problem with light edges can take minutes.** README.md names
   heavy edges as the hard case, but these are slow by their number of moves, which the rules fix.
   - A 400 by 400 grid with `uniform(32)` and weights of 10, where each pixel costs 0 for one random
     label and 25 for the rest. `solve` takes 2 s and 63 moves, for a total of 3,088,630. `solve_from`
     all zeros takes about 4 minutes and 1,205 moves, for 3,814,225.
   - A chain that I built to be slow, with 30,000 nodes, `linear(7, cap: 3)` and weights of 1. Even
     nodes cost [0, 9, 9, 9, 9, 0, 9], and odd ones [9, 9, 0, 9, 9, 9, 0]. `solve` takes 0.01 s. After
     `pin(0, 5)` it takes 150 s and 105,006 moves, none of which switches more than one node.
3. **Splitting a picture or a volume between pins is well over README.md's "about 10 s for a million
   nodes"** with two labels and a symmetric table. Take `uniform(2)` and costs of 0, and pin one side
   to 0 and the opposite side to 1. Give each node a random gray from 0 to 99, and join neighbors whose
   grays differ by d with a weight of 1 + floor(10^6 × exp(-d² / 200)). The totals are right, and a
   plain push-relabel program in C finds these hard too.

   | Size | `solve` | Push-relabel in C |
   |-|-|-|
   | 1,000 by 1,000 | 24 to 28 s | 8 s |
   | 100 by 100 by 100 | 53 to 73 s | 17 s |
   | 128 by 128 by 128 | 176 to 194 s | 43 s |

## 2027-01-08, at 8c2c10d
**One bug, of speed.** I saw no wrong answer and no panic. I tried these from a separate program:
- About 11,900 timed searches on 32 shapes of up to 100,000 nodes, such as hubs, cliques, mazes, small
  worlds, pyramids and layers. They mixed heavy and light edges, and had their nodes and edges in
  order, reversed or shuffled. Seven took over 11 s, and I stopped two of those at 40 s. All seven
  had a heavy chain, as in bug 1.
- About 3,000 more with two labels and up to 5,000 nodes, whose totals all matched a separate
  minimum-cut program's.
- 3,000 labels with a fee each, 1,024 levels, 512 nested fees, a fee on every pair of 256 labels, and
  500,000 edges with a table each. None took over 20 s.
- Eight tasks solving one problem, editing a copy, editing a problem while reading its edges,
  resuming from a solution, and stopping a search by a CPU limit. All worked.

### Bug 1: a heavy chain with light edges that skip along it takes minutes, where a second would do
These have `uniform(2)` and no fees, for which README.md gives "about 10 s for a million nodes". The
totals are right, and unlike the last review's item 2, no search makes more than three moves. Times
are from optimized builds, and varied by up to 40%.

**A. A sensor that's read every minute for two years.** Each reading is tied strongly to the last, and
weakly to those an hour, a day and a week before. It's off and then on, and one reading in five is
wrong.

```stet
count = 1_000_000
var problem = Problem.new(Penalties.uniform(2))
for node in 0..count {
  reads_on = (node >= count / 2) != (node % 5 == 0)
  _ = problem.add_node(if reads_on { [1, 0] } else { [0, 1] })
  if node > 0 { problem.add_edge(node - 1, node, weight: 1_000_000) }
  for lag in [60, 1_440, 10_080] {
    if node >= lag { problem.add_edge(node - lag, node, weight: 1) }
  }
}
```

The optimum is 500,000, since either label alone costs that, and any change costs a million. Without
the light edges, `solve` takes 0.5 s. The chain needn't be that heavy: at a weight of 100,000 it takes
160 s, and 525,600 readings take 36 s at 10,000 and 5 s at 1,000.

**B. A chain between two pins.** Every cost is 0. Each node after the first has an edge of weight
1,000,000 from the one before it, and one of weight 1 from a random earlier node. Pin the first node
to 0 and the last to 1. The optimum is 1,000,001, by cutting off the last node. The time grows with
the square of the size: 4 s for 50,000 nodes, 16 s for 100,000 and 68 s for 200,000.

**C. A chain with two hubs, whose time depends on how its nodes are numbered.** 200,000 nodes cost
[10000, 0] and [0, 10000] by turns along a chain with weights of 75,000. Two more nodes cost [0, 0],
and each has an edge of weight 2 to every node of the chain. The optimum is 10^9, with one label
throughout, since a change costs more than any run of nodes can save.

The last column is a short general program in C++: highest-label push-relabel with capacity scaling.
It gave the same totals. It isn't always quick, and took over a minute on A at a weight of 100,000.

| Input | `solve` | Push-relabel |
|-|-|-|
| A | 106 to 137 s | 0.7 s |
| B, with 400,000 nodes | 298 to 323 s | 0.3 s |
| C, numbered along the chain | 0.14 s | 0.08 s |
| C, numbered at random | 44 s | 0.3 s |
