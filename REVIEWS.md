# Reviews

## 2027-01-08, at 4d718fe
**No bug found.** I tried these from a separate program that imports the package:
- 1.6 million calls on 30,000 small problems, against a new brute-force model. They mixed pins,
  ruled-out labels, overlapping fees, one-way tables, many ties, empty problems, totals at and just
  past 10^18, and the largest and smallest Ints. Every labeling, move, breakdown and refusal matched.
- About 11,500 timed searches on 17 shapes of graph, with 200,000 nodes and 2 to 5 labels, or 10,000
  nodes and 32 or 128. They mixed fees, pins and ruled-out labels. None panicked or took over 14 s.
- Pictures and volumes of 1 to 4 million nodes with two labels. The seven totals that I compared
  matched a separate minimum-cut program's.
- README.md's example and the demo, which work, and forging a table or editing the pins from outside,
  which doesn't compile.

### For the owner to decide
README.md says that a cheaper labeling may exist, and that time has no useful bound. These cases keep
every rule, but could hurt a user. Times are from optimized builds, and varied by up to 40%.

1. **Ruled-out labels can leave a large fee paid when it's cheap to avoid.** Take `uniform(3)`, two
   nodes that each cost [0, 1, 1], no edges, and a fee of 1,000,000 on label 0. `solve` gives [1, 1],
   total 2. Now rule out label 2 for node 0, and label 1 for node 1. It gives [0, 0], total 1,000,000,
   though [1, 2] is allowed and costs 2. Saving the fee needs two labels at once, and a move has one.
2. **With three or more labels, a small problem with light edges can take minutes.** README.md names
   heavy edges as the hard case, but these are slow by their number of moves, which the rules fix.
   - A 400 by 400 grid with `uniform(32)` and weights of 10, where each pixel costs 0 for one random
     label and 25 for the rest. `solve` takes 2 s and 63 moves, for a total of 3,088,630. `solve_from`
     all zeros takes about 4 minutes and 1,205 moves, for 3,814,225.
   - A chain that I built to be slow, with 30,000 nodes, `linear(7, cap: 3)` and weights of 1. Even
     nodes cost [0, 9, 9, 9, 9, 0, 9], and odd ones [9, 9, 0, 9, 9, 9, 0]. `solve` takes 0.01 s. After
     `pin(0, 5)` it takes 150 s and 105,006 moves, none of which switches more than one node.
3. **Splitting a picture or a volume between pins is well over README.md's "about 10 s for a million
   nodes"** with two labels and a symmetric table. Take `uniform(2)` and costs of 0, and pin one side
   to 0 and the opposite side to 1. Give each node a random gray from 0 to 99, and join neighbors whose
   grays differ by d with a weight of 1 + floor(10^6 × exp(-d² / 200)). The totals are right, and a
   plain push-relabel program in C finds these hard too.

   | Size | `solve` | Push-relabel in C |
   |-|-|-|
   | 1,000 by 1,000 | 24 to 28 s | 8 s |
   | 100 by 100 by 100 | 53 to 73 s | 17 s |
   | 128 by 128 by 128 | 176 to 194 s | 43 s |
