# smoothlabels
This is a Stet package that cleans up noisy guesses about pixels, parcels of land or sensor states, by
encouraging neighbors to agree. Each thing that you're guessing about is a *node*, each possible answer
is a *label*, and an *edge* joins two neighbors. You give each node a cost for each label, and each
edge a penalty for disagreement. The package returns a label for each node, and a breakdown of what
those cost. You can also *pin* a node to a label, *rule out* a label for one node, or charge a *fee*
for using a label at all.

The method is alpha expansion. Each *move* takes one label, and uses a minimum cut to choose the best
set of nodes to switch to it. The search ends when no move helps. With two labels that's the true
optimum. With more, a cheaper labeling may exist.

## Using it
Add the package to your program with `stet add PATH/TO/THIS/FOLDER local/smoothlabels`. Then put this
in src/main.stet, and run it with `stet run src/main.stet`.

```stet
import local/smoothlabels { Penalties, Problem }

fn main() {
  // Five readings of a sensor, each with a cost for "off" (label 0) and for "on" (label 1).
  var problem = Problem.new(Penalties.uniform(2))
  for costs in [[0, 4], [3, 0], [0, 4], [6, 0], [6, 0]] { _ = problem.add_node(costs) }

  // A change from one reading to the next costs 2.
  for node in 1..5 { problem.add_edge(node - 1, node, weight: 2) }

  solution = smoothlabels.solve(problem)
  Console.print("{solution.labels} costs {solution.cost.total}")  // [0, 0, 0, 1, 1] costs 5
}
```

The second reading was a blip, and overruling it costs 3. The change at the fourth is real, and keeping
it costs 2.

For a larger example, demo/main.stet cleans up a map. In this folder, build it with
`stet build demo/main.stet -o tmp/demo`, and run `tmp/demo`.

## What you can rely on
**These are proved** for every problem, with or without fees, as long as memory and time don't run out.
The calls that they name are described in the next section.
- **You get an answer.** `solve`, `solve_from` and `expand` always end, with no panic and no overflow.
  `solve` never fails, and the other two fail only on labels that don't fit the problem, break a pin
  or are ruled out.
- **Pinned nodes keep their labels.** Only `unpin` lets a pin go, and only the one that you name.
- **No search or move gives a node a label that's ruled out for it.** Only `rule_out` and `allow`
  change what's ruled out, and only for the node and the label that you name. Given a real node and
  label, `allow` always succeeds, and `rule_out` is refused only for the node's last label or its pin.
- **The total never rises.** `start_total` is the cost of your start, or of the preferred labels. The
  `moves` lead from there to your result, and each has its step's real total and `switched` count.
- **Each move switches a best set of the nodes that may take its label,** with the fees counted. If
  several sets tie, it switches the smallest. When the search ends, no set of nodes could lower the
  total by switching to one label that they may take.
- **If the problem has just two labels, a search finds the cheapest labeling** that keeps the pins and
  avoids what's ruled out. With more, its answer can cost far more than the cheapest, even if you've
  ruled out all but two labels for each node.
- **A breakdown is the exact cost of its labels,** and its parts add up to its total.
- **Each fee is paid exactly once** if any node has any of its labels, and otherwise not at all.
- **A table that breaks the triangle inequality is refused,** and the three labels that a refusal
  names really do break it. Any other is accepted if it's square and not empty, agreement costs 0 and
  nothing is negative. The ready-made tables hold what's described above.
- **A problem holds just what you put in it,** and a refused call changes nothing. A valid node, edge or
  fee is refused exactly when it would pass a limit, counting each table's true largest penalty.
  Building a problem and pricing a labeling never panic, except that `Penalties.uniform` and `linear`
  do if they're given a label count below 1 or a negative cap.

Each cut is also checked against its flow as the search runs, and that check is proved to pass.

**These are only tested.**
- Speed isn't proved, since the proof that a search ends gives no useful bound on its time or memory.
  The scripts in test/ and slow/ hold several hundred large problems with two labels to a time limit,
  with fees and without.
- Tests check the order in which labels take their turns, and that the search makes no more moves than
  it needs to see that none helps.
- Tests check which error a refused call gets, which of several broken triangles or ruled-out labels
  is named, and the messages.
- Tests check that a new problem starts with no fees, and that the limits are 10^18 and two billion.

The tests compare whole searches with brute force on a few nodes, with the graph library's cuts on
hundreds of nodes and up to nine labels, and with dynamic programming on a million nodes and two or
five labels. The first two have random fees and ruled-out labels. Nothing near two billion nodes has
been run.

## The calls
| Call | What it does |
|-|-|
| `Penalties.uniform(label_count)` | Makes a table in which every disagreement costs 1. |
| `Penalties.linear(label_count, cap)` | Makes one in which it costs the difference between the labels, up to an optional cap. |
| `Penalties.of(rows)` | Checks your own table, which is read as `rows[from][to]`. It needn't be symmetric. Agreement has to cost 0, and nothing may be negative. If going from one label to another costs more than going by way of a third, it fails with `:broken_triangle(Triangle { from, via, to })`. |
| `Problem.new(penalties)` | Starts a problem. Nodes, edges and labels are numbered from 0. |
| `problem.add_node(costs)` | Adds a node and returns its number. Costs are integers, and may be negative. |
| `problem.add_edge(from, to, weight, table)` | Adds an edge, which costs its weight (1 by default) times its table's penalty. |
| `problem.add_table(penalties)` | Returns a number to give as `table`, for edges that shouldn't use the first. |
| `problem.add_fee(labels, amount)` | Adds a fee and returns its number, from 0. A labeling pays it once if any node, even a pinned one, has any of these labels. Fees may overlap, and each is charged on its own. The amount can't be negative. |
| `problem.pin(node, label)`, `unpin(node)` | Holds a node to a label, or lets it go. Pinning it to a label that's ruled out for it fails with `:ruled_out(node, label)`. |
| `problem.rule_out(node, label)` | Keeps that node from having that label, whatever it costs. Twice is the same as once. It fails with `:last_label(node, label)` if the node has no other label left, or else with `:pinned(node, label)` if it's pinned to this one. |
| `problem.allow(node, label)` | Undoes `rule_out`, and does nothing if the label isn't ruled out. Both calls refuse an unknown node, and then an unknown label. |
| `solve(problem)` | Searches from `problem.preferred_labels()`, where each node has its pin or its cheapest label that isn't ruled out, ignoring edges and fees. |
| `solve_from(problem, labels)` | Searches from your labels, which have to keep the pins. If any is ruled out, it fails with `:ruled_out(node, label)` for the lowest such node. |
| `expand(problem, labels, label)` | Makes one move from labels that `solve_from` would accept, and returns the new labels. |
| `problem.breakdown(labels)` | Prices any labeling, even one that breaks a pin or has a ruled-out label. |

A `Solution` has the `labels`, their `cost`, the `start_total`, and the `moves`, each with its
`label`, the number of nodes that it `switched`, and the `total` after it. The cost is a `Breakdown`,
with `total`, `node_total`, `edge_total`, `fee_total`, `by_node`, `by_edge` and `by_fee`, which has 0
for a fee that isn't paid. Every `total` includes the fees, and so does `start_total`.

So that nothing overflows, a node, an edge or a fee is refused if the largest costs and penalties,
ignoring signs, and all the fees would add up to more than 10^18. To force a label or forbid one, use
`pin` or `rule_out` and not a huge cost. They use none of that limit, though a ruled-out label's cost
still counts. A problem can have two billion nodes, as many edges, and any number of fees.

## Pins, fees and ruling out
These lines go at the end of the first example's `main`.

```stet
  // The first reading is known to be "off". A fee of 11 for having any reading "on" then makes it
  // cheaper to have none.
  problem.pin(0, 0)
  _ = problem.add_fee([1], 11)
  with_fee = smoothlabels.solve(problem)
  Console.print("{with_fee.labels} costs {with_fee.cost.total}")  // [0, 0, 0, 0, 0] costs 15

  // If the last reading can't be "off", that fee has to be paid.
  problem.rule_out(4, 0)
  forced = smoothlabels.solve(problem)
  Console.print("{forced.labels} costs {forced.cost.total}")  // [0, 0, 0, 1, 1] costs 16
```

## A fee that the search doesn't save
With three or more labels, a move saves a fee only if one label takes over all of the fee's nodes.
If pins, ruled-out labels or high costs leave no one label that suits them all, you can pay a large
fee that was cheap to avoid. The way around is to rule out the fee's labels for every node, search
again, and keep the cheaper answer.

```stet
import local/smoothlabels { Penalties, Problem, Solution }

// Returns none if no labeling can avoid the fee.
fn solve_without(problem: Problem, fee: Int) -> Solution? {
  var trial = copy problem
  for node in 0..problem.node_count {
    for label in problem.fees[fee].labels {
      trial.rule_out(node, label) catch _ { return none }
    }
  }

  smoothlabels.solve(trial)
}

fn main() {
  // Two fields prefer crop 0, which has a fee. The first can't grow crop 2, nor the second crop 1.
  var problem = Problem.new(Penalties.uniform(3))
  for _ in 0..2 { _ = problem.add_node([0, 1, 1]) }
  fee = problem.add_fee([0], 1_000_000)
  problem.rule_out(0, 2)
  problem.rule_out(1, 1)

  var best = smoothlabels.solve(problem)
  Console.print("{best.labels} costs {best.cost.total}")  // [0, 0] costs 1000000

  if solve_without(problem, fee) is some(other) and other.cost.total < best.cost.total {
    best = other
  }

  Console.print("{best.labels} costs {best.cost.total}")  // [1, 2] costs 2
}
```

That ruling out is refused with `:last_label` if a node has only the fee's labels left, or with
`:pinned` if a node is pinned to one of them. Either way, every labeling that you allow pays the fee.
The calls before a refusal aren't undone, which is why the example works on a copy. If `by_fee` shows
several large fees, try each. The answer that you keep still needn't be the cheapest of all.

## Speed
These times are from optimized builds, on one core of a shared machine, where the same search took up
to twice as long when it was busy. They're measurements, and not bounds.

A noisy picture of a million pixels takes about 1 s with two labels, and 9 to 12 s with eight. A random
graph of that size, with four labels, takes 60 to 90 s. To time your machine, build bench/main.stet as
you would the demo, and give it the picture's side, such as `1000`.

bench/surfaces.stet times a 640 by 480 depth map of 15 surfaces, with 32 labels and the same fee on each.
Fees that are large enough to merge real surfaces take more moves, and slower ones.

| Fee on each label | Labels used | Time |
|-|-|-|
| None | 22 | 5 to 10 s |
| 1,000 or 10,000 | 15 | 8 to 17 s |
| 100,000 | 8 | 14 to 26 s |
| 1,000,000 | 4 | 20 to 32 s |
| 10,000,000 | 1 | 5 to 8 s |

### Heavy edges
The cuts use the algorithm of Boykov and Kolmogorov. When its paths get long, sweeps along the widest
routes and waves of pseudoflow move the flow in bulk. That's quick in practice, but has no polynomial
bound. Heavy edges make a move slow, and so does numbering neighbors far apart, which misses the
processor's cache. bench/chains.stet and bench/splits.stet time these, with two labels:

| Problem | Nodes | Numbered in order | Shuffled |
|-|-|-|-|
| A strong chain of readings, with weak edges to an hour, a day and a week before | 1,000,000 | 1 to 4 s | 5 to 21 s |
| A strong chain between two pins, with weak edges at random | 400,000 | 1 to 2 s | 1 to 4 s |
| A strong chain, with weak edges to two hubs | 200,000 | 0.1 s | 1 to 3 s |
| A noisy picture that's split between pins | 1,000 by 1,000 | 10 to 19 s | Not timed |
| A noisy volume that's split between pins | 100 by 100 by 100 | 12 to 23 s | Not timed |

Several hundred other problems with two labels were tried, on heavy rings, strips, grids and the like.
The slowest of those take longer:
- With a symmetric table, 15 s for a million nodes. Fees that are only just worth saving can make that
  27 s for 800,000.
- With a table that charges for only one way of disagreeing, 4 s for 100,000 nodes, and 20 s for
  400,000.
- With light edges that skip along the heavy ones, 45 s for a million nodes in order, and two and a
  half minutes if they're shuffled. With a one-way table too, up to 40 s for 100,000.

### The number of moves
Time also grows with the number of moves. With three or more labels that can exceed the number of
nodes, so even a small problem with light edges can take minutes. A poor start can cost both time and
quality, so prefer `solve` unless you have a good one. bench/moves.stet times these:

| Problem | Start | Moves | Time | Total |
|-|-|-|-|-|
| A 400 by 400 grid with 32 labels and random preferences | The preferred labels | 63 | 2 to 4 s | 3,088,630 |
| The same | All zeros | 1,205 | 4 to 6 minutes | 3,814,225 |
| A chain of 30,000 nodes with 7 labels, built to be slow | The preferred labels | 105,006 | 3 to 5 minutes | 29,999 |

If you need a time limit, make one move at a time with `expand`. The labels after any move keep your
pins and what you've ruled out, and cost no more than those before. A move that has begun runs to its
end, so this can overrun by one.

```stet
import local/smoothlabels { Penalties, Problem }

fn solve_within(problem: Problem, limit: Duration) -> List<Int> {
  deadline = Clock.monotonic() + limit
  var labels = problem.preferred_labels(), label = 0, unchanged = 0
  while unchanged < problem.label_count() and Clock.monotonic() < deadline {
    moved = smoothlabels.expand(problem, labels, label)
    unchanged = if moved == labels { unchanged + 1 } else { 0 }
    labels = moved
    label = (label + 1) % problem.label_count()
  }

  labels
}

fn main() {
  var problem = Problem.new(Penalties.uniform(3))
  for costs in [[0, 9, 9], [2, 0, 9], [0, 9, 9]] { _ = problem.add_node(costs) }
  for node in 1..3 { problem.add_edge(node - 1, node, weight: 2) }
  Console.print("{solve_within(problem, 10s)}")  // [0, 0, 0]
}
```
