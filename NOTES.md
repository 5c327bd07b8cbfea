# Notes

## Open questions about the spec
- **What is an edge's penalty?** The spec gives each edge "a penalty", but the triangle inequality
  is about pairs of labels. So a penalty is the edge's weight times an entry in a table of label
  pairs. Edges share one table, unless they're given another.
- **Must a table be symmetric?** The method doesn't need it, so no. The row is the label at the
  edge's `from` end, and the triangle inequality has to hold in each direction.
- **Which refusal does a table with two faults get?** One that has a negative entry, or charges for
  agreement, is refused for that, and no three labels are named, even if it breaks a triangle too.
- **How fast must the worst case be?** The spec doesn't say. With heavy edges and a table that
  charges for only one way of disagreeing, the time grows faster than the size (see README.md).

## Rules that must always hold
1. My total never rises from one move to the next, and each total is the cost of real labels.
2. A node that I pinned keeps its label, until I unpin that node.
3. Each move switches the best set of nodes, and the search stops only when no move would help.
4. With two labels, no labeling that keeps my pins is cheaper than the one that I get.
5. Penalties that break the triangle inequality are refused, with three labels that really break
   it, and penalties that keep it aren't accused.
6. The breakdown is the exact cost of the labels that I get, and its parts add up to its total.
7. A problem that was accepted gets an answer, with no panic, no overflow and no endless search.

## Other rules that a user would notice
- A move switches a node only if every best set has it, so a tie changes nothing, and the labels
  don't depend on the order of the edges.
- A node whose cheapest labels tie starts with the lowest. Labels take their turns from 0 upward.
- `moves` includes the moves that switched nothing.
- Pinning a node to a second label is refused until it's unpinned.
- Repeated edges add up, and an edge from a node to itself is allowed and costs nothing. It still
  counts toward the limit of 10^18.
- A problem with no nodes, or with one label, is allowed. A negative weight isn't.
- A refused call leaves the problem as it was.
- If several triangles are broken, the one named is the first by `from`, then `via`, then `to`.
