# Notes

## Open questions about the spec
None.

## Rules that must always hold
1. My total never rises from one move to the next, and each total is the cost of real labels, with
   their fees.
2. A node that I pinned keeps its label, until I unpin that node.
3. Each move switches the best set of the nodes that may take its label, with the fees counted, and
   the search stops only when no move would help.
4. With two labels, no labeling that keeps my pins and avoids what I've ruled out is cheaper than
   the one that I get, fees and all.
5. Penalties that break the triangle inequality are refused, with three labels that really break
   it, and penalties that keep it aren't accused.
6. The breakdown is the exact cost of the labels that I get, and its parts add up to its total.
7. A problem that was accepted gets an answer, with no panic, no overflow and no endless search.
8. I pay each fee exactly once if any node has any of its labels, and never otherwise.
9. No search or move gives a node a label that I've ruled out for it, until I allow it again.

## Other rules that a user would notice
- An edge costs its weight times its table's entry. Edges share one table, unless they're given
  another.
- A table needn't be symmetric. The row is the label at the edge's `from` end, and the triangle
  inequality has to hold in each direction.
- A malformed table is refused for that, before any triangle is looked at.
- The ready-made tables panic at a label count below 1 or a negative cap.
- Heavy edges may be as slow as README.md describes. A strong chain with weak shortcuts takes time
  about in proportion to its size, however its nodes are numbered and its edges ordered.
- A problem can have any number of fees. They may overlap or repeat, and each is charged on its own.
  A label that's listed twice in one fee counts once, and an amount of 0 is allowed.
- A pinned node makes its label's fees due, like any other. A problem with no nodes pays nothing.
- A fee is refused if it has no labels, an unknown label or a negative amount, or would pass the
  limit of 10^18, checked in that order. Its whole amount counts toward that limit, paid or not.
- A move brings in an unused label only when the gain is more than the fees that this adds.
- The preferred labels ignore fees, as they ignore edges.
- Very large fees may be as slow as README.md describes.
- A move switches a node only if every best set has it, so a tie changes nothing, and the labels
  don't depend on the order of the edges or of the fees.
- A node whose cheapest labels tie starts with the lowest. Labels take their turns from 0 upward.
- `moves` includes the moves that switched nothing.
- Pinning a node to a second label is refused until it's unpinned.
- A pin and a ruled-out label refuse each other, so whichever call comes second is refused.
- Ruling out is refused for an unknown node, an unknown label, the node's last remaining label or
  the label that it's pinned to, checked in that order. Allowing is refused only for the first two.
- Ruling out a label twice is the same as once, and allowing one that isn't ruled out does nothing.
- A pinned node's other labels can be ruled out, and stay so when it's unpinned.
- A start that has a ruled-out label is refused with the lowest such node and its label, even if it
  also breaks a pin.
- A ruled-out label keeps its cost, which counts toward the limit. Ruling out uses none of the limit.
- Repeated edges add up, and an edge from a node to itself is allowed and costs nothing. It still
  counts toward the limit of 10^18.
- A problem with no nodes, or with one label, is allowed. A negative weight isn't.
- A refused call leaves the problem as it was.
- If several triangles are broken, the one named is the first by `from`, then `via`, then `to`.
