# Notes

## Open questions about the spec
None.

## Rules that must always hold
1. My total never rises from one move to the next, and each total is the cost of real labels, with
   their fees.
2. A node that I pinned keeps its label, until I unpin that node.
3. Each move switches the best set of the nodes that may take its label, with the fees counted, and
   the search stops only when no move would help.
4. With two labels, no labeling that keeps my pins and avoids what I've ruled out is cheaper than
   the one that I get, fees and all.
5. Penalties that break the triangle inequality are refused, with three labels that really break
   it, and penalties that keep it aren't accused.
6. The breakdown is the exact cost of the labels that I get, and its parts add up to its total.
7. A problem that was accepted gets an answer, with no panic, no overflow and no endless search.
8. I pay each fee exactly once if any node has any of its labels, and never otherwise.
9. No search or move gives a node a label that I've ruled out for it, until I allow it again.

## Other rules that a user would notice
- A malformed table is refused for that, before any triangle is looked at. The triangle inequality
  has to hold in each direction, and a refusal names the first broken triangle by `from`, then
  `via`, then `to`.
- A problem may have just one label, or no nodes, in which case it pays no fee.
- Repeated edges add up, and an edge from a node to itself is allowed and costs nothing. A negative
  weight is refused.
- A fee is refused if it has no labels, an unknown label or a negative amount, or would pass the
  limit of 10^18, checked in that order. It may repeat another fee or have an amount of 0, and a
  label that it lists twice counts once.
- What I never pay still counts in full toward that limit, such as an unpaid fee or an edge from a
  node to itself.
- Pinning a node to a second label is refused until it's unpinned. Its other labels can be ruled
  out, and stay so when it's unpinned.
- A start that both has a ruled-out label and breaks a pin is refused for the ruled-out label.
- A node whose cheapest labels tie starts with the lowest. Labels take their turns from 0 upward,
  and `moves` includes the moves that switched nothing.
- A move switches a node only if every best set has it. So a tie changes nothing, an unused label
  comes in only when it gains more than the fees that it adds, and the labels don't depend on the
  order of the edges or of the fees.
- A strong chain with weak shortcuts takes time about in proportion to its size, however its nodes
  are numbered and its edges ordered.
