// Solves large problems with fees. Each of these once took time in proportion to the square of its
// size, because a label's hub has an arc for each of its nodes.

import ./support/shape_checks { check_with_fees }
import ./support/shapes { Case }

fn main() {
  check_with_fees(Case {
    shape: :wheel,
    costs: :noise,
    weights: :equal,
    table: :one_way,
    seed: 1,
    scale: 4,
  })

  check_with_fees(Case {
    shape: :doubled_chain,
    costs: :quarters,
    weights: :equal,
    table: :symmetric,
    seed: 1,
    scale: 3,
  })
}
