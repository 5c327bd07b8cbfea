// Times every shape with light edges that skip along it, without fees and then with them.

import /test/support/shape_cases
import /test/support/shape_checks { check_with_fees }
import /test/support/shapes { Shape }

fn main() {
  for seed in 0..3 {
    for case in shape_cases.with_shortcuts(Shape.all, seed) { check_with_fees(case) }
  }
}
