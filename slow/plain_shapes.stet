// Times each plain shape with every kind of weights, without fees and then with them.

import /test/support/shape_cases
import /test/support/shape_checks { check_with_fees }
import /test/support/shapes { Weights }

fn main() {
  for weights in Weights.all {
    for case in shape_cases.plain(weights) { check_with_fees(case) }
  }
}
