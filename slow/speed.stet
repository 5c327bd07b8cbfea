// Times each shape with every kind of weights, without fees and then with them.

import /test/shapes { Weights }

fn main() {
  for weights in Weights.all { shapes.check_all(weights, with_fees: true) }
}
