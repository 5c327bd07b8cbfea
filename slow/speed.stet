// Times each shape with every kind of weights.

import /test/shapes { Weights }

fn main() {
  for weights in Weights.all { shapes.check_all(weights) }
}
