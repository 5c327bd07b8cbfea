// Times every shape with light edges that skip along it, without fees and then with them.

import /test/shapes { Shape }

fn main() {
  for seed in 0..3 {
    shapes.check_with_shortcuts(Shape.all, seed, with_fees: true)
  }
}
