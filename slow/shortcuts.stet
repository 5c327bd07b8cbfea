// Times many shapes with light edges that skip along them, without fees and then with them.

import /test/shapes

fn main() {
  for seed in 1..=10 { shapes.check_with_shortcuts(seed, with_fees: true) }
}
