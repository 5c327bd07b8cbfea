// Times the thinnest shapes with light edges that skip along them. slow/shortcuts.stet has them
// all.

import ./support/shape_cases
import ./support/shape_checks { check }

fn main() {
  for case in shape_cases.with_shortcuts([:ring, :doubled_chain, :ladder], seed: 0) { check(case) }
}
