// Times each plain shape with one kind of weights. slow/plain_shapes.stet has every kind.

import ./support/shape_cases
import ./support/shape_checks { check }

fn main() {
  for case in shape_cases.plain(:equal) { check(case) }
}
