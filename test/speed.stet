// Times each shape with one kind of weights. slow/speed.stet has every kind.

import ./shapes

fn main() { shapes.check_all(:equal) }
