// Times the thinnest shapes with light edges that skip along them. slow/shortcuts.stet has them
// all.

import ./shapes

fn main() {
  shapes.check_with_shortcuts([:ring, :doubled_chain, :ladder], seed: 0)
}
