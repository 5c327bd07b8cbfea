// Times each shape with light edges that skip along it. slow/shortcuts.stet draws more of these.

import ./shapes

fn main() { shapes.check_with_shortcuts(seed: 0) }
