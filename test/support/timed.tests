import sim

fn spin(rounds: Int) -> Int {
  var noise = 1
  for _ in 0..rounds { noise = noise * 48_271 % 2_147_483_647 }
  noise
}

test "work that's in time gives its answer, and work that isn't is stopped and named" {
  sim.allow_panics(1)
  expect run("quick", 1s, () => spin(1)) == 48_271
  expect run("endless", 50ms, () => spin(Int.max_value())) fails Stopped { name: "endless", .. }
}
