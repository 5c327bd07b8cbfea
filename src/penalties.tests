import sim
import tasks

test "squared distances are refused, with the three labels responsible" {
  squares: List<List<Int>> = [[0, 1, 4], [1, 0, 1], [4, 1, 0]]
  expect Penalties.of(squares) fails :broken_triangle(Triangle { from: 0, via: 1, to: 2 })
  expect "{PenaltyError.broken_triangle(Triangle { from: 0, via: 1, to: 2 })}"
    == "labels 0, 1 and 2 break the triangle inequality: the penalty from 0 to 2 is more than "
      + "those from 0 to 1 and from 1 to 2 together"
}

test "a triangle that's broken in only one direction is refused" {
  expect Penalties.of([[0, 1, 2], [1, 0, 1], [3, 1, 0]]) fails :broken_triangle(Triangle {
    from: 2,
    via: 1,
    to: 0,
  })
}

test "a detour that costs exactly as much is allowed" {
  expect Penalties.of([[0, 1, 2], [1, 0, 1], [2, 1, 0]]).largest == 2
}

test "a table needn't be symmetric, and a disagreement may be free" {
  expect Penalties.of([[0, 7], [0, 0]]).rows == [[0, 7], [0, 0]]
}

test "the largest penalties don't overflow the check" {
  most = Int.max_value()
  expect Penalties.of([[0, most, most], [most, 0, most], [most, most, 0]]).largest == most
}

test "a malformed table is refused, with the place" {
  expect Penalties.of([]) fails :no_labels
  expect Penalties.of([[0, 1], [1]]) fails :not_square(1)
  expect Penalties.of([[0, 1, 1], [1, 0, 1]]) fails :not_square(0)
  expect Penalties.of([[0, 1], [1, 2]]) fails :agreement_not_free(1)
  expect Penalties.of([[0, 1], [-1, 0]]) fails :negative(1, 0)
}

test "a malformed table is refused for that, and not for its broken triangle" {
  expect Penalties.of([[0, 1, 4], [1, 0, 1], [4, 1, 7]]) fails :agreement_not_free(2)
  expect Penalties.of([[0, 1, 4], [1, 0, 1], [4, -1, 0]]) fails :negative(2, 1)
}

test "the ready-made tables" {
  expect Penalties.uniform(1).rows == [[0]]
  expect Penalties.uniform(3).rows == [[0, 1, 1], [1, 0, 1], [1, 1, 0]]
  expect Penalties.linear(3).rows == [[0, 1, 2], [1, 0, 1], [2, 1, 0]]
  expect Penalties.linear(4, cap: 2).rows[0] == [0, 1, 2, 2]
}

test "a ready-made table is the same as a checked one" {
  ready = Penalties.linear(each(1..6), cap: each(0..7))
  expect Penalties.of(ready.rows) == ready
}

fn panics(make: concurrent fn() -> Penalties) -> Bool {
  _ = tasks.isolated(() => make()) catch report { return report.reason == :panic }
  false
}

test "a ready-made table panics at a label count below 1 or a negative cap" {
  sim.allow_panics(3)
  (label_count, cap) = (each(0, -1), each(-1, Int.min_value()))
  expect panics(() => Penalties.uniform(label_count))
  expect panics(() => Penalties.linear(label_count, cap: 1))
  expect panics(() => Penalties.linear(3, cap))
}

type Small = Int where 0 <= it <= 4

test "three labels are refused exactly when a detour is cheaper" (p: [Small; 6]) {
  rows: List<List<Int>> = [[0, p[0], p[1]], [p[2], 0, p[3]], [p[4], p[5], 0]]
  orders = [(0, 1, 2), (0, 2, 1), (1, 0, 2), (1, 2, 0), (2, 0, 1), (2, 1, 0)]
  broken = orders.filter(((a, b, c)) => rows[a][c] > rows[a][b] + rows[b][c])
  _ = Penalties.of(rows) catch e {
    expect e is :broken_triangle(Triangle { from, via, to }) and broken.has((from, via, to))
    return
  }

  expect broken.is_empty()
}

test "the largest penalty is found in any row and any column" {
  (from, to) = (each(0..4), each(0..4))
  var rows = Penalties.uniform(4).rows
  if from != to { rows[from][to] = 2 }
  expect Penalties.of(rows).largest == if from == to { 1 } else { 2 }
}

test "of several broken triangles, the first by from, via and to is named" (entries: [Small; 25]) {
  rows =
    List.filled_by(5, a => List.filled_by(5, b => if a == b { 0 } else { Int(entries[5 * a + b]) }))
  in_order = List.filled_by(125, n => Triangle { from: n / 25, via: n / 5 % 5, to: n % 5 })
  broken = in_order.filter(t => rows[t.from][t.to] > rows[t.from][t.via] + rows[t.via][t.to])
  _ = Penalties.of(rows) catch e {
    expect e == :broken_triangle(broken[0])
    return
  }

  expect broken.is_empty()
}
