// Tables that say what each pair of labels costs on an edge.

pub type LabelCount = Size where it >= 1

// A table of penalties that alpha expansion can work with. `rows[from][to]` is the penalty when an
// edge's ends have those labels.
pub type Penalties { pub readonly rows: List<List<Int>>, pub readonly largest: Int }
  claim is_well_formed(@rows) and keeps_triangles(@rows)
  claim is_largest(@rows, @largest)

// Three labels for which going straight costs more than going by way of the middle one.
pub data Triangle { from: Int, via: Int, to: Int }

pub type PenaltyError =
  | no_labels
  | not_square(row: Int)
  | agreement_not_free(label: Int)
  | negative(from: Int, to: Int)
  | broken_triangle(Triangle)

PenaltyError is Shown {
  fn text(self) -> Text {
    match self {
      :no_labels => "a table of penalties needs at least one label"
      :not_square(row) => "row {row} doesn't have one penalty for each label"
      :agreement_not_free(label) => "the penalty from label {label} to itself has to be 0"
      :negative(from, to) => "the penalty from label {from} to {to} is negative"
      :broken_triangle(Triangle { from, via, to }) =>
        "labels {from}, {via} and {to} break the triangle inequality: the penalty from {from} to "
          + "{to} is more than those from {from} to {via} and from {via} to {to} together"
    }
  }
}

// Checks a table, which needn't be symmetric. It takes time in proportion to the cube of the number
// of labels.
pub fn Penalties.of(take rows: List<List<Int>>) -> Penalties fails PenaltyError {
  claim never panics
  claim succeeds == (is_well_formed(old rows) and keeps_triangles(old rows))
  claim if succeeds { result.rows == old rows }
  claim if is_well_formed(old rows) and fails { fails :broken_triangle(_) }
  claim if fails :broken_triangle(Triangle { from, via, to }) {
    (old rows)[from][to] > (old rows)[from][via] + (old rows)[via][to]
  }

  check_entries(rows)
  if find_broken_triangle(rows) is some(triangle) { fail :broken_triangle(triangle) }
  largest = largest_entry(rows)
  Penalties { rows, largest }
}

// Every disagreement costs 1. This is the Potts model, for labels that have no order.
pub fn Penalties.uniform(label_count: LabelCount) -> Penalties {
  claim never panics
  claim result.rows.size == label_count
  claim every from, row in result.rows {
    every to, penalty in row {
      penalty == if from == to { 0 } else { 1 }
    }
  }

  Penalties.linear(label_count, cap: 1)
}

// A disagreement costs the difference between the two labels, up to a cap. This is for labels that
// are levels, such as depths. A low cap keeps real jumps from being smoothed away.
pub fn Penalties.linear(label_count: LabelCount, cap: Int = Int.max_value()) -> Penalties {
  require cap >= 0
  claim never panics
  claim result.rows.size == label_count
  claim every from, row in result.rows {
    every to, penalty in row { penalty == min(max(from - to, to - from), cap) }
  }

  rows = List.filled_by(label_count, from => {
    List.filled_by(label_count, to => min((from - to).abs(), cap))
  })

  Penalties { rows, largest: min(label_count - 1, cap) }
}

pub fn Penalties.label_count(self) -> Size { @rows.size }

fn check_entries(rows: [List<Int>]) fails PenaltyError {
  if rows.is_empty() { fail :no_labels }
  for from, row in rows {
    if row.size != rows.size { fail :not_square(from) }
    if row[from] != 0 { fail :agreement_not_free(from) }
    if row.find_where(penalty => penalty < 0) is some(to) { fail :negative(from, to) }
  }
}

fn find_broken_triangle(rows: [List<Int>]) -> Triangle? {
  for from, row in rows {
    for via, onward in rows {
      // This subtracts, since the sum of two penalties might overflow.
      for to in 0..rows.size {
        if row[to] - row[via] > onward[to] { return Triangle { from, via, to } }
      }
    }
  }

  none
}

fn largest_entry(rows: [List<Int>]) -> Int {
  proved require is_well_formed(rows)
  claim is_largest(rows, result)

  var largest = 0
  for row in rows {
    for penalty in row { largest = max(largest, penalty) }
  }

  largest
}

// The table is square, agreement is free, and no penalty is negative.
pub spec fn is_well_formed(rows: [List<Int>]) -> Bool {
  rows.size >= 1 and every from in 0..rows.size {
    rows[from].size == rows.size
      and rows[from][from] == 0
      and every to in 0..rows.size { rows[from][to] >= 0 }
  }
}

pub spec fn keeps_triangles(rows: [List<Int>]) -> Bool {
  every from in 0..rows.size {
    every via in 0..rows.size {
      every to in 0..rows.size { rows[from][to] <= rows[from][via] + rows[via][to] }
    }
  }
}

// No entry is above it, and some entry reaches it.
pub spec fn is_largest(rows: [List<Int>], largest: Int) -> Bool {
  (every row in rows {
    every penalty in row { penalty <= largest }
  }) and any row in rows { row.has(largest) }
}
