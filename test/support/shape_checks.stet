// Solves one of the cases in shapes.stet within a time limit, with fees or without.

import smoothlabels { Problem }
import ./shapes { Case, problem_for }
import ./timed

// The slowest takes under 2 s, and most take under 0.1 s.
const time_limit = 15s

// Shortcuts add up to three edges for each node, and a shuffled order misses the cache. The slowest
// of those takes about 15 s in an optimized build, and the gate's about 5 s without optimizing.
const time_limit_with_shortcuts = 45s

data WrongTotal { case: Case, total: Int, optimum: Int }

// The search checks each of its cuts, so it only has to end.
pub fn check(case: Case) { _ = solve_in_time(case, problem_for(case)) }

// Solves the problem, and then again with a fee on each label that's only just worth saving, which
// is the slowest kind. The optimum then has just one label.
pub fn check_with_fees(case: Case) {
  var problem = problem_for(case)
  without_fees = solve_in_time(case, problem)
  totals_alone =
    [0, 1].map(label => problem.breakdown(List.filled(problem.node_count, label)).total)
  fees = [1, 0].map(other => (totals_alone[other] - without_fees) * 101 / 100 + 100)
  for label, fee in fees { _ = problem.add_fee([label], fee) }

  total = solve_in_time(case, problem)
  optimum = min(totals_alone[0] + fees[0], totals_alone[1] + fees[1])
  if total != optimum { fail WrongTotal { case, total, optimum } }
}

fn solve_in_time(case: Case, problem: Problem) -> Int {
  limit = if case.shortcuts is none { time_limit } else { time_limit_with_shortcuts }
  timed.solve("{case}", limit, problem).cost.total
}
