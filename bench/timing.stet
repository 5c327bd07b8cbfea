// Times a search, and prints a line about it.

import smoothlabels { Problem, Solution }

// What the line says of the solution.
pub type Summary = total | total_and_moves | labels_and_moves

// The search is from `start`, or else from the preferred labels. Building the problem isn't timed.
pub fn report(
  name: Str,
  problem: Problem,
  summary: Summary = :total_and_moves,
  start: [Int]? = none,
) {
  began = Clock.monotonic()
  solution = match start {
    some(labels) => smoothlabels.solve_from(problem, labels)
    none => smoothlabels.solve(problem)
  }

  elapsed = Clock.monotonic() - began
  Console.print("{name}: {summary.describe(solution)}, {elapsed.ms()} ms")
}

fn Summary.describe(self, solution: Solution) -> Text {
  match self {
    :total => "{solution.cost.total}"
    :total_and_moves => "{solution.cost.total} after {solution.moves.size} moves"
    :labels_and_moves => {
      used = Set.of(solution.labels).size.with_noun("label", "labels")
      "{used} after {solution.moves.size} moves"
    }
  }
}
