test "a search can make more moves than there are nodes" {
  solution = smoothlabels.solve(creeping_chain(30))
  expect solution.start_total == 59 and solution.cost.total == 29
  expect solution.moves.size == 111 and solution.moves.all(move => move.switched <= 1)
  expect solution.labels == List.filled_by(30, node => 5 + node % 2)
}

test "making one move at a time gives the search's totals and labels" {
  problem = creeping_chain(30)
  solution = smoothlabels.solve(problem)
  var labels = problem.preferred_labels()
  for at, move in solution.moves {
    labels = smoothlabels.expand(problem, labels, at % problem.label_count())
    expect problem.breakdown(labels).total == move.total
  }

  expect labels == solution.labels
}
