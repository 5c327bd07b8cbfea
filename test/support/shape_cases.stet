// Draws lists of the cases that shapes.stet builds. The same arguments always give the same list.

import random
import /bench/orders { Order }
import ./shapes { Case, Costs, Shape, Shortcuts, Table, Weights }

// Gives each shape each kind of costs and of table, with these weights and no shortcuts.
pub fn plain(weights: Weights) -> List<Case> {
  var rng = random.new(Int(weights)), cases = List<Case>()
  for shape in Shape.all {
    for costs in Costs.all {
      for table in Table.all {
        cases.push(Case { shape, costs, weights, table, seed: rng.below(1_000) })
      }
    }
  }

  cases
}

// Gives each shape each kind of shortcuts, and draws the rest of the case.
pub fn with_shortcuts(chosen: [Shape], seed: Int) -> List<Case> {
  var rng = random.new(seed), cases = List<Case>()
  for shape in chosen {
    for shortcuts in Shortcuts.all {
      cases.push(Case {
        shape,
        costs: Costs.all[rng.below(Costs.all.size)],
        weights: Weights.all[rng.below(Weights.all.size)],
        table: Table.all[rng.below(Table.all.size)],
        seed: rng.below(1_000),
        shortcuts,
        order: Order.all[rng.below(Order.all.size)],
      })
    }
  }

  cases
}
