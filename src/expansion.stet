// One move of alpha expansion: the best set of nodes to switch to a label.
//
// A move offers each node one label, and the node takes it or keeps its own. A pinned node is
// offered the label that it has, so a pin needs no infinite cost.
//
// What an edge saves when both of its ends switch is shared between them, and added to what each
// node saves by itself. That's the node's gain. When only one end switches, the edge costs more
// than that end's share allowed for, and the difference is the room on the arc that leaves it. So a
// set of nodes saves its gains less the room that leaves it, and the best set is a minimum cut.

import ./cut
import ./network { Network }
import ./problem { Edge, Problem, ProblemError }

// What an edge costs, by which of its ends take their offers.
data Outcomes { neither: Int, only_from: Int, only_to: Int, both: Int }

// Returns the cheapest labeling that comes from switching unpinned nodes to `label`. A node
// switches only if every cheapest one switches it, so nothing changes unless the total falls.
pub fn expand(problem: Problem, labels: [Int], label: Int) -> List<Int> fails ProblemError {
  claim succeeds == (problem.allows(labels) and problem.has_label(label))
  claim if succeeds { problem.allows(result) }

  problem.check_start(labels)
  problem.check_label(label)

  var network = network_for(problem)
  best_move(problem, labels, label, edit network)
}

internal fn network_for(problem: Problem) -> Network {
  Network.new(problem.node_count, problem.edges.map(edge => (edge.from, edge.to)))
}

internal fn best_move(
  problem: Problem,
  labels: [Int],
  label: Int,
  edit network: Network,
) -> List<Int> {
  proved require problem.allows(labels), problem.has_label(label)
  claim problem.allows(result)

  offers = List.filled_by(labels.size, node => problem.pins[node] else label)
  load(problem, labels, offers, edit network)
  switches = cut.source_side(edit network)
  List.filled_by(labels.size, node => if switches[node] { offers[node] } else { labels[node] })
}

fn load(problem: Problem, labels: [Int], offers: [Int], edit network: Network) {
  for node, label in labels {
    network.set_excess(node, problem.node_cost(node, label) - problem.node_cost(node, offers[node]))
  }

  for index, edge in problem.edges {
    outcomes = outcomes_of(problem, edge, labels, offers)

    // Any split of the room is right. An even one leaves the least flow to find between like nodes.
    forward = outcomes.room() / 2
    network.set_room(index, forward, outcomes.room() - forward)
    network.add_excess(u32(edge.from), outcomes.from_share(forward))
    network.add_excess(u32(edge.to), outcomes.to_share(forward))
  }
}

fn outcomes_of(problem: Problem, edge: Edge, labels: [Int], offers: [Int]) -> Outcomes {
  Outcomes {
    neither: problem.edge_cost(edge, labels[edge.from], labels[edge.to]),
    only_from: problem.edge_cost(edge, offers[edge.from], labels[edge.to]),
    only_to: problem.edge_cost(edge, labels[edge.from], offers[edge.to]),
    both: problem.edge_cost(edge, offers[edge.from], offers[edge.to]),
  }
}

// The room on an edge's two arcs together. The triangle inequality keeps it from being negative.
fn Outcomes.room(self) -> Int { @only_from + @only_to - @neither - @both }

// Each end's share of the edge's saving, if the arc from `from` to `to` has this much room.
fn Outcomes.from_share(self, forward: Int) -> Int { @neither - @only_from + forward }

fn Outcomes.to_share(self, forward: Int) -> Int { @only_from - @both - forward }
