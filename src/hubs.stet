// The extra nodes and edges by which a move's network counts the fees that it could save. This is
// the method of Delong, Osokin, Isack and Boykov.
//
// Each fee has a hub, whose gain is what emptying the fee's labels would save. Links make it take
// along a hub for each of those labels, and make that one take along the nodes that have the label.
// So a node has at most one link, however many fees its label has.

import ./network { are_nodes, total_size }
import ./problem as problems { Problem }

// `gains` has the labels' hubs and then the fees'. A link is `(node, hub)`, by their numbers in the
// network, and a set that has the hub has to have that node too.
internal data Hubs { gains: List<Int>, links: List<(Size, Size)> }

// In the network, the hubs come after the problem's own nodes, and the links after its own edges.

fn label_hub(problem: Problem, label: Int) -> Size { problem.node_count + label }

fn fee_hub(problem: Problem, fee: Size) -> Size { problem.node_count + problem.label_count() + fee }

// A hub's place in `gains`.
internal fn hub_index(problem: Problem, hub: Size) -> Int { hub - problem.node_count }

internal fn link_edge(problem: Problem, link: Size) -> Size { problem.edges.size + link }

// There are no hubs unless taking all of the offers would save some fee.
internal fn Hubs.of(problem: Problem, labels: [Int], offers: [Int]) -> Hubs? {
  proved require problem.is_labeling(labels), problem.is_labeling(offers)
  claim never panics
  claim are_hubs_for(problem, labels, offers, result)

  savings = problem.savings(labels, offers)
  proof problems.fee_sums_fit(problem, savings)
  if savings.all(saving => saving == 0) { return none }

  var links = List<(Size, Size)>(), is_linked = List.filled(problem.label_count(), false)
  for index, fee in problem.fees {
    invariant every link in links { is_link(problem, labels, link) }
    invariant every done in 0..index {
      savings[done] == 0 or links_fee(problem, links, is_linked, done, problem.fees[done].labels)
    }

    if savings[index] == 0 { continue }
    for at, label in fee.labels {
      invariant every link in links { is_link(problem, labels, link) }
      invariant every done in 0..index {
        savings[done] == 0 or links_fee(problem, links, is_linked, done, problem.fees[done].labels)
      }

      invariant links_fee(problem, links, is_linked, index, fee.labels[..at])

      links.push((label_hub(problem, label), fee_hub(problem, index)))
      is_linked[label] = true
    }
  }

  for node, label in labels {
    invariant every link in links { is_link(problem, labels, link) }
    invariant every index, fee in problem.fees {
      savings[index] == 0 or links_fee(problem, links, is_linked, index, fee.labels)
    }

    invariant every done in 0..node {
      not is_linked[labels[done]] or joins(links, done, problem.node_count + labels[done])
    }

    if is_linked[label] { links.push((node, label_hub(problem, label))) }
  }

  spec all_savings = savings.sum()
  gains = List.filled(problem.label_count(), 0) + savings
  prove total_size(gains) == all_savings
  Hubs { gains, links }
}

// The claims are written in terms of these definitions, which are never compiled.

internal spec fn first_fee_hub(problem: Problem) -> Int {
  problem.node_count + problem.label_count()
}

internal spec fn are_hubs_for(problem: Problem, labels: [Int], offers: [Int], hubs: Hubs?) -> Bool {
  match hubs {
    none => every fee in problem.fees { fee.saved(labels, offers) == 0 }
    some(added) => added.fit(problem)
      and added.have_gains_for(problem, labels, offers)
      and added.have_links_for(problem, labels, offers)
  }
}

spec fn Hubs.fit(self, problem: Problem) -> Bool {
  are_nodes(@links, problem.node_count + @gains.size)
    and total_size(@gains) <= problem.limit_of_fees()
}

spec fn Hubs.have_gains_for(self, problem: Problem, labels: [Int], offers: [Int]) -> Bool {
  @gains.size == problem.label_count() + problem.fees.size
    and (every label in 0..problem.label_count() { @gains[label] == 0 })
    and every index, fee in problem.fees {
      @gains[problem.label_count() + index] == fee.saved(labels, offers)
    }
}

// No link is a stray one, and each fee that could be saved is linked to all the nodes that pay it.
spec fn Hubs.have_links_for(self, problem: Problem, labels: [Int], offers: [Int]) -> Bool {
  (every link in @links { is_link(problem, labels, link) }) and every index, fee in problem.fees {
    every node, label in labels {
      if fee.saved(labels, offers) != 0 and fee.labels.has(label) {
        joins(@links, node, problem.node_count + label)
          and joins(@links, problem.node_count + label, first_fee_hub(problem) + index)
      }
    }
  }
}

// Whether this joins a node to its label's hub, or that hub to one of the label's fees.
spec fn is_link(problem: Problem, labels: [Int], link: (Size, Size)) -> Bool {
  labels.get(link.0) == link.1 - problem.node_count
    or (problem.fees.get(link.1 - first_fee_hub(problem)) is some(fee)
      and fee.labels.has(link.0 - problem.node_count))
}

spec fn joins(links: [(Size, Size)], node: Int, hub: Int) -> Bool {
  any link in links { link.0 == node and link.1 == hub }
}

spec fn links_fee(
  problem: Problem,
  links: [(Size, Size)],
  is_linked: [Bool],
  index: Int,
  labels: [Int],
) -> Bool {
  every label in labels {
    is_linked.get(label) == true
      and joins(links, problem.node_count + label, first_fee_hub(problem) + index)
  }
}
