// Why the best set of nodes and hubs gives the best move, with the fees counted.
//
// The best set breaks no link, so it has a fee's hub only if it really saves that fee. And every
// move has a set that breaks no link, and has the hub of each fee that it saves.

part of expansion

// Whether `mix` comes from giving their offers to the nodes in the set, which may have hubs too.
spec fn takes(labels: [Int], offers: [Int], set: [Bool], mix: [Int]) -> Bool {
  labels.size <= set.size
    and offers.size == labels.size
    and mix.size == labels.size
    and every node, given in mix {
      given == if set[node] { offers[node] } else { labels[node] }
    }
}

spec fn keeps_links(links: [(Size, Size)], set: [Bool]) -> Bool {
  every link in links { is_in(set, link.0) or not is_in(set, link.1) }
}

// The gains of the hubs that are in the set.
spec fn hub_gains_in(move: Expansion, set: [Bool]) -> Int {
  range_list(0, move.problem.fees.size).sum(index => hub_gain_in(move, set, index))
}

spec fn hub_gain_in(move: Expansion, set: [Bool], index: Int) -> Int {
  fee = move.problem.fees.get(index) else return 0
  if is_in(set, first_fee_hub(move.problem) + index) {
    fee.saved(move.labels, move.offers)
  } else {
    0
  }
}

// The set that has each node that takes its offer, and each hub whose nodes all do.
spec fn is_set_for(move: Expansion, mix: [Int], set: [Bool]) -> Bool {
  every at, has in set { has == belongs(move, mix, at) }
}

spec fn belongs(move: Expansion, mix: [Int], at: Int) -> Bool {
  if at < move.problem.node_count { return label_at(mix, at) == label_at(move.offers, at) }
  if at < first_fee_hub(move.problem) {
    return all_take(move.labels, move.offers, mix, at - move.problem.node_count)
  }

  move.problem.fees.get(at - first_fee_hub(move.problem)) is some(fee)
    and every label in fee.labels { all_take(move.labels, move.offers, mix, label) }
}

spec fn all_take(labels: [Int], offers: [Int], mix: [Int], label: Int) -> Bool {
  every node, own in labels {
    own != label or label_at(mix, node) == label_at(offers, node)
  }
}

// What a move saves, if it doesn't pay the fees that it adds.
spec fn gross_saving(problem: Problem, labels: [Int], mix: [Int]) -> Int {
  opaque

  problem.total_before_fees(labels)
    - problem.total_before_fees(mix)
    + problem.fees_saved(labels, mix)
}

proof fn gross_is_net_and_fees(problem: Problem, labels: [Int], mix: [Int]) {
  claim gross_saving(problem, labels, mix)
    == problem.exact_total(labels) - problem.exact_total(mix) + problem.fees_saved(mix, labels)
}

proof fn gains_in_join(front: [Int], back: [Int], set: [Bool], done: Int) {
  require 0 <= done <= back.size
  claim range_list(0, front.size + done).sum(at => gain_in(front + back, set, at))
    == gains_in(front, set) + range_list(0, done).sum(at => later_gain(back, set, front.size, at))

  if done > 0 { gains_in_join(front, back, set, done - 1) }
}

spec fn later_gain(gains: [Int], set: [Bool], first: Int, at: Int) -> Int {
  if is_in(set, first + at) { gains.get(at) else 0 } else { 0 }
}

proof fn own_gains_of_set(move: Expansion, set: [Bool]) {
  spec own = own_gains(move)
  claim gains_in(own + move.hub_gains(), set) == gains_in(own, set) + hub_gains_in(move, set)

  if move.hub_gains().is_empty() {
    prove hub_gains_in(move, set) == 0
    prove own + move.hub_gains() == own
  } else {
    (zeros, savings) = (
      move.hub_gains()[..move.problem.label_count()],
      move.hub_gains()[move.problem.label_count()..],
    )
    prove own + move.hub_gains() == (own + zeros) + savings
    prove gains_in(own + zeros, set) == gains_in(own, set) by {
      gains_in_join(own, zeros, set, zeros.size)
    }

    gains_in_join(own + zeros, savings, set, savings.size)
    sum_same(
      range_list(0, move.problem.fees.size),
      at => later_gain(savings, set, (own + zeros).size, at),
      index => hub_gain_in(move, set, index),
    )
  }
}

proof fn nodes_and_edges_save(move: Expansion, set: [Bool], mix: [Int]) {
  require takes(move.labels, move.offers, set, mix)
  claim move.problem.total_before_fees(move.labels) - move.problem.total_before_fees(mix)
    == gains_in(own_gains(move), set)
      + move.problem.edges.sum(edge => edge_pair(move, edge).saving(set))

  sum_of_differences(
    range_list(0, move.problem.node_count),
    node => move.problem.cost(node, label_at(move.labels, node)),
    node => move.problem.cost(node, label_at(mix, node)),
    node => gain_in(own_gains(move), set, node),
  )

  sum_of_differences(
    move.problem.edges,
    edge => move.problem.penalty_under(edge, move.labels),
    edge => move.problem.penalty_under(edge, mix),
    edge => edge_pair(move, edge).saving(set),
  )
}

proof fn sum_of_differences<T: Exact>(xs: [T], f: fn(T) -> Int, g: fn(T) -> Int, h: fn(T) -> Int) {
  require every x in xs { f(x) - g(x) == h(x) }
  claim xs.sum(f) - xs.sum(g) == xs.sum(h)
}

spec fn link_savings(links: [(Size, Size)], set: [Bool]) -> Int {
  links.sum(link => link_pair(link).saving(set))
}

proof fn broken_links_cost(links: [(Size, Size)], set: [Bool]) {
  claim if keeps_links(links, set) {
    link_savings(links, set) == 0
  } else {
    link_savings(links, set) <= -max_amount
  }
}

proof fn saving_of_set(move: Expansion, set: [Bool], mix: [Int]) {
  require takes(move.labels, move.offers, set, mix)

  spec choice = choice_of(move)
  claim choice.saving(set)
    == move.problem.total_before_fees(move.labels)
      - move.problem.total_before_fees(mix)
      + hub_gains_in(move, set)
      + link_savings(move.links(), set)

  own_gains_of_set(move, set)
  nodes_and_edges_save(move, set, mix)
}

proof fn hubs_are_limited(move: Expansion, set: [Bool]) {
  claim hub_gains_in(move, set) <= max_total

  prove hub_gains_in(move, set) <= move.problem.limit_of_fees()

  problems.limits_fit(move.problem, 0, 0)
}

proof fn hubs_are_earned(move: Expansion, set: [Bool], mix: [Int]) {
  require takes(move.labels, move.offers, set, mix), keeps_links(move.links(), set)
  claim hub_gains_in(move, set) <= move.problem.fees_saved(move.labels, mix)

  prove every index, fee in move.problem.fees {
    hub_gain_in(move, set, index) <= fee.saved(move.labels, mix)
  }
}

proof fn savings_have_hubs(move: Expansion, set: [Bool], mix: [Int]) {
  require set.size == move.problem.node_count + move.hub_gains().size
  require is_mix(move.labels, move.offers, mix), is_set_for(move, mix, set)
  claim hub_gains_in(move, set) >= move.problem.fees_saved(move.labels, mix)

  prove every index, fee in move.problem.fees {
    hub_gain_in(move, set, index) >= fee.saved(move.labels, mix)
  }
}

proof fn its_set_keeps_links(move: Expansion, set: [Bool], mix: [Int]) {
  require is_set_for(move, mix, set)
  claim keeps_links(move.links(), set)
}

proof fn no_move_saves_more(move: Expansion, switches: [Bool], most: Int, mix: [Int]) {
  spec choice = choice_of(move)

  require choice.is_least_best(switches, most), is_mix(move.labels, move.offers, mix)

  claim gross_saving(move.problem, move.labels, mix) <= most
  claim if gross_saving(move.problem, move.labels, mix) == most {
    every node, given in mix { given == move.offers[node] or not switches[node] }
  }

  set = range_list(0, switches.size).map(at => belongs(move, mix, at))
  prove choice.saving(set) >= gross_saving(move.problem, move.labels, mix) by {
    saving_of_set(move, set, mix)
    savings_have_hubs(move, set, mix)
    its_set_keeps_links(move, set, mix)
  }
}

proof fn best_set_is_proposed(move: Expansion, switches: [Bool], most: Int, moved: [Int]) {
  require choice_of(move).is_least_best(switches, most)
  require takes(move.labels, move.offers, switches, moved)
  claim saves_most(move, moved, most)

  prove gross_saving(move.problem, move.labels, moved) == most by {
    no_move_saves_more(move, switches, most, moved)
    saving_of_set(move, switches, moved)

    // A broken link would cost more than all of the hubs gain.
    broken_links_cost(move.links(), switches)
    hubs_are_limited(move, switches)
    prove move.problem.fees_saved(move.labels, moved) >= 0
    hubs_are_earned(move, switches, moved)
  }

  prove every other: List<Int> {
    if is_mix(move.labels, move.offers, other) {
      is_no_better(move.problem, move.labels, moved, most, other)
    }
  } by {
    no_move_saves_more(move, switches, most, other)
  }
}

proof fn moves_add_the_same_fees(
  problem: Problem,
  labels: [Int],
  label: Int,
  moved: [Int],
  other: [Int],
) {
  require problem.is_labeling(labels), other != labels
  require is_move(problem, labels, label, moved), is_move(problem, labels, label, other)
  claim problem.fees_saved(moved, labels) <= problem.fees_saved(other, labels)

  // A move can only add this label's fees, and one that switches anything pays them all.
  prove other.has(label)
}

proof fn proposal_or_nothing_is_best(move: Expansion, label: Int, moved: [Int], most: Int) {
  require move.problem.allows(move.labels), move.problem.has_label(label), move.is_to(label)
  require saves_most(move, moved, most)

  spec helps = move.problem.exact_total(moved) < move.problem.exact_total(move.labels)
  claim if helps {
    is_best_move(move.problem, move.labels, label, moved)
  } else {
    is_best_move(move.problem, move.labels, label, move.labels)
  }

  prove is_move(move.problem, move.labels, label, moved)

  // Compare the two by their savings before added fees. The other adds at least as many fees.
  prove every other: List<Int> {
    if is_move(move.problem, move.labels, label, other) and other != move.labels {
      move.problem.exact_total(moved) <= move.problem.exact_total(other)
        and (move.problem.exact_total(moved) < move.problem.exact_total(other)
          or switches_no_more(move.labels, moved, other))
    }
  } by {
    gross_is_net_and_fees(move.problem, move.labels, moved)
    gross_is_net_and_fees(move.problem, move.labels, other)
    moves_add_the_same_fees(move.problem, move.labels, label, moved, other)
  }
}
