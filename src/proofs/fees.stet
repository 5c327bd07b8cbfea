// Why the best set of nodes and hubs gives the best move, with the fees counted.
//
// The best set breaks no link, so it has a fee's hub only if it really saves that fee. And every
// move has a set that breaks no link, and has the hub of each fee that it saves.

part of expansion

// Whether `mix` comes from giving their offers to the nodes in the set, which may have hubs too.
spec fn takes(labels: [Int], offers: [Int], set: [Bool], mix: [Int]) -> Bool {
  labels.size <= set.size
    and offers.size == labels.size
    and mix.size == labels.size
    and every node, given in mix {
      given == if set[node] { offers[node] } else { labels[node] }
    }
}

spec fn keeps_links(hubs: Hubs, set: [Bool]) -> Bool {
  every link in hubs.links { is_in(set, link.0) or not is_in(set, link.1) }
}

// The gains of the hubs that are in the set.
spec fn hub_gains(problem: Problem, labels: [Int], offers: [Int], set: [Bool]) -> Int {
  range_list(0, problem.fees.size).sum(index => hub_gain(problem, labels, offers, set, index))
}

spec fn hub_gain(problem: Problem, labels: [Int], offers: [Int], set: [Bool], index: Int) -> Int {
  fee = problem.fees.get(index) else return 0
  if is_in(set, first_fee_hub(problem) + index) { fee.saved(labels, offers) } else { 0 }
}

// The set that has each node that takes its offer, and each hub whose nodes all do.
spec fn is_set_for(
  problem: Problem,
  labels: [Int],
  offers: [Int],
  mix: [Int],
  set: [Bool],
) -> Bool {
  every at, has in set { has == belongs(problem, labels, offers, mix, at) }
}

spec fn belongs(problem: Problem, labels: [Int], offers: [Int], mix: [Int], at: Int) -> Bool {
  if at < problem.node_count { return label_at(mix, at) == label_at(offers, at) }
  if at < first_fee_hub(problem) {
    return all_take(labels, offers, mix, at - problem.node_count)
  }

  problem.fees.get(at - first_fee_hub(problem)) is some(fee)
    and every label in fee.labels { all_take(labels, offers, mix, label) }
}

spec fn all_take(labels: [Int], offers: [Int], mix: [Int], label: Int) -> Bool {
  every node, own in labels {
    own != label or label_at(mix, node) == label_at(offers, node)
  }
}

// What a move saves, if it doesn't pay the fees that it adds.
spec fn gross_saving(problem: Problem, labels: [Int], mix: [Int]) -> Int {
  opaque

  problem.total_before_fees(labels)
    - problem.total_before_fees(mix)
    + problem.fees_saved(labels, mix)
}

proof fn gross_is_net_and_fees(problem: Problem, labels: [Int], mix: [Int]) {
  claim gross_saving(problem, labels, mix)
    == problem.exact_total(labels) - problem.exact_total(mix) + problem.fees_saved(mix, labels)
}

proof fn gains_in_join(front: [Int], back: [Int], set: [Bool], done: Int) {
  require 0 <= done <= back.size
  claim range_list(0, front.size + done).sum(at => gain_in(front + back, set, at))
    == gains_in(front, set) + range_list(0, done).sum(at => later_gain(back, set, front.size, at))

  if done > 0 { gains_in_join(front, back, set, done - 1) }
}

spec fn later_gain(gains: [Int], set: [Bool], first: Int, at: Int) -> Int {
  if is_in(set, first + at) { gains.get(at) else 0 } else { 0 }
}

proof fn own_gains_of_set(problem: Problem, labels: [Int], offers: [Int], hubs: Hubs, set: [Bool]) {
  require hubs.have_gains_for(problem, labels, offers)

  spec own = own_gains(problem, labels, offers)
  claim gains_in(own + hubs.gains, set)
    == gains_in(own, set) + hub_gains(problem, labels, offers, set)

  if hubs.gains.is_empty() {
    prove hub_gains(problem, labels, offers, set) == 0
    prove own + hubs.gains == own
  } else {
    (zeros, savings) = (hubs.gains[..problem.label_count()], hubs.gains[problem.label_count()..])
    prove own + hubs.gains == (own + zeros) + savings
    prove gains_in(own + zeros, set) == gains_in(own, set) by {
      gains_in_join(own, zeros, set, zeros.size)
    }

    gains_in_join(own + zeros, savings, set, savings.size)
    sum_same(
      range_list(0, problem.fees.size),
      at => later_gain(savings, set, (own + zeros).size, at),
      index => hub_gain(problem, labels, offers, set, index),
    )
  }
}

proof fn nodes_and_edges_save(
  problem: Problem,
  labels: [Int],
  offers: [Int],
  set: [Bool],
  mix: [Int],
) {
  require labels.size == problem.node_count, takes(labels, offers, set, mix)
  claim problem.total_before_fees(labels) - problem.total_before_fees(mix)
    == gains_in(own_gains(problem, labels, offers), set)
      + problem.edges.sum(edge => edge_pair(problem, labels, offers, edge).saving(set))

  sum_of_differences(
    range_list(0, problem.node_count),
    node => problem.cost(node, label_at(labels, node)),
    node => problem.cost(node, label_at(mix, node)),
    node => gain_in(own_gains(problem, labels, offers), set, node),
  )

  sum_of_differences(
    problem.edges,
    edge => problem.penalty_under(edge, labels),
    edge => problem.penalty_under(edge, mix),
    edge => edge_pair(problem, labels, offers, edge).saving(set),
  )
}

proof fn sum_of_differences<T: Exact>(xs: [T], f: fn(T) -> Int, g: fn(T) -> Int, h: fn(T) -> Int) {
  require every x in xs { f(x) - g(x) == h(x) }
  claim xs.sum(f) - xs.sum(g) == xs.sum(h)
}

spec fn link_savings(links: [(Size, Size)], set: [Bool]) -> Int {
  links.sum(link => link_pair(link).saving(set))
}

proof fn broken_links_cost(hubs: Hubs, set: [Bool]) {
  claim if keeps_links(hubs, set) {
    link_savings(hubs.links, set) == 0
  } else {
    link_savings(hubs.links, set) <= -max_amount
  }
}

proof fn saving_of_set(
  problem: Problem,
  labels: [Int],
  offers: [Int],
  hubs: Hubs,
  set: [Bool],
  mix: [Int],
) {
  require hubs.have_gains_for(problem, labels, offers)
  require labels.size == problem.node_count, takes(labels, offers, set, mix)

  spec choice = choice_of(problem, labels, offers, hubs)
  claim choice.saving(set)
    == problem.total_before_fees(labels)
      - problem.total_before_fees(mix)
      + hub_gains(problem, labels, offers, set)
      + link_savings(hubs.links, set)

  own_gains_of_set(problem, labels, offers, hubs, set)
  nodes_and_edges_save(problem, labels, offers, set, mix)
}

proof fn hubs_are_limited(problem: Problem, labels: [Int], offers: [Int], set: [Bool]) {
  claim hub_gains(problem, labels, offers, set) <= max_total

  prove hub_gains(problem, labels, offers, set) <= problem.limit_of_fees()

  problems.limits_fit(problem, 0, 0)
}

proof fn hubs_are_earned(
  problem: Problem,
  labels: [Int],
  offers: [Int],
  hubs: Hubs,
  set: [Bool],
  mix: [Int],
) {
  require hubs.have_links_for(problem, labels, offers)
  require takes(labels, offers, set, mix), keeps_links(hubs, set)
  claim hub_gains(problem, labels, offers, set) <= problem.fees_saved(labels, mix)

  prove every index, fee in problem.fees {
    hub_gain(problem, labels, offers, set, index) <= fee.saved(labels, mix)
  }
}

proof fn savings_have_hubs(
  problem: Problem,
  labels: [Int],
  offers: [Int],
  hubs: Hubs,
  set: [Bool],
  mix: [Int],
) {
  require can_offer(problem, labels, offers), hubs.have_gains_for(problem, labels, offers)
  require set.size == problem.node_count + hubs.gains.size
  require is_mix(labels, offers, mix), is_set_for(problem, labels, offers, mix, set)
  claim hub_gains(problem, labels, offers, set) >= problem.fees_saved(labels, mix)

  prove every index, fee in problem.fees {
    hub_gain(problem, labels, offers, set, index) >= fee.saved(labels, mix)
  }
}

proof fn its_set_keeps_links(
  problem: Problem,
  labels: [Int],
  offers: [Int],
  hubs: Hubs,
  set: [Bool],
  mix: [Int],
) {
  require problem.is_labeling(labels), hubs.have_links_for(problem, labels, offers)
  require is_set_for(problem, labels, offers, mix, set)
  claim keeps_links(hubs, set)
}

proof fn no_move_saves_more(
  problem: Problem,
  labels: [Int],
  offers: [Int],
  hubs: Hubs,
  switches: [Bool],
  most: Int,
  mix: [Int],
) {
  spec choice = choice_of(problem, labels, offers, hubs)

  require can_offer(problem, labels, offers), hubs.are_for(problem, labels, offers)
  require choice.is_least_best(switches, most), is_mix(labels, offers, mix)

  claim gross_saving(problem, labels, mix) <= most
  claim if gross_saving(problem, labels, mix) == most {
    every node, given in mix { given == offers[node] or not switches[node] }
  }

  set = range_list(0, switches.size).map(at => belongs(problem, labels, offers, mix, at))
  prove choice.saving(set) >= gross_saving(problem, labels, mix) by {
    unfold gross_saving(problem, labels, mix)
    saving_of_set(problem, labels, offers, hubs, set, mix)
    savings_have_hubs(problem, labels, offers, hubs, set, mix)
    its_set_keeps_links(problem, labels, offers, hubs, set, mix)
  }
}

proof fn best_set_is_proposed(
  problem: Problem,
  labels: [Int],
  offers: [Int],
  hubs: Hubs,
  switches: [Bool],
  most: Int,
  moved: [Int],
) {
  require can_offer(problem, labels, offers), hubs.are_for(problem, labels, offers)
  require choice_of(problem, labels, offers, hubs).is_least_best(switches, most)
  require takes(labels, offers, switches, moved)
  claim saves_most(problem, labels, offers, moved, most)

  prove gross_saving(problem, labels, moved) == most by {
    no_move_saves_more(problem, labels, offers, hubs, switches, most, moved)
    saving_of_set(problem, labels, offers, hubs, switches, moved)

    // A broken link would cost more than all of the hubs gain.
    broken_links_cost(hubs, switches)
    hubs_are_limited(problem, labels, offers, switches)
    prove problem.fees_saved(labels, moved) >= 0
    hubs_are_earned(problem, labels, offers, hubs, switches, moved)
  }

  prove every other: List<Int> {
    if is_mix(labels, offers, other) { is_no_better(problem, labels, moved, most, other) }
  } by {
    no_move_saves_more(problem, labels, offers, hubs, switches, most, other)
  }
}

proof fn moves_add_the_same_fees(
  problem: Problem,
  labels: [Int],
  label: Int,
  moved: [Int],
  other: [Int],
) {
  require problem.is_labeling(labels), other != labels
  require is_move(problem, labels, label, moved), is_move(problem, labels, label, other)
  claim problem.fees_saved(moved, labels) <= problem.fees_saved(other, labels)

  // A move can only add this label's fees, and one that switches anything pays them all.
  prove other.has(label)
}

proof fn proposal_or_nothing_is_best(
  problem: Problem,
  labels: [Int],
  label: Int,
  offers: [Int],
  moved: [Int],
  most: Int,
) {
  require problem.allows(labels), problem.has_label(label), offers.size == labels.size
  require every node, offer in offers {
    offer == if problem.can_take(node, label) { label } else { labels[node] }
  }

  require saves_most(problem, labels, offers, moved, most)

  spec helps = problem.exact_total(moved) < problem.exact_total(labels)
  claim if helps {
    is_best_move(problem, labels, label, moved)
  } else {
    is_best_move(problem, labels, label, labels)
  }

  prove is_move(problem, labels, label, moved)
  prove every other: List<Int> {
    if is_move(problem, labels, label, other) and other != labels {
      problem.exact_total(moved) <= problem.exact_total(other)
        and (problem.exact_total(moved) < problem.exact_total(other)
          or switches_no_more(labels, moved, other))
    }
  } by {
    gross_is_net_and_fees(problem, labels, moved)
    gross_is_net_and_fees(problem, labels, other)
    moves_add_the_same_fees(problem, labels, label, moved, other)
  }
}
