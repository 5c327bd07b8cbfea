// Why a call on a problem is refused, and how that reads.

part of problem

pub type ProblemError =
  | no_such_node(node: Int)
  | no_such_label(label: Int)
  | no_such_table(table: Int)
  | wrong_label_count(expected: Int, given: Int)
  | wrong_node_count(expected: Int, given: Int)
  | negative_weight(weight: Int)
  | total_too_large
  | too_many_nodes_or_edges
  | pinned(node: Int, label: Int)
  | fee_without_labels
  | negative_fee(amount: Int)
  | ruled_out(node: Int, label: Int)
  | last_label(node: Int, label: Int)

ProblemError is Shown {
  fn text(self) -> Text {
    match self {
      :no_such_node(node) => "there is no node {node}"
      :no_such_label(label) => "there is no label {label}"
      :no_such_table(table) => "there is no table of penalties {table}"
      :wrong_label_count(expected, given) =>
        "the problem has {expected.with_noun("label", "labels")}, but this is for {given}"
      :wrong_node_count(expected, given) =>
        "the problem has {expected.with_noun("node", "nodes")}, but this is for {given}"
      :negative_weight(weight) => "an edge's weight can't be negative, and this is {weight}"
      :total_too_large =>
        "the costs, penalties and fees could add up to more than 10^18 (max_total)"
      :too_many_nodes_or_edges =>
        "a problem can have {max_count.with_commas()} nodes, and as many edges"
      :pinned(node, label) => "node {node} is pinned to label {label}"
      :fee_without_labels => "a fee needs at least one label, and this has no labels"
      :negative_fee(amount) => "a fee's amount can't be negative, and this is {amount}"
      :ruled_out(node, label) => "label {label} is ruled out for node {node}"
      :last_label(node, label) => "label {label} is the last one that node {node} has left"
    }
  }
}
