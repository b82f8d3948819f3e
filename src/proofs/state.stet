// Why the table of nodes holds one tree.
part of state

spec fn first_nodes(table: Nodes, count: Int) -> [Node] {
  if count <= 0 { return [] }
  last = table.row(count - 1) else return []
  first_nodes(table, count - 1) + [last]
}

proof fn is_the_tree(table: Nodes, tree: Tree) {
  require holds_tree(table, tree)
  claim identical(tree_in(table), tree)

  prove every count in 0..=tree.nodes.size {
    identical(first_nodes(table, count), tree.nodes[..count])
  }
}
