import ./samples { group, platform }

test "a parent is placed before its children, whenever it was added" {
  nodes = [(2, platform("a", 7)), (3, platform("b", 9)), (7, group("c", 9)), (9, group("d", none))]
  tree = Tree.of(Map.of(nodes, ((id, node)) => (NodeId(id), copy node))) else panic("it's a tree")
  expect tree.nodes.keys() == [2, 3, 7, 9]
  expect tree.outline.ids == [9, 7, 2, 3]
  expect tree.outline.parents == [none, 0, 1, 0]
  expect tree.platforms == [2, 3]
  expect tree.next_id() == 10
}

// Of four nodes, each has one of them as its parent, or a missing one, or none.
test "nodes make a tree just if each of them leads up to a root" {
  for pattern in 0..6.pow(4) {
    parents = List.filled_by(4, id => NodeId.of(pattern / 6.pow(id) % 6 - 1))
    var nodes = Map<NodeId, Node>(), rooted = Set<NodeId>()
    for id, parent in parents { nodes[id] = platform("n{id}", parent) }
    for _ in parents {
      for id, parent in parents {
        if parent is not some(above) or rooted.has(above) { rooted.add(id) }
      }
    }

    expect (Tree.of(nodes) is not none) == (rooted.size == 4)
  }
}
