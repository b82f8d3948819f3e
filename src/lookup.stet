// Finds the nodes that a request names, or refuses the request.
import error
import ./tree { NodeId, Tree }

// The name may be a platform's or a group's.
pub fn any_node(tree: Tree, name: Str) -> NodeId {
  tree.find(name) else fail error.new(404, "there's no such platform", code: "unknown_platform")
}

pub fn platform(tree: Tree, name: Str) -> NodeId {
  claim if tree.has_unique_names() { succeeds == tree.has_platform(name) }
  claim if succeeds {
    tree.nodes.get(result) is some(node) and node.name == name and node.kind is :platform
  }

  id = any_node(tree, name)
  if tree.nodes[id].kind is :group {
    fail error.conflict("no machine runs a group, so name one of its platforms", code: "is_group")
  }

  id
}

// A name may be given more than once.
pub fn platforms(tree: Tree, names: [Text]) -> List<NodeId> {
  claim if tree.has_unique_names() {
    succeeds == every name in names { tree.has_platform(name) }
  }

  claim if succeeds {
    every id in result {
      tree.nodes.get(id) is some(node) and node.kind is :platform and names.has(node.name)
    }
  }

  claim if succeeds {
    every name in names {
      any id in result { tree.nodes.get(id)?.name == name }
    }
  }

  var ids = List<NodeId>()
  for name in Set.of(names) { ids.push(platform(tree, name)) }
  ids
}
