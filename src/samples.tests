// Trees for tests.
import ./tree { Node, NodeId, Tree }

pub fn platform(name: Str, parent: NodeId?) -> Node { Node { name, kind: :platform, parent } }
pub fn group(name: Str, parent: NodeId?) -> Node { Node { name, kind: :group, parent } }

pub const all = 0
pub const linux = 1
pub const android = 2
pub const windows = 3
pub const mac = 4
pub const mac_13 = 5
pub const mac_14 = 6

// all (a group)
//   linux
//     android
//   windows
//   mac (a group)
//     mac-13
//     mac-14
pub fn sample_nodes() -> List<Node> {
  [
    group("all", none),
    platform("linux", all),
    platform("android", linux),
    platform("windows", all),
    group("mac", all),
    platform("mac-13", mac),
    platform("mac-14", mac),
  ]
}

pub fn sample_tree() -> Tree { tree_of(sample_nodes()) }

// Each node's id is its position.
pub fn tree_of(nodes: [Node]) -> Tree {
  var by_id = Map<NodeId, Node>()
  for id, node in nodes { by_id[id] = node }
  Tree.of(by_id) else panic("those nodes aren't a tree")
}
