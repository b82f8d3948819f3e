// The tree that platforms inherit their files through.

pub const max_nodes = 1_000

const name_characters = ascii_set("abcdefghijklmnopqrstuvwxyz0123456789._-")

// A name is one segment of a URL's path.
pub type Name = Text
  where is_name(it), "must be 1 to 64 of a-z, 0-9, '.', '_' and '-', and not begin with '.'"

fn is_name(text: Str) -> Bool {
  1 <= text.size <= 64
    and not text.starts_with(".")
    and text.bytes.all(byte => name_characters.has(byte))
}

// Machines run a platform. A group only holds files for the nodes below it, and receives none.
pub type Kind = platform | group

// A node's position in the tree's list, which never changes.
pub type NodeId = Size

pub data Node { name: Name, kind: Kind, parent: NodeId? }

// Each node comes after its parent, so there are no cycles.
pub data Tree { nodes: List<Node> }
  where every id, node in nodes {
    if node.parent is some(parent) { parent < id }
  }

pub fn Tree.find(self, name: Str) -> NodeId? { @nodes.find_where(node => node.name == name) }

pub spec fn Tree.has_one_root(self) -> Bool {
  every id, node in @nodes { (node.parent is none) == (id == 0) }
}

pub spec fn Tree.has_unique_names(self) -> Bool {
  every id, node in @nodes {
    every earlier in 0..id { @nodes[earlier].name != node.name }
  }
}

pub spec fn Tree.has_platform(self, name: Str) -> Bool {
  any node in @nodes { node.kind is :platform and node.name == name }
}
