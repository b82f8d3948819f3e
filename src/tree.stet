// The tree that platforms inherit their files through.

pub const max_nodes = 1_000

const name_characters = ascii_set("abcdefghijklmnopqrstuvwxyz0123456789._-")

// A name is one segment of a URL's path.
pub type Name = Text
  where is_name(it), "must be 1 to 64 of a-z, 0-9, '.', '_' and '-', and not begin with '.'"

fn is_name(text: Str) -> Bool {
  1 <= text.size <= 64
    and not text.starts_with(".")
    and text.bytes.all(byte => name_characters.has(byte))
}

// Machines run a platform. A group only holds files for the nodes below it, and receives none.
pub type Kind = platform | group

// A node keeps its id until it's removed. Of two nodes, the one that was added later has the
// higher.
pub type NodeId = Size

pub data Node { name: Name, kind: Kind, parent: NodeId? }

// A node's position when the tree is listed from the top down. It isn't stored, since it may change
// whenever the tree does.
pub type Place = Size

pub type Tree {
  // In the order in which they were added, so a parent may come after its child.
  pub readonly nodes: Map<NodeId, Node>,

  // The same nodes from the top down, for the passes that each test needs.
  pub readonly outline: Outline,

  // The platforms' places, in the order in which they were added.
  pub readonly platforms: List<Place>,
}
  claim @outline.follows(@nodes) and every id, _ in @nodes { @outline.places.has(id) }
  claim every place in @platforms {
    @outline.ids.get(place) is some(id) and @nodes.get(id)?.kind == :platform
  }

  claim every place, id in @outline.ids {
    if @nodes.get(id)?.kind == :platform { @platforms.has(place) }
  }

// `ids` and `parents` are by place.
pub data Outline {
  ids: List<NodeId> = [],
  parents: List<Place?> = [],
  places: Map<NodeId, Place> = Map(),
}

// It has only these nodes, each of them once and after its parent, so they have no cycle.
pub spec fn Outline.follows(self, nodes: Map<NodeId, Node>) -> Bool {
  @parents.size == @ids.size
    and (every id, place in @places { @ids.get(place) == id })
    and every place, id in @ids {
      @places.get(id) == place and nodes.get(id) is some(node) and match @parents[place] {
        some(above) => above < place and node.parent == @ids[above]
        none => node.parent is none
      }
    }
}

// Adds a node, after any of its ancestors that are missing. Returns false if one of them doesn't
// exist, or if they go round in a cycle.
fn Outline.add(edit self, nodes: Map<NodeId, Node>, id: NodeId) -> Bool {
  proved require @follows(nodes)
  claim @follows(nodes)
  claim if result { @places.has(id) }
  claim every other, place in old @places { @places.get(other) == place }

  var descendants = List<NodeId>(), next = id
  while not @places.has(next) {
    node = nodes.get(next) else return false
    above = @places.get(node.parent else next)
    if above is none and node.parent is some(parent) {
      if descendants.size == nodes.size { return false }
      descendants.push(next)
      next = parent
    } else {
      @places[next] = @ids.size
      @ids.push(next)
      @parents.push(above)
      next = descendants.pop() else id
    }
  }

  @places.has(id)
}

// Returns none if a parent is missing, or if a node is its own ancestor.
pub fn Tree.of(take nodes: Map<NodeId, Node>) -> Tree? {
  claim if result is some(tree) { identical(tree.nodes, nodes) }

  var outline = Outline {}, platforms = List<Place>()
  outline.places.reserve(nodes.size)
  for id, node in nodes {
    invariant outline.follows(nodes)
    invariant every place in platforms {
      outline.ids.get(place) is some(other) and nodes.get(other)?.kind == :platform
    }

    invariant every other, done in nodes {
      _rest.has(other)
        or (outline.places.get(other) is some(place)
          and (done.kind is :group or platforms.has(place)))
    }

    if not outline.add(nodes, id) { return none }
    if node.kind is :platform { platforms.push(outline.places[id]) }
  }

  Tree { nodes, outline, platforms }
}

pub spec fn Tree.empty() -> Tree { Tree { nodes: Map(), outline: Outline {}, platforms: [] } }

pub fn Tree.place(self, id: NodeId) -> Place { @outline.places[id] }

pub fn Tree.next_id(self) -> NodeId {
  claim every id, _ in @nodes { id < result }

  (@outline.ids.max() else -1) + 1
}

pub fn Tree.find(self, name: Str) -> NodeId? {
  claim match result {
    some(id) => @nodes.get(id)?.name == name
    none => every _, node in @nodes { node.name != name }
  }

  for id, node in @nodes {
    if node.name == name { return id }
  }

  none
}

pub fn Tree.children(self, parent: NodeId) -> List<NodeId> {
  claim every id: NodeId { result.has(id) == (@nodes.get(id)?.parent == parent) }
  claim (result.size > 1) == @has_several_children(parent)

  @nodes.filter_map((id, node) => if node.parent == parent { some(id) } else { none })
}

// Returns whether the node is `top` itself, or is anywhere below it.
pub fn Tree.is_under(self, id: NodeId, top: NodeId) -> Bool {
  claim result == @leads_to(id, top)

  var at = id
  while at != top {
    invariant @leads_to(at, top) == @leads_to(id, top)

    at = @nodes[at].parent else return false
  }

  true
}

pub spec fn Tree.leads_to(self, id: NodeId, top: NodeId) -> Bool {
  decreases @rank(id)

  id == top or (@nodes.get(id)?.parent is some(parent) and @leads_to(parent, top))
}

// This falls with each step toward the root.
pub spec fn Tree.rank(self, id: NodeId) -> Int { @outline.places.get(id) else 0 }

// Every node of `smaller` is here too, with the same kind and parent, though it may be renamed.
pub spec fn Tree.extends(self, smaller: Tree) -> Bool {
  every id, node in smaller.nodes {
    @nodes.get(id) is some(ours) and ours.kind == node.kind and ours.parent == node.parent
  }
}

pub spec fn Tree.has_several_children(self, parent: NodeId) -> Bool {
  any id, node in @nodes {
    any other_id, other in @nodes {
      id != other_id and node.parent == parent and other.parent == parent
    }
  }
}

// Without cycles, that means exactly one unless the tree is empty.
pub spec fn Tree.has_one_root(self) -> Bool {
  every id, node in @nodes {
    every other_id, other in @nodes {
      if node.parent is none and other.parent is none { id == other_id }
    }
  }
}

pub spec fn Tree.has_unique_names(self) -> Bool {
  every id, node in @nodes {
    every other_id, other in @nodes {
      if node.name == other.name { id == other_id }
    }
  }
}

pub spec fn Tree.has_platform(self, name: Str) -> Bool {
  any _, node in @nodes { node.kind is :platform and node.name == name }
}

// A tree before and after a change, matched up once for all of the tests.
pub type TreeChange {
  pub readonly before: Tree,
  pub readonly after: Tree,

  // For each place in `after`, where that node was in `before`, or none if it's new.
  pub readonly origins: List<Place?>,
}
  claim @origins.size == @after.outline.ids.size
    and every place, id in @after.outline.ids { @origins[place] == @before.outline.places.get(id) }

pub fn TreeChange.between(take before: Tree, take after: Tree) -> TreeChange {
  claim identical(result.before, before) and identical(result.after, after)

  origins: List<Place?> = after.outline.ids.map(id => copy before.outline.places.get(id))
  TreeChange { before, after, origins }
}
