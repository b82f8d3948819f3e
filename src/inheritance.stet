// What each node gets from one test's entries, and why.
import ./tree { NodeId, Tree }

// The SHA-256 hash of a file's bytes, in lower-case hex.
pub type Digest = Text

// An entry of `no_file` stops a node from inheriting a file that nobody accepted for it.
pub type Answer = file(Digest) | no_file

pub fn Answer.digest(self) -> Digest? {
  if self is :file(digest) { digest } else { none }
}

// One test's entries, by the node that each sits on.
pub type Entries = Map<NodeId, Answer>

pub spec fn holds_file(entries: Entries, digest: Str) -> Bool {
  any _, answer in entries { answer is :file(held) and held == digest }
}

// A node uses its own entry, or else its nearest ancestor's.
pub spec fn answer_at(tree: Tree, entries: Entries, id: Int) -> Answer {
  decreases max(id, 0)

  if not (0 <= id < tree.nodes.size) { return :no_file }
  if entries.get(id) is some(own) { return own }
  parent = tree.nodes[id].parent else return :no_file
  answer_at(tree, entries, parent)
}

// A node gets only a file that some entry holds.
pub proof fn answer_is_held(tree: Tree, entries: Entries, id: Int) {
  decreases max(id, 0)
  claim if answer_at(tree, entries, id) is :file(digest) { holds_file(entries, digest) }

  if tree.nodes.get(id)?.parent is some(parent) { answer_is_held(tree, entries, parent) }
}

// What a node would get if it had no entry of its own.
pub spec fn answer_above(tree: Tree, entries: Entries, id: Int) -> Answer {
  if tree.nodes.get(id)?.parent is some(parent) {
    answer_at(tree, entries, parent)
  } else {
    :no_file
  }
}

// The first node with an entry, on the way from this one up to the root.
pub spec fn nearest_entry(tree: Tree, entries: Entries, id: Int) -> NodeId? {
  decreases max(id, 0)
  claim if result is some(source) {
    source < tree.nodes.size and entries.get(source) == answer_at(tree, entries, id)
  }

  if not (0 <= id < tree.nodes.size) { return none }
  if entries.has(id) { return id }
  parent = tree.nodes[id].parent else return none
  nearest_entry(tree, entries, parent)
}

// `source` is the node whose entry gives the answer, or none if there's no entry up to the root.
pub data Resolved { answer: Answer, source: NodeId? }

// Returns what each node gets, by its id.
pub fn resolve(tree: Tree, entries: Entries) -> List<Resolved> {
  claim result.size == tree.nodes.size
  claim every id, resolved in result { resolved.answer == answer_at(tree, entries, id) }
  claim every id, resolved in result { resolved.source == nearest_entry(tree, entries, id) }

  // Whoever follows the explanation finds that very answer.
  claim every resolved in result {
    match resolved.source {
      some(source) => entries.get(source) == resolved.answer
      none => resolved.answer == :no_file
    }
  }

  var all = List<Resolved>()
  for id, node in tree.nodes {
    resolved = match (entries.get(id), node.parent) {
      (some(own), _) => Resolved { answer: own, source: id }
      (none, some(parent)) => copy all[parent]
      (none, none) => Resolved { answer: :no_file, source: none }
    }

    all.push(resolved)
  }

  all
}
