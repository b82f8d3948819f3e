// What each node gets from one test's entries, and why.
import ./tree { NodeId, Place, Tree }

// The SHA-256 hash of a file's bytes, in lower-case hex.
pub type Digest = Text

// An entry of `no_file` stops a node from inheriting a file that nobody accepted for it.
pub type Answer = file(Digest) | no_file

pub fn Answer.digest(self) -> Digest? {
  if self is :file(digest) { digest } else { none }
}

// One test's entries, by the node that each sits on.
pub type Entries = Map<NodeId, Answer>

pub spec fn holds_file(entries: Entries, digest: Str) -> Bool {
  any _, answer in entries { answer is :file(held) and held == digest }
}

// A node uses its own entry, or else its nearest ancestor's.
pub spec fn answer_at(tree: Tree, entries: Entries, id: NodeId) -> Answer {
  decreases tree.rank(id)

  node = tree.nodes.get(id) else return :no_file
  if entries.get(id) is some(own) { return own }
  parent = node.parent else return :no_file
  answer_at(tree, entries, parent)
}

// A node gets only a file that some entry holds.
pub proof fn answer_is_held(tree: Tree, entries: Entries, id: NodeId) {
  decreases tree.rank(id)
  claim if answer_at(tree, entries, id) is :file(digest) { holds_file(entries, digest) }

  if tree.nodes.get(id)?.parent is some(parent) { answer_is_held(tree, entries, parent) }
}

// What a node would get if it had no entry of its own.
pub spec fn answer_above(tree: Tree, entries: Entries, id: NodeId) -> Answer {
  if tree.nodes.get(id)?.parent is some(parent) {
    answer_at(tree, entries, parent)
  } else {
    :no_file
  }
}

// The first node with an entry, on the way from this one up to the root.
pub spec fn nearest_entry(tree: Tree, entries: Entries, id: NodeId) -> NodeId? {
  decreases tree.rank(id)
  claim match result {
    some(source) => tree.nodes.has(source) and entries.get(source) == answer_at(tree, entries, id)
    none => answer_at(tree, entries, id) == :no_file
  }

  node = tree.nodes.get(id) else return none
  if entries.has(id) { return id }
  parent = node.parent else return none
  nearest_entry(tree, entries, parent)
}

// `source` is the node whose entry gives the answer, or none if there's no entry up to the root.
pub data Resolved { answer: Answer, source: NodeId? }

pub spec fn is_resolved(tree: Tree, entries: Entries, id: NodeId, resolved: Resolved?) -> Bool {
  resolved is some(found)
    and found.answer == answer_at(tree, entries, id)
    and found.source == nearest_entry(tree, entries, id)
}

// What each node gets. `picks` has a position in `found` for each place, so that a hash is copied
// once for each entry, and not for each node.
pub data Resolution { found: List<Resolved>, picks: List<Size> }

pub fn Resolution.at(self, place: Place) -> read Resolved { @found[@picks[place]] }

pub fn resolve(tree: Tree, entries: Entries) -> Resolution {
  claim result.picks.size == tree.outline.ids.size
  claim every place, id in tree.outline.ids {
    is_resolved(tree, entries, id, result.found.get(result.picks[place]))
  }

  // Whoever follows the explanation finds that very answer.
  claim every resolved in result.found {
    match resolved.source {
      some(source) => entries.get(source) == resolved.answer
      none => resolved.answer == :no_file
    }
  }

  var found: List<Resolved> = [Resolved { answer: :no_file, source: none }]
  var picks = List<Size>.filled(tree.outline.ids.size, 0)
  for id, answer in entries {
    invariant picks.size == tree.outline.ids.size
    invariant found.first() == Resolved { answer: :no_file, source: none }
    invariant every place, other in tree.outline.ids {
      if entries.has(other) and not _rest.has(other) {
        picks[place] > 0 and is_resolved(tree, entries, other, found.get(picks[place]))
      } else {
        picks[place] == 0
      }
    }

    if tree.outline.places.get(id) is some(place) {
      picks[place] = found.size
      found.push(Resolved { answer, source: id })
    }
  }

  for place, parent in tree.outline.parents {
    invariant picks.size == tree.outline.ids.size
    invariant every other, id in tree.outline.ids {
      if other < place or picks[other] > 0 {
        is_resolved(tree, entries, id, found.get(picks[other]))
      } else {
        not entries.has(id)
      }
    }

    if picks[place] == 0 and parent is some(above) { picks[place] = picks[above] }
  }

  Resolution { found, picks }
}
