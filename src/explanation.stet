// What a client is told about a test: where its entries sit, and where each platform's answer comes
// from.
import json { Json }
import ./inheritance { Answer, Digest, Entries, Resolved, answer_at, nearest_entry }
import ./tree { NodeId, Tree }

pub data Explanation { test: Text, entries: List<Entry>, platforms: List<Origin> }
pub Explanation is Json { writes_null = true }

pub data Entry { at: Text, sha256: Digest? }
pub Entry is Json { writes_null = true }

// `from` is the node whose entry the platform uses, and `reason` says the same to a person.
pub data Origin { platform: Text, sha256: Digest?, from: Text?, reason: Text }
pub Origin is Json { writes_null = true }

pub fn explain(tree: Tree, test: Str, entries: Entries) -> Explanation {
  // Each line is about a platform, and gives its real answer and the entry that it comes from.
  claim every told in result.platforms {
    any id, _ in tree.nodes { is_true_of(tree, entries, id, told) }
  }

  // No platform is left out.
  claim every id, node in tree.nodes {
    if node.kind is :platform {
      any told in result.platforms { is_true_of(tree, entries, id, told) }
    }
  }

  // Each entry that's listed is one of the test's, and none is left out.
  claim every listed in result.entries {
    any id, _ in tree.nodes { describes(tree, entries, id, listed) }
  }

  claim every id, _ in tree.nodes {
    if entries.has(id) {
      any listed in result.entries { describes(tree, entries, id, listed) }
    }
  }

  // Nothing is there twice.
  claim result.platforms.size == tree.nodes.count((_, node) => node.kind is :platform)
  claim result.entries.size == tree.nodes.count((id, _) => entries.has(id))

  // Whoever looks up a line's `from` among the entries finds that line's file, and no other.
  claim every told in result.platforms {
    if told.from is some(name) {
      any listed in result.entries { listed.at == name }
    }
  }

  claim if tree.has_unique_names() {
    every told in result.platforms {
      every listed in result.entries {
        if told.from == listed.at { told.sha256 == listed.sha256 }
      }
    }
  }

  claim result.test == test

  var explanation = Explanation { test, entries: [], platforms: [] }
  resolution = inheritance.resolve(tree, entries)
  for id, node in tree.nodes {
    if entries.get(id) is some(answer) {
      explanation.entries.push(Entry { at: node.name, sha256: answer.digest() })
    }

    if node.kind is :platform {
      explanation.platforms.push(origin(tree, id, resolution.at(tree.place(id))))
    }
  }

  explanation
}

pub spec fn describes(tree: Tree, entries: Entries, id: NodeId, listed: Entry) -> Bool {
  tree.nodes.get(id)?.name == listed.at and match entries.get(id) {
    some(:file(digest)) => listed.sha256 == digest
    some(:no_file) => listed.sha256 is none
    none => false
  }
}

pub spec fn is_true_of(tree: Tree, entries: Entries, id: NodeId, told: Origin) -> Bool {
  node = tree.nodes.get(id) else return false
  is_right_file = match answer_at(tree, entries, id) {
    :file(digest) => told.sha256 == digest
    :no_file => told.sha256 is none
  }

  is_right_source = match nearest_entry(tree, entries, id) {
    some(source) => told.from is some(name) and tree.nodes.get(source)?.name == name
    none => told.from is none
  }

  node.kind is :platform and told.platform == node.name and is_right_file and is_right_source
}

fn origin(tree: Tree, id: NodeId, resolved: Resolved) -> Origin {
  from: Text? = resolved.source.map(source => copy tree.nodes[source].name)
  is_own = resolved.source == id
  reason = match (from, resolved.answer) {
    (none, _) => "has no file, as neither it nor any ancestor has an entry"
    (_, :file(_)) if is_own => "has its own file"
    (_, :no_file) if is_own => "has no file, as its own entry blocks what it would inherit"
    (some(name), :file(_)) => "inherits the file at {name}, its nearest ancestor with an entry"
    (some(name), :no_file) => "has no file, as the entry at {name} blocks what it would inherit"
  }

  Origin { platform: tree.nodes[id].name, sha256: resolved.answer.digest(), from, reason }
}
