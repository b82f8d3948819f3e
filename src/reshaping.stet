// Removing, moving and renaming the tree's nodes.
part of state

// What a change to the tree did. The first two total every test's entries.
pub data Tally is Json {
  entries_before: Int,
  entries_after: Int,
  tests_dropped: Int = 0,
  outputs_dropped: Int = 0,
}

// Removes a node and its waiting outputs, and gives its children its parent.
pub fn State.remove_node(edit self, tree: Tree, id: NodeId) -> Tally {
  proved require identical(tree, tree_in(@nodes)), holds_tree(@nodes, tree), tree.nodes.has(id)
  proved require tree.nodes[id].parent is not none or not tree.has_several_children(id)
  claim holds_tree(@nodes, tree_in(@nodes))
  claim if (old self).has_sound_tree() { @has_sound_tree() }
  claim is_without(old @nodes, @nodes, id)
  claim every test: Text { gives_same_files(old self, self, test) and @is_settled(test) }
  claim only_loses(old self, self)
  claim every key: (Text, Int) {
    identical(@outputs.row(key), if key.1 == id { none } else { (old @outputs).row(key) })
  }

  children = tree.children(id)
  for done, child in children {
    invariant identical(self, State { ..old self, nodes: @nodes })
    invariant every key: Int {
      @nodes.row(key) == match (old @nodes).row(key) {
        some(node) if children[..done].any(other => other == key) =>
          some(Node { ..node, parent: tree.nodes[id].parent })
        row => row
      }
    }

    @nodes.put(child, Node { ..tree.nodes[child], parent: tree.nodes[id].parent })
  }

  @nodes.remove(id)
  prove is_without(old @nodes, @nodes, id)
  outputs_dropped = @drop_outputs(id)
  Tally { ..@rearrange_tests(TreeChange.between(tree, @tree())), outputs_dropped }
}

// The node is gone, its children have its parent, and every other node is as it was.
pub spec fn is_without(before: Nodes, after: Nodes, id: NodeId) -> Bool {
  every key: Int {
    after.row(key) == match before.row(key) {
      some(node) if key != id => some(Node {
        ..node,
        parent: if node.parent == id { before.row(id)?.parent } else { node.parent },
      })
      else => none
    }
  }
}

// Gives a node a name and a parent, either of which may be the one that it has.
pub fn State.edit_node(edit self, tree: Tree, id: NodeId, name: Name, parent: NodeId?) -> Tally {
  proved require identical(tree, tree_in(@nodes)), holds_tree(@nodes, tree), tree.nodes.has(id)
  proved require parent is not none or tree.nodes[id].parent is none
  proved require name == tree.nodes[id].name or every _, other in tree.nodes { other.name != name }
  claim holds_tree(@nodes, tree_in(@nodes))
  claim if (old self).has_sound_tree() { @has_sound_tree() }
  claim every test: Text { changes_only_as_decided(old self, self, test) }
  claim @nodes.row(id) == Node { name, kind: tree.nodes[id].kind, parent }
  claim @nodes.differs_only_at(old @nodes, id)
  claim every test: Text { gives_same_files(old self, self, test) }
  claim every test: Text {
    stays_smallest(old self, self, test) and stays_settled(old self, self, test)
  }

  claim if parent == tree.nodes[id].parent {
    identical(@tests, old @tests)
  } else {
    every test: Text { @is_settled(test) }
  }

  claim only_loses(old self, self) and identical(@outputs, old @outputs)

  @nodes.put(id, Node { ..tree.nodes[id], name, parent })
  edited = @tree()
  if parent != tree.nodes[id].parent {
    change = TreeChange.between(tree, edited)
    tally = @rearrange_tests(change)
    proof carrying_keeps_tests(change, old self, self)
    return tally
  }

  proof adding_or_renaming_keeps_tests(old self, self)
  prove every other, _ in edited.nodes { tree.nodes.has(other) }
  prove every test: Text { gives_same_files(old self, self, test) }
  var total = 0
  for row in @tests.all() { total += row.value().entries.size }
  Tally { entries_before: total, entries_after: total }
}

// Every platform that's in the tree now has the answer that it had before.
pub spec fn gives_same_files(before: State, after: State, test: Str) -> Bool {
  every id, node in tree_in(after.nodes).nodes {
    if node.kind is :platform { after.answer(test, id) == before.answer(test, id) }
  }
}

// No test or file is new or replaced, and the files that remain are those that are needed.
spec fn only_loses(before: State, after: State) -> Bool {
  (every test: Text {
    after.tests.row(test) is none or before.tests.row(test) is not none
  })
    and (every digest: Digest {
      after.files.row(digest) is none
        or identical(after.files.row(digest), before.files.row(digest))
    })
    and (not before.has_needed_files() or after.has_needed_files())
}

// Returns how many there were.
fn State.drop_outputs(edit self, id: NodeId) -> Int {
  claim identical(self, State { ..old self, outputs: @outputs, files: @files })
  claim only_loses(old self, self)
  claim every key: (Text, Int) {
    identical(@outputs.row(key), if key.1 == id { none } else { (old @outputs).row(key) })
  }

  tests = @waiting_on(id)
  var digests = Set<Digest>()
  for done, test in tests {
    invariant every key: (Text, Int) {
      was = (old @outputs).row(key)
      if key.1 == id and tests[..done].has(key.0) {
        @outputs.row(key) is none and (was is not some(output) or digests.has(output.file))
      } else {
        identical(@outputs.row(key), was)
      }
    }

    if @outputs.get((test, id)) is some(output) { digests.add(output.file) }
    @outputs.remove((test, id))
  }

  @free_unused(digests.keys().sorted())
  tests.size
}

// The tests that have an output waiting on this node.
fn State.waiting_on(self, id: Int) -> List<Text> {
  claim every test: Text { result.has(test) == (@outputs.row((test, id)) is not none) }
  claim if result.first() is some(test) { @outputs.row((test, id)) is not none }

  var tests = List<Text>()
  for row in @outputs.all() {
    (test, platform) = row.key()
    if platform == id { tests.push(test) }
  }

  tests
}

// Fits every test to the changed tree, which is already stored.
fn State.rearrange_tests(edit self, change: TreeChange) -> Tally {
  proved require every id, _ in change.after.nodes { change.before.nodes.has(id) }
  claim identical(@nodes, old @nodes) and identical(@outputs, old @outputs)
  claim only_loses(old self, self)
  claim every test: Text {
    is_carried_over(change, (old @tests).row(test), @tests.row(test))
  }

  // The last decision may name an id that's now free.
  @decisions.clear()

  var tally = Tally { entries_before: 0, entries_after: 0 }, lost = Set<Digest>()
  tests = @tests.all().keys()
  for done, test in tests {
    invariant identical(self, State { ..old self, tests: @tests, decisions: @decisions })
    invariant every other: Text {
      if tests[..done].has(other) {
        is_carried_over(change, (old @tests).row(other), @tests.row(other))
          and loses_only((old @tests).row(other), @tests.row(other), lost)
      } else {
        identical(@tests.row(other), (old @tests).row(other))
      }
    }

    before = @tests.get(test) else panic("it was just listed")
    after = before.carried_over(change)
    tally.entries_before += before.entries.size
    tally.entries_after += after?.entries.size else 0
    lost.extend(files_only_in(before, after))
    match after {
      some(row) => if row != before { @tests.put(test, row) }
      none => {
        @tests.remove(test)
        tally.tests_dropped += 1
      }
    }

    proof equal_rows_are_alike(change, before, after, @tests.row(test))
  }

  @free_unused(lost.keys().sorted())
  tally
}

// Returns none if no platform that remains has a file.
fn Test.carried_over(self, change: TreeChange) -> Test? {
  proved require every id, _ in change.after.nodes { change.before.nodes.has(id) }
  claim is_carried_over(change, self, result)
  claim every digest: Digest {
    if has_file_in(result, digest) { holds_file(@entries, digest) }
  }

  entries = arrangement.carry_over(change, @entries)
  prove every id: NodeId {
    if entries.is_empty() { answer_at(change.after, entries, id) == :no_file }
  } by {
    inheritance.answer_is_held(change.after, entries, id)
  }

  if entries.is_empty() { none } else { Test { entries } }
}

// The files that one version of a test has, and another doesn't.
fn files_only_in(one: Test?, other: Test?) -> List<Digest> {
  claim every digest: Digest {
    result.has(digest) == (has_file_in(one, digest) and not has_file_in(other, digest))
  }

  kept = Set.of(other?.files() else [])
  (one?.files() else []).filter(digest => not kept.has(digest))
}

spec fn has_file_in(row: Test?, digest: Str) -> Bool {
  row is some(test) and holds_file(test.entries, digest)
}
