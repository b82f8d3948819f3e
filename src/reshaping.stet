// Removing, moving and renaming the tree's nodes.
part of state

// What a change to the tree did. The first two total every test's entries.
pub data Tally is Json {
  entries_before: Int,
  entries_after: Int,
  tests_dropped: Int = 0,
  outputs_dropped: Int = 0,
}

// Removes a node and its waiting outputs, and gives its children its parent.
pub fn State.remove_node(edit self, tree: Tree, id: NodeId) -> Tally {
  for child in tree.children(id) {
    @nodes.put(child, Node { ..tree.nodes[child], parent: tree.nodes[id].parent })
  }

  @nodes.remove(id)
  outputs_dropped = @drop_outputs(id)
  Tally { ..@rearrange_tests(tree), outputs_dropped }
}

// Gives a node a name and a parent, either of which may be the one that it has.
pub fn State.edit_node(edit self, tree: Tree, id: NodeId, name: Name, parent: NodeId?) -> Tally {
  @nodes.put(id, Node { ..tree.nodes[id], name, parent })
  if parent != tree.nodes[id].parent { return @rearrange_tests(tree) }

  var total = 0
  for row in @tests.all() { total += row.value().entries.size }
  Tally { entries_before: total, entries_after: total }
}

// Returns how many there were.
fn State.drop_outputs(edit self, id: NodeId) -> Int {
  tests = @waiting_on(id)
  var digests = Set<Digest>()
  for test in tests {
    output = @outputs.get((test, id)) else panic("it was just listed")
    @outputs.remove((test, id))
    digests.add(output.file)
  }

  @free_unused(digests.keys().sorted())
  tests.size
}

// Fits every test to the stored tree. Until now, their entries were for `previous`.
fn State.rearrange_tests(edit self, previous: Tree) -> Tally {
  // The last decision may name an id that's now free.
  @decisions.clear()

  change = TreeChange.between(previous, @tree())
  var tally = Tally { entries_before: 0, entries_after: 0 }, digests = Set<Digest>()
  for test in @tests.all().keys() {
    before = Test { entries: @entries(test) }
    after = Test { entries: arrangement.carry_over(change, before.entries) }
    tally.entries_before += before.entries.size
    tally.entries_after += after.entries.size
    digests.extend(files_only_in(before, after))
    if after.entries.is_empty() {
      @tests.remove(test)
      tally.tests_dropped += 1
    } else if after != before {
      @tests.put(test, after)
    }
  }

  @free_unused(digests.keys().sorted())
  tally
}
