// Giving a test another name.
part of state

// Returns whether some platform has a file under the new name that a rename would take from it.
pub fn State.would_lose_file(self, tree: Tree, old_name: Str, new_name: Str) -> Bool {
  proved require identical(tree, tree_in(@nodes))
  claim result == not @has_room_for(old_name, new_name)

  moved = inheritance.resolve(tree, @entries(old_name))
  present = inheritance.resolve(tree, @entries(new_name))
  tree.platforms.any(place => {
    present.at(place).answer is :file(_) and present.at(place).answer != moved.at(place).answer
  })
}

// Under the new name, each platform has no file, or the one that it has under the old name.
pub spec fn State.has_room_for(self, old_name: Str, new_name: Str) -> Bool {
  every id, node in tree_in(@nodes).nodes {
    if node.kind is :platform {
      @answer(new_name, id) is :no_file or @answer(new_name, id) == @answer(old_name, id)
    }
  }
}

// Moves a test's expectations and waiting outputs, and rearranges its entries. The two names may be
// the same.
pub fn State.rename_test(edit self, tree: Tree, old_name: Str, new_name: Str) {
  proved require identical(tree, tree_in(@nodes)), holds_tree(@nodes, tree)
  proved require @has_room_for(old_name, new_name)
  claim if (old self).has_needed_files() { @has_needed_files() }
  claim identical(@nodes, old @nodes)
  claim moves_answers(old self, self, old_name, new_name)
  claim moves_outputs(old self, self, old_name, new_name)
  claim @is_settled(new_name)
  claim every test: Text {
    test == old_name or test == new_name or identical(@tests.row(test), (old @tests).row(test))
  }

  digests = Set.of(@files_of(old_name) + @files_of(new_name))
  entries = arrangement.rearrange(tree, @entries(old_name))
  @decide(old_name, :rename(old_name, new_name))
  @tests.remove(old_name)
  @tests.put(new_name, Test { entries })
  @move_outputs(tree, old_name, new_name)
  @free_unused(digests.keys().sorted())
}

// Each node's outputs have moved, and every other test's are as they were.
pub spec fn moves_outputs(before: State, after: State, old_name: Str, new_name: Str) -> Bool {
  every key: (Text, Int) {
    if NodeId.of(key.1) is some(id) and tree_in(before.nodes).nodes.has(id) {
      expected = after.answer(new_name, id)
      identical(after.outputs.row(key), output_after(before, old_name, new_name, key, expected))
    } else {
      identical(after.outputs.row(key), before.outputs.row(key))
    }
  }
}

// What waits at a key after a rename, if its platform then expects this under the new name.
spec fn output_after(
  before: State,
  old_name: Str,
  new_name: Str,
  key: (Text, Int),
  expected: Answer,
) -> Output? {
  if key.0 != new_name {
    return if key.0 == old_name { none } else { before.outputs.row(key) }
  }

  match before.outputs.row(key) {
    some(later) if old_name != new_name => if expected == :file(later.file) {
      none
    } else {
      some(later)
    }
    else => before.outputs.row((old_name, key.1))
  }
}

// An output that already waits under the new name counts as uploaded just after the rename.
fn State.move_outputs(edit self, tree: Tree, old_name: Str, new_name: Str) {
  proved require identical(tree, tree_in(@nodes))
  claim identical(self, State { ..old self, outputs: @outputs })
  claim moves_outputs(old self, self, old_name, new_name)

  expected = inheritance.resolve(tree, @entries(new_name))
  for place, id in tree.outline.ids {
    invariant identical(self, State { ..old self, outputs: @outputs })
    invariant every key: (Text, Int) {
      if NodeId.of(key.1) is some(other)
          and tree.outline.places.get(other) is some(at)
          and at < place {
        answer = (old self).answer(new_name, other)
        identical(@outputs.row(key), output_after(old self, old_name, new_name, key, answer))
      } else {
        identical(@outputs.row(key), (old @outputs).row(key))
      }
    }

    moved = @outputs.get((old_name, id))
    @outputs.remove((old_name, id))
    if @outputs.get((new_name, id)) is some(later) {
      if expected.at(place).answer == :file(later.file) { @outputs.remove((new_name, id)) }
    } else if moved is some(output) {
      @outputs.put((new_name, id), output)
    }
  }
}
