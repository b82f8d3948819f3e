// Giving a test another name.
part of state

// Returns whether some platform has a file under the new name that a rename would take from it.
pub fn State.would_lose_file(self, tree: Tree, old_name: Str, new_name: Str) -> Bool {
  moved = inheritance.resolve(tree, @entries(old_name))
  present = inheritance.resolve(tree, @entries(new_name))
  tree.platforms.any(place => {
    present.at(place).answer is :file(_) and present.at(place).answer != moved.at(place).answer
  })
}

// Moves a test's expectations and waiting outputs, and rearranges its entries. The two names may be
// the same.
pub fn State.rename_test(edit self, tree: Tree, old_name: Str, new_name: Str) {
  digests = Set.of(@files_of(old_name) + @files_of(new_name))
  entries = arrangement.rearrange(tree, @entries(old_name))
  @decide(old_name, :rename(old_name, new_name))
  @tests.remove(old_name)
  @tests.put(new_name, Test { entries })
  @move_outputs(tree, old_name, new_name)
  @free_unused(digests.keys().sorted())
}

// An output that already waits under the new name counts as uploaded just after the rename.
fn State.move_outputs(edit self, tree: Tree, old_name: Str, new_name: Str) {
  expected = inheritance.resolve(tree, @entries(new_name))
  for place, id in tree.outline.ids {
    moved = @outputs.get((old_name, id))
    @outputs.remove((old_name, id))
    if @outputs.get((new_name, id)) is some(later) {
      if expected.at(place).answer == :file(later.file) { @outputs.remove((new_name, id)) }
    } else if moved is some(output) {
      @outputs.put((new_name, id), output)
    }
  }
}
