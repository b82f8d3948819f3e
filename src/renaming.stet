// Giving a test another name.
part of state

// Returns whether some platform has a file under the new name that a rename would take from it.
pub fn State.would_lose_file(self, tree: Tree, old_name: Str, new_name: Str) -> Bool {
  moved = inheritance.resolve(tree, @entries(old_name))
  present = inheritance.resolve(tree, @entries(new_name))
  tree.platforms.any(place => {
    present.at(place).answer is :file(_) and present.at(place).answer != moved.at(place).answer
  })
}

// Moves a test's expectations, and rearranges its entries. The two names may be the same.
pub fn State.rename_test(edit self, tree: Tree, old_name: Str, new_name: Str) {
  digests = Set.of(@files_of(old_name) + @files_of(new_name))
  entries = arrangement.rearrange(tree, @entries(old_name))
  @decide(old_name, :rename(old_name, new_name))
  @tests.remove(old_name)
  @tests.put(new_name, Test { entries })
  @free_unused(digests.keys().sorted())
}
