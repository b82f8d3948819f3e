// Why a change to the tree leaves each test sound.
part of state

// A new node or a new name leaves every test's answers, and leaves it as well arranged.
proof fn adding_or_renaming_keeps_tests(before: State, after: State) {
  spec tree = tree_in(before.nodes)
  spec edited = tree_in(after.nodes)

  require holds_tree(before.nodes, tree), holds_tree(after.nodes, edited), edited.extends(tree)
  require identical(after.tests, before.tests)

  claim every test: Text {
    every id, _ in tree.nodes { after.answer(test, id) == before.answer(test, id) }
  }

  claim every test: Text {
    stays_smallest(before, after, test) and stays_settled(before, after, test)
  }

  arrangement.adding_or_renaming_changes_no_answer(tree, edited)
  prove every entries: Entries {
    if arrangement.is_within(tree, entries) and arrangement.is_smallest(tree, entries) {
      arrangement.is_within(edited, entries)
        and arrangement.is_smallest(edited, entries)
        and (not arrangement.inherits_on_ties(tree, entries)
          or arrangement.inherits_on_ties(edited, entries))
    }
  } by {
    arrangement.adding_or_renaming_needs_no_rearranging(tree, edited, entries)
  }
}

spec fn answer_in(tree: Tree, row: Test?, id: NodeId) -> Answer {
  if row is some(test) { answer_at(tree, test.entries, id) } else { :no_file }
}

// The new row gives each platform what the old one did, and is arranged for the new tree.
spec fn is_carried_over(change: TreeChange, was: Test?, now: Test?) -> Bool {
  (every id, node in change.after.nodes {
    if node.kind is :platform {
      answer_in(change.after, now, id) == answer_in(change.before, was, id)
    }
  })
    and (now is not some(test)
      or (was is not none
        and arrangement.is_within(change.after, test.entries)
        and arrangement.is_smallest(change.after, test.entries)
        and arrangement.inherits_on_ties(change.after, test.entries)))
}

proof fn carrying_keeps_tests(change: TreeChange, before: State, after: State) {
  require identical(change.before, tree_in(before.nodes))
  require identical(change.after, tree_in(after.nodes))
  require every test: Text {
    is_carried_over(change, before.tests.row(test), after.tests.row(test))
  }

  claim every test: Text {
    gives_same_files(before, after, test) and after.is_settled(test)
  }
}

// The new row has no new file, and any that it lacks is among those that are lost.
spec fn loses_only(was: Test?, now: Test?, lost: Set<Digest>) -> Bool {
  every digest: Digest {
    if has_file_in(was, digest) {
      has_file_in(now, digest) or lost.has(digest)
    } else {
      not has_file_in(now, digest)
    }
  }
}

// A row isn't rewritten just to put its entries in another order.
proof fn equal_rows_are_alike(change: TreeChange, was: Test, wanted: Test?, kept: Test?) {
  require is_carried_over(change, was, wanted), kept == wanted
  claim is_carried_over(change, was, kept)
  claim every digest: Digest { has_file_in(kept, digest) == has_file_in(wanted, digest) }

  if wanted is some(these) and kept is some(those) {
    arrangement.order_is_ignored(change.after, these.entries, those.entries)
  }
}
