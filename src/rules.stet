// The rules that every change to the stored data has to pass.
part of state

pub State is saved_state.Stored {
  keeps_files = true

  fn rules(before: State, after: State, edit tx: Tx) {
    // A new table won't compile until it's listed here.
    State { nodes: _, tests: _, outputs: _, files: _, decisions: _ } = after

    if not has_same_nodes(before, after) {
      found = read_tree(after.nodes)
      tx.guard_rule("every node's parent exists, and there's no cycle", found is not none)

      // The other rules can't be checked without a tree.
      tree = found else return
      check_tree(before, after, tree, edit tx)
    }

    check_outputs(before, after, edit tx)
    check_roles(before, after, edit tx)
    if not has_same_shape(before, after) {
      check_reshaping(before, after, edit tx)
    } else if not has_same_tests(before, after) {
      check_decisions(before, after, edit tx)
    }

    check_files(before, after, edit tx)

    // These are proved of every route, and never run.
    if not tx.skips_proof {
      proved require if before.has_sound_tree() { after.has_sound_tree() }
      proved require if before.has_needed_files() { after.has_needed_files() }
      proved require every test: Text { changes_only_as_decided(before, after, test) }
      proved require every test: Text { stays_smallest(before, after, test) }
      proved require every test: Text { stays_settled(before, after, test) }
    }
  }
}

fn has_same_nodes(before: State, after: State) -> Bool {
  after.nodes.all_changes(before.nodes, (_, _, _) => false)
}

fn has_same_tests(before: State, after: State) -> Bool {
  after.tests.all_changes(before.tests, (_, _, _) => false)
}

// No node was removed or moved.
fn has_same_shape(before: State, after: State) -> Bool {
  after.nodes.all_changes(before.nodes, (_, was, now) => {
    was is not some(old_node) or (now is some(node) and node.parent == old_node.parent)
  })
}

// Each group of rules is `inline`, so that its `proved require` lines are asked of every route.
inline fn check_tree(before: State, after: State, tree: Tree, edit tx: Tx) {
  // Lists and ties go by id.
  in_order = after.nodes.all_changes(before.nodes, (id, was, now) => match (was, now) {
    (none, _) => id >= before.tree().next_id()
    (some(old_node), some(node)) => node.kind == old_node.kind
    (some(_), none) => true
  })

  kept_in_order = tx.keeps_rule("a new node comes last, and a node keeps its kind", in_order)
  proved require kept_in_order

  one_root = after.nodes.all_changes(before.nodes, (id, _, now) => {
    now is not some(node)
      or node.parent is not none
      or tree.nodes.all((other_id, other) => other_id == id or other.parent is not none)
  })

  tx.guard_rule("the tree has one root", one_root)

  // Requests and explanations identify a node by its name.
  unique_names = after.nodes.all_changes(before.nodes, (id, was, now) => {
    now is not some(node)
      or was?.name == node.name
      or tree.nodes.all((other_id, other) => other_id == id or other.name != node.name)
  })

  kept_unique_names = tx.keeps_rule("no two nodes have the same name", unique_names)
  proved require kept_unique_names

  within_limit = after.nodes.all_changes(before.nodes, (_, was, _) => {
    was is not none or after.nodes.size() <= max_nodes
  })

  kept_within_limit = tx.keeps_rule("the tree isn't over its limit", within_limit)
  proved require kept_within_limit
}

// If an output outlasted its node, a later node could be given the id, and the output with it.
inline fn check_outputs(before: State, after: State, edit tx: Tx) {
  none_added = after.outputs.all_changes(before.outputs, (key, _, now) => {
    now is none or after.nodes.has(key.1)
  })

  none_left = after.nodes.all_changes(before.nodes, (id, _, now) => {
    now is not none or after.waiting_on(id).is_empty()
  })

  kept_no_strays =
    tx.keeps_rule("an output waits only on a node that exists", none_added and none_left)
  proved require kept_no_strays
}

inline fn check_roles(before: State, after: State, edit tx: Tx) {
  by_maintainer = tx.role >= access.maintainer_role
  kept_tree_by_maintainer = tx.keeps_rule(
    "only a maintainer changes the tree",
    by_maintainer or has_same_nodes(before, after),
  )
  proved require kept_tree_by_maintainer

  kept_tests_by_maintainer = tx.keeps_rule(
    "only a maintainer changes an expectation",
    by_maintainer or has_same_tests(before, after),
  )
  proved require kept_tests_by_maintainer
}

inline fn check_decisions(before: State, after: State, edit tx: Tx) {
  change = TreeChange.between(before.tree(), after.tree())
  as_decided = after.tests.all_changes(before.tests, (test, _, _) => {
    is_as_decided(change, before, after, test)
  })

  kept_as_decided = tx.keeps_rule("an expectation changes only as a maintainer decided", as_decided)
  proved require kept_as_decided
}

// Removing or moving a node is never a decision about a test, so every answer has to stay.
inline fn check_reshaping(before: State, after: State, edit tx: Tx) {
  change = TreeChange.between(before.tree(), after.tree())
  no_new_files = after.tests.all_changes(before.tests, (test, was, _) => {
    was is not none or has_same_answers(change, before, after, test)
  })

  kept_no_new_files =
    tx.keeps_rule("an expectation changes only as a maintainer decided", no_new_files)
  proved require kept_no_new_files

  // A test's answers could change even if its entries stay.
  same_answers =
    before.tests.all().keys().all(test => has_same_answers(change, before, after, test))
  kept_same_answers = tx.keeps_rule("reshaping the tree changes no platform's file", same_answers)
  proved require kept_same_answers
}

inline fn check_files(before: State, after: State, edit tx: Tx) {
  true_digests = after.files.all_changes(before.files, (digest, _, file) => {
    file is none or file?.sha256 == digest
  })

  kept_true_digests = tx.keeps_rule("a file is stored under its own hash", true_digests)
  proved require kept_true_digests

  is_kept_if_used = touched_files(before, after).all(digest => after.is_in_step(digest))
  tx.guard_rule("a file is kept just as long as it's in use", is_kept_if_used)
}

// The files whose own rows changed, and those that a test or an output gained or lost.
fn touched_files(before: State, after: State) -> List<Digest> {
  var digests = Set<Digest>()
  _ = after.files.all_changes(before.files, (digest, _, _) => {
    digests.add(digest)
    true
  })

  _ = after.tests.all_changes(before.tests, (_, was, now) => {
    digests.extend(files_only_in(was, now) + files_only_in(now, was))
    true
  })

  _ = after.outputs.all_changes(before.outputs, (_, was, now) => {
    if was is some(output) { digests.add(output.file) }
    if now is some(output) { digests.add(output.file) }
    true
  })

  digests.keys().sorted()
}

fn State.is_in_step(self, digest: Str) -> Bool { @files.has(digest) == @is_used(digest) }

// Each answer that changed is one that a maintainer chose. No decision goes with a change to the
// tree.
inline fn is_as_decided(change: TreeChange, before: State, after: State, test: Str) -> Bool {
  decision = if has_same_nodes(before, after) { after.decisions.get(test) } else { none }
  match decision {
    none => has_same_answers(change, before, after, test)
    some(:accept(chosen, file)) => all_changed_answers(
      change,
      before,
      after,
      test,
      (id, answer) => { chosen.has(id) and answer == :file(file) },
    )
    some(:remove) =>
      all_changed_answers(change, before, after, test, (_, answer) => answer is :no_file)
    some(:rename(old_name, new_name)) => {
      is_named = test == old_name or test == new_name
      (is_named and is_renamed(change.after, before, after, old_name, new_name))
        or has_same_answers(change, before, after, test)
    }
  }
}

inline fn has_same_answers(change: TreeChange, before: State, after: State, test: Str) -> Bool {
  all_changed_answers(change, before, after, test, (_, _) => false)
}

// Asks about each platform that's in both trees and whose answer changed, with its new answer.
fn all_changed_answers(
  change: TreeChange,
  before: State,
  after: State,
  test: Str,
  is_allowed: pure fn(NodeId, Answer) -> Bool,
) -> Bool {
  claim if identical(change.before, tree_in(before.nodes))
      and identical(change.after, tree_in(after.nodes)) {
    result == every id, node in change.after.nodes {
      node.kind is :group
        or not change.before.nodes.has(id)
        or after.answer(test, id) == before.answer(test, id)
        or is_allowed(id, after.answer(test, id))
    }
  }

  was = inheritance.resolve(change.before, before.entries(test))
  now = inheritance.resolve(change.after, after.entries(test))
  change.after.platforms.all(place => {
    change.origins[place] is not some(origin)
      or now.at(place).answer == was.at(origin).answer
      or is_allowed(change.after.outline.ids[place], now.at(place).answer)
  })
}

fn is_renamed(tree: Tree, before: State, after: State, old_name: Str, new_name: Str) -> Bool {
  claim if identical(tree, tree_in(before.nodes)) and identical(tree, tree_in(after.nodes)) {
    result == moves_answers(before, after, old_name, new_name)
  }

  moved = inheritance.resolve(tree, before.entries(old_name))
  was = inheritance.resolve(tree, before.entries(new_name))
  now = inheritance.resolve(tree, after.entries(new_name))
  (old_name == new_name or not after.tests.has(old_name)) and tree.platforms.all(place => {
    answer = now.at(place).answer
    answer == moved.at(place).answer
      and (was.at(place).answer is :no_file or was.at(place).answer == answer)
  })
}

// The old name is left with nothing. Each platform gets under the new name what it got under the
// old one, and none loses a file that it had under the new one.
pub spec fn moves_answers(before: State, after: State, old_name: Str, new_name: Str) -> Bool {
  (old_name == new_name or after.tests.row(old_name) is none)
    and every id, node in tree_in(before.nodes).nodes {
      if node.kind is :platform {
        after.answer(new_name, id) == before.answer(old_name, id)
          and (before.answer(new_name, id) is :no_file
            or before.answer(new_name, id) == after.answer(new_name, id))
      }
    }
}

// Each platform that remains has the answer that it had, or the one that a maintainer chose for it.
// A change to the tree is never such a choice.
spec fn changes_only_as_decided(before: State, after: State, test: Str) -> Bool {
  every id, node in tree_in(before.nodes).nodes {
    if node.kind is :platform
        and after.nodes.row(id) is not none
        and after.answer(test, id) != before.answer(test, id) {
      identical(after.nodes, before.nodes) and match after.decisions.row(test) {
        some(:accept(chosen, file)) => chosen.has(id) and after.answer(test, id) == :file(file)
        some(:remove) => after.tests.row(test) is none
        some(:rename(old_name, new_name)) => (test == old_name or test == new_name)
          and moves_answers(before, after, old_name, new_name)
        none => false
      }
    }
  }
}

// A test that's rearranged has the fewest entries, and one that had the fewest still does.
spec fn stays_smallest(before: State, after: State, test: Str) -> Bool {
  if before.is_smallest(test) or is_rearranged(before, after, test) {
    after.is_smallest(test)
  } else {
    true
  }
}

// The same goes for ties. An earlier version may have stored a test that doesn't settle them this
// way, and that's allowed to stay until it's rearranged.
spec fn stays_settled(before: State, after: State, test: Str) -> Bool {
  if before.is_settled(test) or is_rearranged(before, after, test) {
    after.is_settled(test)
  } else {
    true
  }
}

// Its entries changed, or a node was removed or moved.
spec fn is_rearranged(before: State, after: State, test: Str) -> Bool {
  not identical(after.tests.row(test), before.tests.row(test)) or any id: Int {
    before.nodes.row(id) is some(was)
      and not (after.nodes.row(id) is some(now) and now.parent == was.parent)
  }
}

spec fn State.is_smallest(self, test: Str) -> Bool {
  row = @tests.row(test) else return true
  arrangement.is_within(tree_in(@nodes), row.entries)
    and arrangement.is_smallest(tree_in(@nodes), row.entries)
}

spec fn State.is_settled(self, test: Str) -> Bool {
  row = @tests.row(test) else return true
  @is_smallest(test) and arrangement.inherits_on_ties(tree_in(@nodes), row.entries)
}

spec fn State.has_sound_tree(self) -> Bool {
  tree = tree_in(@nodes)
  holds_tree(@nodes, tree) and tree.has_one_root() and tree.has_unique_names()
}

pub proof fn new_state_is_sound() {
  claim State {}.has_sound_tree() and State {}.has_needed_files()
}
