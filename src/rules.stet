// The rules that every change to the stored data has to pass.
part of state

pub State is saved_state.Stored {
  keeps_files = true

  fn rules(before: State, after: State, edit tx: Tx) {
    // A new table won't compile until it's listed here.
    State { nodes, tests, outputs, files, decisions: _ } = after
    by_maintainer = tx.role >= access.maintainer_role

    // Editing or removing a node would change what platforms inherit.
    only_grows = nodes.all_changes(before.nodes, (id, old_node, new_node) => {
      old_node is none
        and new_node is some(node)
        and 0 <= id < nodes.size()
        and (node.parent else -1) < id
    })

    kept_only_grows = tx.keeps_rule("the tree only grows, below the nodes that it has", only_grows)
    proved require kept_only_grows

    one_root = nodes.all_changes(before.nodes, (id, _, node) => id == 0 or node?.parent is not none)
    kept_one_root = tx.keeps_rule("the tree has one root", one_root)
    proved require kept_one_root

    // Requests and explanations identify a node by its name.
    unique_names = nodes.all_changes(before.nodes, (id, _, node) => {
      every earlier in 0..id { nodes.get(earlier)?.name != node?.name }
    })

    kept_unique_names = tx.keeps_rule("no two nodes have the same name", unique_names)
    proved require kept_unique_names

    kept_size = tx.keeps_rule(
      "the tree isn't over its limit",
      nodes.all_changes(before.nodes, (id, _, _) => id < max_nodes),
    )
    proved require kept_size

    tree_by_maintainer = nodes.all_changes(before.nodes, (_, _, _) => by_maintainer)
    kept_tree_by_maintainer =
      tx.keeps_rule("only a maintainer changes the tree", tree_by_maintainer)
    proved require kept_tree_by_maintainer

    tests_by_maintainer = tests.all_changes(before.tests, (_, _, _) => by_maintainer)
    kept_tests_by_maintainer =
      tx.keeps_rule("only a maintainer changes an expectation", tests_by_maintainer)
    proved require kept_tests_by_maintainer

    as_decided = tests.all_changes(before.tests, (test, _, _) => is_as_decided(before, after, test))
    kept_as_decided =
      tx.keeps_rule("an expectation changes only as a maintainer decided", as_decided)
    proved require kept_as_decided

    true_digests =
      files.all_changes(before.files, (digest, _, file) => file is none or file?.sha256 == digest)
    kept_true_digests = tx.keeps_rule("a file is stored under its own hash", true_digests)
    proved require kept_true_digests

    is_kept_if_used = files.all_changes(before.files, (digest, _, _) => after.is_in_step(digest))
      and tests.all_changes(before.tests, (_, was, now) => {
        [was, now].all(test => (test?.files() else []).all(digest => after.is_in_step(digest)))
      })
      and outputs.all_changes(before.outputs, (_, was, now) => {
        [was, now].all(output => output is not some(each) or after.is_in_step(each.file))
      })

    tx.guard_rule("a file is kept just as long as it's in use", is_kept_if_used)

    // These are proved of every route, and never run.
    if not tx.skips_proof {
      proved require if before.has_sound_tree() { after.has_sound_tree() }
      proved require if before.has_needed_files() { after.has_needed_files() }
      proved require every test: Text { keeps_answers(before, after, test) }
      proved require every test: Text { stays_smallest(before, after, test) }
      proved require every test: Text { stays_settled(before, after, test) }
    }
  }
}

fn State.is_in_step(self, digest: Str) -> Bool { @files.has(digest) == @is_used(digest) }

fn is_as_decided(before: State, after: State, test: Str) -> Bool {
  tree = after.tree()
  was = inheritance.resolve(tree, before.entries(test))
  now = inheritance.resolve(tree, after.entries(test))
  decision = after.decisions.get(test)
  every id, node in tree.nodes {
    node.kind is :group
      or now.at(tree.place(id)).answer == was.at(tree.place(id)).answer
      or now.at(tree.place(id)).answer == decision?.answer_for(id)
  }
}

// Whatever a change does to the tree or the entries, each platform has the answer that it had, or
// the one that a maintainer chose for it.
spec fn keeps_answers(before: State, after: State, test: Str) -> Bool {
  every id, node in tree_in(before.nodes).nodes {
    if node.kind is :platform and after.answer(test, id) != before.answer(test, id) {
      match after.decisions.row(test) {
        some(:accept(chosen, file)) => chosen.has(id) and after.answer(test, id) == :file(file)
        some(:remove) => after.tests.row(test) is none
        none => false
      }
    }
  }
}

// A test whose entries change has the fewest, and one that had the fewest still does.
spec fn stays_smallest(before: State, after: State, test: Str) -> Bool {
  if before.is_smallest(test) or is_rearranged(before, after, test) {
    after.is_smallest(test)
  } else {
    true
  }
}

// The same goes for ties. An earlier version may have stored a test that doesn't settle them this
// way, and that's allowed to stay until its entries change.
spec fn stays_settled(before: State, after: State, test: Str) -> Bool {
  if before.is_settled(test) or is_rearranged(before, after, test) {
    after.is_settled(test)
  } else {
    true
  }
}

spec fn is_rearranged(before: State, after: State, test: Str) -> Bool {
  not identical(after.tests.row(test), before.tests.row(test))
}

spec fn State.is_smallest(self, test: Str) -> Bool {
  row = @tests.row(test) else return true
  arrangement.is_within(tree_in(@nodes), row.entries)
    and arrangement.is_smallest(tree_in(@nodes), row.entries)
}

spec fn State.is_settled(self, test: Str) -> Bool {
  row = @tests.row(test) else return true
  @is_smallest(test) and arrangement.inherits_on_ties(tree_in(@nodes), row.entries)
}

spec fn State.has_sound_tree(self) -> Bool {
  tree = tree_in(@nodes)
  holds_tree(@nodes, tree) and tree.has_one_root() and tree.has_unique_names()
}

pub proof fn new_state_is_sound() {
  claim State {}.has_sound_tree() and State {}.has_needed_files()
}
