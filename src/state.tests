// These tests break, on purpose, each rule that `State.rules` checks at run time. The routes never
// do, so nothing else would notice if a rule were weakened or removed.

import ./samples { group, platform }

const machine = 0
const maintainer = access.maintainer_role

fn file(contents: Str) -> File { attachments.fake_file(contents) }
fn digest(contents: Str) -> Digest { file(contents).sha256 }
fn any_tx() -> Tx { saved_state.fake_tx("bot", Moment.epoch()) }

fn upload(edit state: State, test: Str, id: NodeId, contents: Str) {
  _ = state.record_output(any_tx(), state.tree(), test, id, file(contents))
}

fn accept(edit state: State, chosen: [NodeId], contents: Str) {
  state.accept(state.tree(), "t", chosen, digest(contents))
}

// Linux is the root, and Android inherits from it. Both expect "old" of test "t", and Android has
// produced "new".
fn sample() -> State {
  var state = State {}
  state.nodes.insert(0, platform("linux", none))
  state.nodes.insert(1, platform("android", 0))
  upload(edit state, "t", 0, "old")
  accept(edit state, [0, 1], "old")
  upload(edit state, "t", 1, "new")
  state
}

// Returns the name of the rule that this edit of the sample breaks, or "" if there's none.
fn broken_rule(role: Int, make_edit: fn(edit State)) -> Text {
  broken_in(sample(), role, make_edit)
}

fn broken_in(before: State, role: Int, make_edit: fn(edit State)) -> Text {
  var after = copy before, tx = saved_state.fake_tx("ann", Moment.epoch(), role)
  make_edit(edit after)
  saved_state.run_rules(before, after, edit tx)
  if tx.broken_rule is some(rule) { "{rule.text()}" } else { "" }
}

test "every node's parent exists, and there's no cycle" {
  rule = "every node's parent exists, and there's no cycle"
  expect broken_rule(maintainer, state => state.nodes.put(2, platform("mac", 0))) == ""
  expect broken_rule(maintainer, state => state.nodes.put(2, platform("mac", each(2, 3)))) == rule
  expect broken_rule(maintainer, state => state.nodes.put(0, platform("linux", 1))) == rule
  expect broken_rule(maintainer, state => state.nodes.remove(0)) == rule
}

test "a new node comes last, and a node keeps its kind" {
  rule = "a new node comes last, and a node keeps its kind"
  expect broken_rule(maintainer, state => state.nodes.put(0, group("linux", none))) == rule

  var before = sample()
  before.nodes.put(3, platform("windows", 0))
  expect broken_in(before, maintainer, state => state.nodes.put(2, platform("mac", 0))) == rule
  expect broken_in(before, maintainer, state => state.nodes.put(4, platform("mac", 0))) == ""
}

test "the tree has one root" {
  rule = "the tree has one root"
  expect broken_rule(maintainer, state => state.nodes.put(2, platform("mac", none))) == rule
  expect broken_rule(maintainer, state => state.nodes.put(1, platform("android", none))) == rule
}

test "an output waits only on a node that exists" {
  rule = "an output waits only on a node that exists"
  output = sample().outputs.get(("t", 1)) else panic("the sample has it")
  expect broken_rule(machine, state => state.outputs.put(("t", 2), output)) == rule
  expect broken_rule(maintainer, state => state.nodes.remove(1)) == rule
}

test "reshaping the tree changes no platform's file" {
  rule = "reshaping the tree changes no platform's file"

  // Android becomes the root, so it no longer inherits from Linux.
  expect broken_rule(maintainer, state => turn_over(edit state)) == rule
  expect broken_rule(maintainer, state => {
    turn_over(edit state)
    put_entries(edit state, "t", [(1, "old")])
  }) == ""

  // Not even an acceptance allows it.
  expect broken_rule(maintainer, state => {
    turn_over(edit state)
    accept(edit state, [0, 1], "new")
  }) == rule

  expect broken_rule(maintainer, state => {
    turn_over(edit state)
    for test in ["t", "other"] { put_entries(edit state, test, [(1, "old")]) }
  }) == "an expectation changes only as a maintainer decided"
}

fn turn_over(edit state: State) {
  state.nodes.put(0, platform("linux", 1))
  state.nodes.put(1, platform("android", none))
}

test "no two nodes have the same name, even if they're added together" {
  rule = "no two nodes have the same name"
  expect broken_rule(maintainer, state => state.nodes.put(2, platform(each("linux", "android"), 1)))
    == rule
  expect broken_rule(maintainer, state => {
    for id in 2..4 { state.nodes.put(id, platform("mac", 0)) }
  }) == rule

  expect broken_rule(maintainer, state => state.nodes.put(1, platform("linux", 0))) == rule
  expect broken_rule(maintainer, state => state.nodes.put(1, platform("phone", 0))) == ""
}

fn grow_to(edit state: State, size: Int) {
  for id in state.nodes.size()..size { state.nodes.put(id, platform("n{id}", 0)) }
}

test "the tree has at most 1,000 nodes" {
  expect broken_rule(maintainer, state => grow_to(edit state, 1_000)) == ""
  expect broken_rule(maintainer, state => grow_to(edit state, 1_001))
    == "the tree isn't over its limit"
}

test "only a maintainer changes the tree" {
  expect broken_rule(machine, state => state.nodes.put(2, platform("mac", 0)))
    == "only a maintainer changes the tree"
}

test "a file is stored under its own hash" {
  expect broken_rule(machine, state => state.files.put(digest("new"), file("forged")))
    == "a file is stored under its own hash"
}

test "a file is kept just as long as it's in use" {
  rule = "a file is kept just as long as it's in use"
  expect broken_rule(machine, state => upload(edit state, "t", 1, "newer")) == ""
  expect broken_rule(machine, state => state.files.remove(digest("new"))) == rule
  expect broken_rule(machine, state => state.files.remove(digest("old"))) == rule
  expect broken_rule(maintainer, state => {
    state.decide("t", :remove)
    state.tests.remove("t")
  }) == rule

  expect broken_rule(maintainer, state => accept(edit state, [0], "never uploaded")) == rule
  expect broken_rule(machine, state => state.outputs.remove(("t", 1))) == rule
  expect broken_rule(machine, state => state.files.put(digest("spare"), file("spare"))) == rule
}

test "the same bytes are stored once" {
  var state = sample()
  count = state.files.size()
  upload(edit state, "other", 0, "new")
  expect state.files.size() == count
}

test "only a maintainer changes an expectation" {
  expect broken_rule(maintainer, state => accept(edit state, [0, 1], "new")) == ""
  expect broken_rule(machine, state => accept(edit state, [0, 1], "new"))
    == "only a maintainer changes an expectation"
}

fn put_entries(edit state: State, test: Str, pairs: [(NodeId, Str)]) {
  entries = Map.of(pairs, ((id, contents)) => (id, Answer.file(digest(contents))))
  state.tests.put(test, Test { entries })
}

test "an expectation changes only as a maintainer decided" {
  rule = "an expectation changes only as a maintainer decided"

  // Android inherits the file that was accepted for Linux alone.
  expect broken_rule(maintainer, state => {
    accept(edit state, [0], "new")
    put_entries(edit state, "t", [(0, "new")])
  }) == rule

  // Linux gets another file than the one that was accepted.
  expect broken_rule(maintainer, state => {
    accept(edit state, [0], "old")
    put_entries(edit state, "t", [(0, "new"), (1, "old")])
  }) == rule

  // Another test gets the file too.
  expect broken_rule(maintainer, state => {
    accept(edit state, [0, 1], "new")
    put_entries(edit state, "other", [(0, "new")])
  }) == rule

  // A removal gives a platform a file.
  expect broken_rule(maintainer, state => {
    state.decide("t", :remove)
    put_entries(edit state, "t", [(1, "new")])
  }) == rule

  // A node is added in the same change.
  expect broken_rule(maintainer, state => {
    state.nodes.put(2, platform("mac", 0))
    accept(edit state, [0], "new")
  }) == rule

  // The sample's own acceptance named Android, but that allows nothing more.
  expect broken_rule(maintainer, state => put_entries(edit state, "t", [(0, "old"), (1, "new")]))
    == rule
  expect broken_rule(maintainer, state => state.tests.remove("t")) == rule

  expect broken_rule(maintainer, state => accept(edit state, [0], "new")) == ""
  expect broken_rule(maintainer, state => { _ = state.remove_test("t") }) == ""
}

// Records a rename of "t" to "u", and gives "u" these entries.
fn rename_by_hand(edit state: State, pairs: [(NodeId, Str)]) {
  state.decide("t", :rename("t", "u"))
  state.tests.remove("t")
  put_entries(edit state, "u", pairs)
}

test "a rename moves every platform's answer, and does nothing else" {
  rule = "an expectation changes only as a maintainer decided"
  expect broken_rule(maintainer, state => rename_by_hand(edit state, [(0, "old")])) == ""
  expect broken_rule(machine, state => rename_by_hand(edit state, [(0, "old")]))
    == "only a maintainer changes an expectation"

  // Linux's file is dropped on the way, or Android gets another.
  expect broken_rule(maintainer, state => rename_by_hand(edit state, [(1, "old")])) == rule
  expect broken_rule(maintainer, state => rename_by_hand(edit state, [(0, "old"), (1, "new")]))
    == rule

  // The files arrive nowhere, stay under the old name, or reach a third test too.
  expect broken_rule(maintainer, state => {
    rename_by_hand(edit state, [(0, "old")])
    state.tests.remove("u")
  }) == rule

  expect broken_rule(maintainer, state => {
    rename_by_hand(edit state, [(0, "old")])
    put_entries(edit state, each("t", "other"), [(0, "old")])
  }) == rule
}

test "a rename replaces no file under the new name, and allows no later change" {
  rule = "an expectation changes only as a maintainer decided"
  var before = sample()
  put_entries(edit before, "u", [(1, "new")])
  expect broken_in(before, maintainer, state => rename_by_hand(edit state, [(0, "old")])) == rule
  put_entries(edit before, "u", [(1, "old")])
  expect broken_in(before, maintainer, state => rename_by_hand(edit state, [(0, "old")])) == ""

  rename_by_hand(edit before, [(0, "old")])
  expect broken_in(before, maintainer, state => state.tests.remove("u")) == rule
  expect broken_in(before, maintainer, state => put_entries(edit state, "t", [(0, "old")])) == rule
}
