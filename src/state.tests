// These tests break each rule in `State.rules` on purpose. The routes never do, so nothing else
// would notice if a rule were weakened or removed.

import ./samples { platform }

const machine = 0
const maintainer = access.maintainer_role

// Linux is the root, and Android inherits from it.
fn sample() -> State {
  var state = State {}
  state.nodes.insert(0, platform("linux", none))
  state.nodes.insert(1, platform("android", 0))
  state
}

// Returns the name of the rule that this edit of the sample breaks, or "" if there's none.
fn broken_rule(role: Int, make_edit: fn(edit State)) -> Text {
  before = sample()
  var after = copy before, tx = saved_state.fake_tx("ann", Moment.epoch(), role)
  make_edit(edit after)
  saved_state.run_rules(before, after, edit tx)
  if tx.broken_rule is some(rule) { "{rule.text()}" } else { "" }
}

test "the tree only grows" {
  rule = "the tree only grows, below the nodes that it has"
  expect broken_rule(maintainer, state => state.nodes.put(2, platform("mac", 0))) == ""
  expect broken_rule(maintainer, state => state.nodes.put(2, platform("mac", 2))) == rule
  expect broken_rule(maintainer, state => state.nodes.put(3, platform("mac", 0))) == rule
  expect broken_rule(maintainer, state => state.nodes.put(1, platform("android", none))) == rule
  expect broken_rule(maintainer, state => state.nodes.remove(1)) == rule
}

test "only a maintainer changes the tree" {
  expect broken_rule(machine, state => state.nodes.put(2, platform("mac", 0)))
    == "only a maintainer changes the tree"
}
