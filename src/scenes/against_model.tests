// Takes generated steps on the server and on a plain model of it, and compares the two after each.
import json
import server/scenarios { Reply, anonymous, kill, start }
import /src/main { with_server }
import /src/model
import /src/samples
import /src/tree
import ./support/reading { expected, lineage, listed, served_explanation, snapshot }
import ./support/requests {
  accept, add_node, add_nodes, digest, is_refused, maintainer, rename_test, tally, upload,
}

with scenarios

type Contents = red | green | blue

// The tests share their three files, and one's name begins with the other's.
table Subject | test: Str {
  outer       | "t"
  inner       | "t/u"
}

type Action =
  | grow(parent: u8, is_group: Bool)
  | produce(subject: Subject, node: u8, contents: Contents)
  | approve(subject: Subject, nodes: u8, contents: Contents)
  | remove(subject: Subject)
  | rename(from: Subject, to: Subject)
  | retire(node: u8)
  | patch(node: u8, name: u8?, parent: u8?)
  | crash

type Actions = List<Action> where it.size <= 30

// What SPEC.md says that the server knows of one test, with no thought for entries. Each list has a
// place for each node, and "" is no file.
pub data Known { test: Text, expected: List<Text>, waiting: List<Text> }

pub fn Known.empty(test: Str, size: Size) -> Known {
  Known { test, expected: List.filled(size, ""), waiting: List.filled(size, "") }
}

fn Known.has(self, contents: Contents) -> Bool { (@waiting + @expected).has(contents.name) }

// Names come from a small set, so that they clash, and are used again once they're free.
fn node_name(pick: Int) -> Text { "n{pick % 10}" }

// `tests` has a place for each Subject.
data World { nodes: List<tree.Node>, tests: List<Known> }

// Gives the server these nodes too.
fn World.start(nodes: [tree.Node]) -> World {
  add_nodes(nodes)
  World { nodes, tests: Subject.all.map(subject => Known.empty(subject.test, nodes.size)) }
}

fn four_nodes() -> List<tree.Node> {
  [
    samples.group("n0", none),
    samples.platform("n1", 0),
    samples.platform("n2", 0),
    samples.platform("n3", 1),
  ]
}

fn World.act(edit self, action: Action) {
  match action {
    :grow(pick, is_group) => {
      if @nodes.size == 8 { return }  // The model tries every arrangement.
      name = List
          .filled_by(10, number => node_name(number))
          .first_where(each => not @nodes.any(node => node.name == each))
        else panic("one is free")
      parent = Int(pick) % @nodes.size
      node = if is_group { samples.group(name, parent) } else { samples.platform(name, parent) }
      for edit known in @tests {
        entries = model.arrangement(@nodes, known.expected)
        known.expected.push(if is_group { "" } else { model.received(@nodes, entries, parent) })
        known.waiting.push("")
      }

      expect add_node(name, @nodes[parent].name, node.kind.name).status() == 201
      @nodes.push(node)
    }
    :produce(subject, pick, contents) => {
      id = Int(pick) % @nodes.size
      reply = upload(@nodes[id].name, subject.test, contents.name)
      if @nodes[id].kind is :group {
        expect reply.status() == 409
        return
      }

      edit known = @tests[Int(subject)]
      matches = known.expected[id] == contents.name
      expect reply.json_at("matches") == "{matches}"
      known.waiting[id] = if matches { "" } else { contents.name }
    }
    :approve(subject, bits, contents) => {
      chosen = @platform_ids().filter(id => (bits >> id) & 1 == 1)
      if chosen.is_empty() { return }
      reply = accept(subject.test, contents.name, chosen.map(id => @nodes[id].name[..]))
      edit known = @tests[Int(subject)]
      expect reply.status() == if known.has(contents) { 200 } else { 409 }
      if not known.has(contents) { return }
      for id in chosen {
        known.expected[id] = contents.name
        if known.waiting[id] == contents.name { known.waiting[id] = "" }
      }
    }
    :remove(subject) => {
      is_known = Contents.all.any(contents => @tests[Int(subject)].has(contents))
      expect maintainer().delete("/tests/{subject.test}").status()
        == if is_known { 204 } else { 404 }
      @tests[Int(subject)] = Known.empty(subject.test, @nodes.size)
    }
    :rename(from, to) => @rename(from, to)
    :retire(pick) => if @nodes.size > 1 { @retire(Int(pick) % @nodes.size) }
    :patch(pick, name, parent) => if name is not none or parent is not none {
      @patch(
        Int(pick) % @nodes.size,
        name.map(number => node_name(Int(number))),
        parent.map(number => Int(number) % @nodes.size),
      )
    }
    :crash => {
      kill()
      start([])
    }
  }
}

fn World.rename(edit self, from: Subject, to: Subject) {
  reply = rename_test(from.test, to.test)
  (moved, present) = (copy @tests[Int(from)], copy @tests[Int(to)])
  if moved.expected.all(contents => contents == "") {
    expect reply.status() == 404
    return
  }

  if @platform_ids()
      .any(id => present.expected[id] != "" and present.expected[id] != moved.expected[id]) {
    expect is_refused(reply, 409, "name_taken")
    return
  }

  expect reply.status() == 200 and reply.body == anonymous().get("/tests/{to.test}").body
  @tests[Int(from)] = Known.empty(from.test, @nodes.size)
  @tests[Int(to)] = Known { ..moved, test: to.test }

  // What waited under the new name is now uploaded again.
  for id, contents in present.waiting {
    if contents != "" {
      @tests[Int(to)].waiting[id] = if contents == moved.expected[id] { "" } else { contents }
    }
  }
}

// How many entries each test has.
fn World.entry_counts(self) -> List<Int> {
  @tests.map(known => model.arrangement(@nodes, known.expected).count(entry => entry is not none))
}

// Makes a request as a dry run and then for real, and returns the one reply that both get.
fn rehearse(method: Str, name: Str, body: Str) -> Reply {
  before = snapshot()
  dry = maintainer().call(method, "/platforms/{name}?dry_run=true", body)
  expect snapshot() == before
  reply = maintainer().call(method, "/platforms/{name}", body)
  expect (reply.status(), reply.body) == (dry.status(), dry.body)
  reply
}

fn World.retire(edit self, id: Size) {
  reply = rehearse("DELETE", @nodes[id].name, "")
  parent = @nodes[id].parent
  if parent is none and @nodes.count(node => node.parent == id) > 1 {
    expect is_refused(reply, 409, "needs_root")
    return
  }

  before = @entry_counts()
  outputs = @tests.count(known => known.waiting[id] != "")
  _ = @nodes.remove(id)
  for edit node in @nodes {
    if node.parent == id { node.parent = parent }
    if node.parent is some(above) and above > id { node.parent = above - 1 }
  }

  for edit known in @tests {
    _ = known.expected.remove(id)
    _ = known.waiting.remove(id)
  }

  after = @entry_counts()
  dropped = before.count(count => count > 0) - after.count(count => count > 0)
  expect tally(reply) == [before.sum(), after.sum(), dropped, outputs]
}

fn World.patch(edit self, id: Size, name: Text?, parent: Size?) {
  body = json.object().put("name", name).put("parent", parent.map(at => copy @nodes[at].name))
  reply = rehearse("PATCH", @nodes[id].name, body.finish())
  if name != @nodes[id].name and @nodes.any(node => node.name == name) {
    expect is_refused(reply, 409, "name_taken")
    return
  }

  if parent is some(above) and model.line_of(@nodes, above).has(id) {
    expect is_refused(reply, 409, "cycle")
    return
  }

  before = @entry_counts()
  if name is some(new_name) { @nodes[id].name = new_name }
  if parent is not none { @nodes[id].parent = parent }
  expect tally(reply) == [before.sum(), @entry_counts().sum(), 0, 0]
}

fn World.platform_ids(self) -> List<Int> {
  List.filled_by(@nodes.size, id => id).filter(id => @nodes[id].kind is :platform)
}

fn contents_of(hash: Str?) -> Text {
  given = hash else return ""
  (Contents.all.first_where(each => digest(each.name) == given) else panic("an unknown hash")).name
}

fn World.expect_server_agrees(self) {
  expect lineage()
    == @nodes.map(node => "{node.name} {node.parent.map(id => copy @nodes[id].name) else "null"}")

  var summaries = List<Text>(), outputs = List<Text>()
  for known in @tests {
    entries = model.arrangement(@nodes, known.expected)
    @expect_test_agrees(known, entries)
    count = entries.count(entry => entry is not none)
    if count > 0 { summaries.push("{known.test} {count}") }
    for id, contents in known.waiting {
      if contents != "" {
        outputs.push("{known.test} {@nodes[id].name} {digest(contents)}")
      }
    }
  }

  expect listed("/tests", "tests", ["test", "entry_count"]) == summaries
  expect listed("/actual", "outputs", ["test", "platform", "sha256"]) == outputs

  // A file is stored once, for as long as any test has it.
  expect scenarios.stored_rows("files").size
    == Contents.all.count(contents => @tests.any(known => known.has(contents)))
}

fn World.expect_test_agrees(self, known: Known, entries: [Text?]) {
  for id in @platform_ids() {
    expect expected(@nodes[id].name, known.test) == known.expected[id]
    expect model.received(@nodes, entries, id) == known.expected[id]
    waiting = anonymous().get("/actual/{@nodes[id].name}/{known.test}")
    expect (if waiting.status() == 404 { "" } else { waiting.body }) == known.waiting[id]
  }

  served = served_explanation(known.test)
  expect (served is none) == entries.all(entry => entry is none)
  told = served else return
  expect told.entries.map(entry => "{entry.at} {contents_of(entry.sha256)}")
    == List
      .filled_by(@nodes.size, id => id)
      .filter_map(id => entries[id].map(contents => "{@nodes[id].name} {contents}"))
  expect told.platforms.map(
    origin => "{origin.platform} {contents_of(origin.sha256)} {origin.from else ""}"
  )
    == @platform_ids()
      .map(id => "{@nodes[id].name} {known.expected[id]} {model.source(@nodes, entries, id)}")
}

test "the server agrees with a plain list of what each platform expects" (actions: Actions) {
  set_time_limit(5m)
  with_server(() => {
    var world = World.start(four_nodes())

    // With something to accept from the start, more of the actions do something. Only green is
    // shared at first, so the others show that one test can't accept another's file.
    for contents in Contents.all { world.act(:produce(:outer, u8(Int(contents) + 1), contents)) }
    world.act(:produce(:inner, 1, :green))
    for action in actions {
      world.act(action)
      world.expect_server_agrees()
    }
  })
}

type Reshaping = retire(node: u8) | move(node: u8, parent: u8)
type Reshapings = List<Reshaping> where it.size <= 8

// Few drawn actions accept anything, so here every platform starts with a drawn answer.
test "the server agrees with that list as a full tree is reshaped" (
  parents: [u8; 6],
  files: [[Contents?; 2]; 7],
  groups: u8,
  steps: Reshapings,
) {
  set_time_limit(5m)
  with_server(() => {
    var world = World.start([samples.group("n0", none)])
    for at, parent in parents { world.act(:grow(parent, (groups >> at) & 1 == 1)) }
    for id in world.platform_ids() {
      for subject in Subject.all {
        contents = files[id][Int(subject)] else continue
        world.act(:produce(subject, u8(id), contents))
        world.act(:approve(subject, u8(1) << id, contents))
      }

      world.act(:produce(:outer, u8(id), :red))
    }

    for step in steps {
      world.act(match step {
        :retire(node) => :retire(node)
        :move(node, parent) => :patch(node, none, parent)
      })

      world.expect_server_agrees()
    }
  })
}

// What one platform has of each Subject.
data Holding { expected: [Contents?; 2], waiting: [Contents?; 2] }

// Here the outer test starts with drawn files, and the inner one has some only if `is_taken`.
test "the server agrees with that list as tests with files and outputs are renamed" (
  platforms: [Holding; 3],
  is_taken: Bool,
  later: [(Subject, Subject); 2],
) {
  set_time_limit(5m)
  with_server(() => {
    var world = World.start(four_nodes())
    for at, held in platforms {
      id = u8(at + 1)
      for subject in Subject.all {
        if held.expected[Int(subject)] is some(contents) and (is_taken or subject is :outer) {
          world.act(:produce(subject, id, contents))
          world.act(:approve(subject, u8(1) << id, contents))
        }

        if held.waiting[Int(subject)] is some(contents) {
          world.act(:produce(subject, id, contents))
        }
      }
    }

    for (from, to) in [(Subject.outer, Subject.inner), later[0], later[1]] {
      world.act(:rename(from, to))
      world.expect_server_agrees()
    }
  })
}
