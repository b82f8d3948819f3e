// The stored data, and the rules that every change to it has to pass.
import server/attachments { File }
import server/saved_state { Tx }
import server/store
import ./access
import ./arrangement
import ./inheritance { Answer, Digest, Entries, answer_at }
import ./tree { Node, NodeId, Tree }

pub type TestName = Text
  where is_test_name(it), "must be 1 to 1,000 bytes, with no control characters"

fn is_test_name(text: Str) -> Bool {
  1 <= text.size <= 1_000 and text.bytes.all(byte => byte >= ' ' and byte != 127)
}

// What a test last produced on a platform, while that waits for a maintainer.
pub data Output { file: Digest, uploaded_by: Text, uploaded_at: Moment }

// A test that has an accepted file on some platform.
pub data Test { entries: Entries }

fn Test.files(self) -> List<Digest> { @entries.filter_map((_, answer) => answer.digest()) }

pub type State {
  // By id, from 0 with no gaps.
  pub nodes: store.Table<Int, Node> = store.Table(),

  // By name.
  pub readonly tests: store.Table<Text, Test, store.InMemory, TestIndexes> = store.Table(),

  // By test and platform.
  pub readonly outputs: store.Table<(Text, Int), Output, store.InMemory, OutputIndexes> =
    store.Table(),

  // By hash, so that the same bytes are stored only once.
  files: store.Table<Digest, File> = store.Table(),
}

pub State is store.Tables

pub data TestIndexes { file: store.Index<Digest> }

TestIndexes is store.Indexes<Text, Test> {
  fn add_keys(edit self, _name: Text, test: Test) {
    for digest in test.files() { @file.add(digest) }
  }
}

pub data OutputIndexes { file: store.Index<Digest> }

OutputIndexes is store.Indexes<(Text, Int), Output> {
  fn add_keys(edit self, _key: (Text, Int), output: Output) { @file.add(output.file) }
}

pub const database = saved_state.Database<State>.new()

pub fn State.tree(self) -> Tree { Tree { nodes: @nodes.all().values() } }

pub fn State.file(self, digest: Str) -> File {
  @files.get(digest) else panic("the rules keep every file that's in use")
}

pub fn State.entries(self, test: Str) -> Entries { @tests.get(test)?.entries else Entries() }

pub fn State.expected(self, test: Str, platform: NodeId) -> Answer {
  claim result == answer_at(@tree(), @entries(test), platform)

  inheritance.resolve(@tree(), @entries(test))[platform].answer
}

// Returns whether the output is what the platform expects. If not, it's kept for review. Either way
// it replaces the platform's last one.
pub fn State.record_output(edit self, tx: Tx, test: Str, platform: NodeId, file: File) -> Bool {
  is_expected = @expected(test, platform) == :file(file.sha256)
  replaced = @outputs.get((test, platform))
  if is_expected {
    @outputs.remove((test, platform))
  } else {
    if not @files.has(file.sha256) { @files.insert(file.sha256, file) }
    output = Output { file: file.sha256, uploaded_by: tx.user_id, uploaded_at: tx.now }
    @outputs.put((test, platform), output)
  }

  if replaced is some(earlier) { @free_if_unused(earlier.file) }
  is_expected
}

// The files that a test expects or that wait for review, on any platform. Only these can be
// accepted.
pub fn State.files_of(self, test: Str) -> List<Digest> {
  waiting = @outputs.all().under(test).values().map(output => copy output.file)
  waiting + (@tests.get(test)?.files() else [])
}

// Makes `file` what the chosen platforms expect, and rearranges the test's entries.
pub fn State.accept(edit self, tree: Tree, test: Str, chosen: [NodeId], file: Digest) {
  claim @tests.differs_only_at(old @tests, test)
  claim arrangement.is_smallest(tree, @entries(test))
  claim arrangement.inherits_on_ties(tree, @entries(test))
  claim every id, node in tree.nodes {
    if node.kind is :platform {
      answer_at(tree, @entries(test), id)
        == if chosen.has(id) { :file(file) } else { answer_at(tree, (old self).entries(test), id) }
    }
  }

  before = Test { entries: @entries(test) }
  @tests.put(test, Test { entries: arrangement.accept(tree, before.entries, chosen, file) })
  for platform in chosen {
    if @outputs.get((test, platform))?.file == file { @outputs.remove((test, platform)) }
  }

  for digest in before.files() { @free_if_unused(digest) }
}

// Removes a test's entries and its waiting outputs. Returns false if it had neither.
pub fn State.remove_test(edit self, test: Str) -> Bool {
  digests = @files_of(test)
  @tests.remove(test)
  _ = @outputs.remove_range(:under(test))
  for digest in digests { @free_if_unused(digest) }
  not digests.is_empty()
}

fn State.is_used(self, digest: Str) -> Bool {
  @tests.count_by(it => it.file, digest) > 0 or @outputs.count_by(it => it.file, digest) > 0
}

fn State.free_if_unused(edit self, digest: Str) {
  if not @is_used(digest) { @files.remove(digest) }
}

pub State is saved_state.Stored {
  keeps_files = true

  fn rules(before: State, after: State, edit tx: Tx) {
    // A new table won't compile until it's listed here.
    State { nodes, tests, outputs, files } = after
    by_maintainer = tx.role >= access.maintainer_role

    // Editing or removing a node would change what platforms inherit.
    only_grows = nodes.all_changes(before.nodes, (id, old_node, new_node) => {
      old_node is none
        and new_node is some(node)
        and 0 <= id < nodes.size()
        and (node.parent else -1) < id
    })

    tx.guard_rule("the tree only grows, below the nodes that it has", only_grows)
    tx.guard_rule(
      "only a maintainer changes the tree",
      nodes.all_changes(before.nodes, (_, _, _) => by_maintainer),
    )

    tx.guard_rule(
      "only a maintainer changes an expectation",
      tests.all_changes(before.tests, (_, _, _) => by_maintainer),
    )

    true_digests =
      files.all_changes(before.files, (digest, _, file) => file is none or file?.sha256 == digest)
    tx.guard_rule("a file is stored under its own hash", true_digests)

    is_kept_if_used = files.all_changes(before.files, (digest, _, _) => after.is_in_step(digest))
      and tests.all_changes(before.tests, (_, was, now) => {
        [was, now].all(test => (test?.files() else []).all(digest => after.is_in_step(digest)))
      })
      and outputs.all_changes(before.outputs, (_, was, now) => {
        [was, now].all(output => output is not some(each) or after.is_in_step(each.file))
      })

    tx.guard_rule("a file is kept just as long as it's in use", is_kept_if_used)
  }
}

fn State.is_in_step(self, digest: Str) -> Bool { @files.has(digest) == @is_used(digest) }
