// The stored data, and the ways in which it can change.
part rules, renaming, reshaping, proofs/state

import json { Json }
import server/attachments { File }
import server/saved_state { Tx }
import server/store
import ./access
import ./arrangement
import ./inheritance { Answer, Digest, Entries, answer_at, holds_file }
import ./tree { Name, Node, NodeId, Tree, TreeChange, max_nodes }

// What a test last produced on a platform, while that waits for a maintainer.
pub data Output { file: Digest, uploaded_by: Text, uploaded_at: Moment }

// A test that has an accepted file on some platform.
pub data Test { entries: Entries }

fn Test.files(self) -> List<Digest> {
  claim every digest: Digest { result.has(digest) == holds_file(@entries, digest) }

  @entries.filter_map((_, answer) => answer.digest())
}

// What a maintainer asked to have done to a test.
type Decision =
  | accept(chosen: List<NodeId>, file: Digest)
  | remove
  | rename(old_name: Text, new_name: Text)

pub type State {
  // By id.
  pub nodes: store.Table<Int, Node> = store.Table(),

  // By name.
  pub readonly tests: store.Table<Text, Test, store.InMemory, TestIndexes> = store.Table(),

  // By test and platform.
  pub readonly outputs: store.Table<(Text, Int), Output, store.InMemory, OutputIndexes> =
    store.Table(),

  // By hash, so that the same bytes are stored only once.
  files: store.Table<Digest, File> = store.Table(),

  // Only the latest one, by its test's name, or both names for a rename. The rules can't see a
  // request, so this tells them whose expectations may change.
  decisions: store.Table<Text, Decision, store.Unsaved> = store.Table(),
}

pub State is store.Tables

pub data TestIndexes { file: store.Index<Digest> }

TestIndexes is store.Indexes<Text, Test> {
  fn add_keys(edit self, _name: Text, test: Test) {
    claim every digest: Digest {
      @file.has(digest) == ((old @file).has(digest) or holds_file(test.entries, digest))
    }

    for digest in test.files() { @file.add(digest) }
  }
}

pub data OutputIndexes { file: store.Index<Digest> }

OutputIndexes is store.Indexes<(Text, Int), Output> {
  fn add_keys(edit self, _key: (Text, Int), output: Output) { @file.add(output.file) }
}

pub const database = saved_state.Database<State>.new()

pub fn State.tree(self) -> Tree {
  claim holds_tree(@nodes, result)
  claim identical(result, tree_in(@nodes))

  read_tree(@nodes) else panic("the rules keep the nodes in a tree")
}

pub type Nodes = store.Table<Int, Node>

fn read_tree(table: Nodes) -> Tree? {
  claim if result is some(tree) { holds_tree(table, tree) }

  var nodes = Map<NodeId, Node>()
  nodes.reserve(table.size())
  rows = table.all().to_list()
  spec listed = rows
  for done, (key, node) in take rows {
    invariant nodes.size == done
    invariant every row in listed[..done] { NodeId.of(row.0) is not none }
    invariant every id: NodeId {
      nodes.get(id) == if listed[..done].any(row => row.0 == id) { table.row(id) } else { none }
    }

    nodes[try NodeId.of(key)] = node
  }

  Tree.of(nodes)
}

pub spec fn holds_tree(table: Nodes, tree: Tree) -> Bool {
  tree.nodes.size == table.size()
    and (every id: NodeId { table.row(id) == tree.nodes.get(id) })
    and every key: Int { table.row(key) is none or NodeId.of(key) is not none }
}

// The tree that a table holds. It's empty if the rows don't make one, and then `State.tree` panics.
pub spec fn tree_in(table: Nodes) -> Tree {
  // The rules need a value for every table, and can't see that there is one if this is `opaque`.
  if not (read_tree(table) returns _) { return Tree.empty() }
  read_tree(table) else Tree.empty()
}

pub fn State.add_node(edit self, tree: Tree, take node: Node) {
  proved require identical(tree, tree_in(@nodes)), holds_tree(@nodes, tree)
  proved require node.parent is not some(parent) or tree.nodes.has(parent)
  spec id = tree.next_id()
  claim holds_tree(@nodes, tree_in(@nodes))
  claim @nodes.row(id) == node and @nodes.differs_only_at(old @nodes, id)
  claim every test: Text {
    stays_smallest(old self, self, test) and stays_settled(old self, self, test)
  }

  claim every test: Text {
    every other, _ in tree.nodes { @answer(test, other) == (old self).answer(test, other) }
  }

  // The new node starts with what its parent has.
  claim every test: Text {
    if (old self).is_smallest(test) and node.parent is some(parent) {
      @answer(test, id) == (old self).answer(test, parent)
    }
  }

  @nodes.insert(tree.next_id(), copy node)
  _ = @tree()  // Only building the tree shows the proofs that it is one.
  proof adding_or_renaming_keeps_tests(old self, self)
  prove every test: Text {
    if (old self).is_smallest(test) and node.parent is some(parent) {
      tree.nodes.has(parent) and @answer(test, id) == @answer(test, parent)
    }
  }
}

pub spec fn State.has_file(self, digest: Str, file: File) -> Bool {
  identical(@files.row(digest), some(file))
}

pub fn State.file(self, digest: Str) -> File {
  claim @has_file(digest, result)

  @files.get(digest) else panic("the rules keep every file that's in use")
}

pub fn State.entries(self, test: Str) -> Entries {
  claim every id: NodeId { answer_at(tree_in(@nodes), result, id) == @answer(test, id) } by {
    inheritance.answer_is_held(tree_in(@nodes), result, id)
  }

  claim if @tests.row(test) is some(row) {
    identical(result, row.entries)
  } else {
    result.is_empty()
  }

  @tests.get(test)?.entries else Entries()
}

// What a node gets from the stored tree and the stored entries.
pub spec fn State.answer(self, test: Str, id: NodeId) -> Answer {
  row = @tests.row(test) else return :no_file
  answer_at(tree_in(@nodes), row.entries, id)
}

pub fn State.expected(self, tree: Tree, test: Str, platform: NodeId) -> Answer {
  proved require identical(tree, tree_in(@nodes))
  claim result == @answer(test, platform)

  inheritance.resolve(tree, @entries(test)).at(tree.place(platform)).answer
}

// Returns whether the output is what the platform expects. If not, it's kept for review. Either way
// it replaces the platform's last one.
pub fn State.record_output(
  edit self,
  tx: Tx,
  tree: Tree,
  test: Str,
  platform: NodeId,
  file: File,
) -> Bool {
  proved require identical(tree, tree_in(@nodes))
  claim if (old self).has_needed_files() { @has_needed_files() }
  claim identical(self, State { ..old self, outputs: @outputs, files: @files })
  claim result == (@answer(test, platform) == :file(file.sha256))
  claim @outputs.differs_only_at(old @outputs, (test, platform))
  claim @outputs.row((test, platform))?.file == if result { none } else { some(file.sha256) }

  // What's served for review, or after a maintainer's upload, doesn't depend on any earlier copy.
  claim if not result or tx.role >= access.maintainer_role { @has_file(file.sha256, file) }

  is_expected = @expected(tree, test, platform) == :file(file.sha256)

  // The disk may have damaged an earlier copy, so this one takes its place. A machine's match is
  // the exception, or every run of the tests would rewrite every expected file.
  if not is_expected or tx.role >= access.maintainer_role { @files.put(file.sha256, file) }

  replaced = @outputs.get((test, platform))
  if is_expected {
    @outputs.remove((test, platform))
  } else {
    output = Output { file: file.sha256, uploaded_by: tx.user_id, uploaded_at: tx.now }
    @outputs.put((test, platform), output)
  }

  if replaced is some(earlier) { @free_unused([earlier.file]) }
  is_expected
}

// The files that a test expects or that wait for review, on any platform. Only these can be
// accepted.
pub fn State.files_of(self, test: Str) -> List<Digest> {
  claim every digest: Digest { result.has(digest) == @offers(test, digest) }

  waiting = @outputs.all().under(test).values().map(output => copy output.file)
  waiting + (@tests.get(test)?.files() else [])
}

pub spec fn State.offers(self, test: Str, digest: Str) -> Bool {
  (@tests.row(test) is some(row) and holds_file(row.entries, digest)) or any key: (Text, Int) {
    key.0 == test and @outputs.row(key) is some(output) and output.file == digest
  }
}

// Makes `file` what the chosen platforms expect, and rearranges the test's entries.
pub fn State.accept(edit self, tree: Tree, test: Str, chosen: [NodeId], file: Digest) {
  proved require identical(tree, tree_in(@nodes))
  proved require @offers(test, file)
  proved require chosen.size > 0, every id in chosen { tree.nodes.get(id)?.kind == :platform }
  claim if (old self).has_needed_files() { @has_needed_files() }
  claim clears_accepted(old self, self, test, chosen, file)
  claim @tests.differs_only_at(old @tests, test)
  claim arrangement.is_smallest(tree, @entries(test))
  claim arrangement.inherits_on_ties(tree, @entries(test))
  claim arrangement.is_within(tree, @entries(test))
  claim every id, node in tree.nodes {
    if node.kind is :platform {
      answer_at(tree, @entries(test), id)
        == if chosen.has(id) { :file(file) } else { answer_at(tree, (old self).entries(test), id) }
    }
  }

  @decide(test, :accept(chosen, file))
  before = Test { entries: @entries(test) }
  @tests.put(test, Test { entries: arrangement.accept(tree, before.entries, chosen, file) })
  @clear_outputs(test, chosen, file)
  @free_unused(before.files())
  prove has_entry_for(@tests, file) by {
    inheritance.answer_is_held(tree, @entries(test), chosen[0])
  }
}

// An output that has been accepted no longer waits for review, and every other one still does.
spec fn clears_accepted(
  before: State,
  after: State,
  test: Str,
  chosen: [NodeId],
  file: Digest,
) -> Bool {
  every key: (Text, Int) {
    was = before.outputs.row(key)
    is_accepted = key.0 == test and chosen.any(id => id == key.1) and was?.file == file
    identical(after.outputs.row(key), if is_accepted { none } else { was })
  }
}

fn State.clear_outputs(edit self, test: Str, chosen: [NodeId], file: Digest) {
  claim identical(self, State { ..old self, outputs: @outputs })
  claim clears_accepted(old self, self, test, chosen, file)

  for platform in chosen {
    if @outputs.get((test, platform))?.file == file { @outputs.remove((test, platform)) }
  }
}

// Removes a test's entries and its waiting outputs. Returns false if it had neither.
pub fn State.remove_test(edit self, test: Str) -> Bool {
  claim if (old self).has_needed_files() { @has_needed_files() }
  claim @tests.row(test) is none and @tests.differs_only_at(old @tests, test)
  claim every key: (Text, Int) {
    identical(@outputs.row(key), if key.0 == test { none } else { (old @outputs).row(key) })
  }

  digests = @files_of(test)
  @decide(test, :remove)
  @tests.remove(test)
  _ = @outputs.remove_range(:under(test))
  @free_unused(digests)
  not digests.is_empty()
}

fn State.decide(edit self, test: Str, take decision: Decision) {
  @decisions.clear()
  if decision is :rename(_, new_name) { @decisions.put(new_name, decision) }
  @decisions.put(test, decision)
}

// Some test has an entry with this file, or it waits for review.
pub spec fn State.needs(self, digest: Str) -> Bool {
  has_entry_for(@tests, digest) or has_output_for(@outputs, digest)
}

spec fn has_entry_for(
  tests: store.Table<Text, Test, store.InMemory, TestIndexes>,
  digest: Str,
) -> Bool {
  any test: Text {
    tests.row(test) is some(row) and holds_file(row.entries, digest)
  }
}

spec fn has_output_for(
  outputs: store.Table<(Text, Int), Output, store.InMemory, OutputIndexes>,
  digest: Str,
) -> Bool {
  any key: (Text, Int) { outputs.row(key) is some(output) and output.file == digest }
}

spec fn State.has_needed_files(self) -> Bool {
  every digest: Digest { (@files.row(digest) is not none) == @needs(digest) }
}

// This may visit each of the file's rows that this change has edited, so ask once for each file.
// For many files, it's fastest to ask in order.
fn State.is_used(self, digest: Str) -> Bool {
  claim result == @needs(digest)

  @tests.count_by(it => it.file, digest) > 0 or @outputs.count_by(it => it.file, digest) > 0
}

fn State.free_unused(edit self, digests: [Digest]) {
  claim identical(self, State { ..old self, files: @files })
  claim every digest: Digest {
    identical(
      @files.row(digest),
      if digests.has(digest) and not @needs(digest) { none } else { (old @files).row(digest) },
    )
  }

  for digest in digests {
    if not @is_used(digest) { @files.remove(digest) }
  }
}
