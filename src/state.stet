// The stored data, and the rules that every change to it has to pass.
import server/attachments { File }
import server/saved_state { Tx }
import server/store
import ./access
import ./inheritance { Digest }
import ./tree { Node, NodeId, Tree }

pub type TestName = Text
  where is_test_name(it), "must be 1 to 1,000 bytes, with no control characters"

fn is_test_name(text: Str) -> Bool {
  1 <= text.size <= 1_000 and text.bytes.all(byte => byte >= ' ' and byte != 127)
}

// What a test last produced on a platform, while that waits for a maintainer.
pub data Output { file: Digest, uploaded_by: Text, uploaded_at: Moment }

pub type State {
  // By id, from 0 with no gaps.
  pub nodes: store.Table<Int, Node> = store.Table(),

  // By test and platform.
  pub outputs: store.Table<(Text, Int), Output, store.InMemory, OutputIndexes> = store.Table(),
  pub files: store.Table<Digest, File> = store.Table(),  // The same bytes are stored only once.
}

pub State is store.Tables

pub data OutputIndexes { file: store.Index<Digest> }

OutputIndexes is store.Indexes<(Text, Int), Output> {
  fn add_keys(edit self, _key: (Text, Int), output: Output) { @file.add(output.file) }
}

pub const database = saved_state.Database<State>.new()

pub fn State.tree(self) -> Tree { Tree { nodes: @nodes.all().values() } }

pub fn State.file(self, digest: Str) -> File {
  @files.get(digest) else panic("the rules keep every file that's in use")
}

// Keeps an output for review, in place of the platform's last one.
pub fn State.record_output(edit self, tx: Tx, test: Str, platform: NodeId, file: File) {
  replaced = @outputs.get((test, platform))
  if not @files.has(file.sha256) { @files.insert(file.sha256, file) }
  @outputs.put((test, platform), Output {
    file: file.sha256,
    uploaded_by: tx.user_id,
    uploaded_at: tx.now,
  })

  if replaced is some(output) { @free_if_unused(output.file) }
}

fn State.is_used(self, digest: Str) -> Bool { @outputs.count_by(it => it.file, digest) > 0 }

fn State.free_if_unused(edit self, digest: Str) {
  if not @is_used(digest) { @files.remove(digest) }
}

pub State is saved_state.Stored {
  keeps_files = true

  fn rules(before: State, after: State, edit tx: Tx) {
    // A new table won't compile until it's listed here.
    State { nodes, outputs, files } = after
    by_maintainer = tx.role >= access.maintainer_role

    // Editing or removing a node would change what platforms inherit.
    only_grows = nodes.all_changes(before.nodes, (id, old_node, new_node) => {
      old_node is none
        and new_node is some(node)
        and 0 <= id < nodes.size()
        and (node.parent else -1) < id
    })

    tx.guard_rule("the tree only grows, below the nodes that it has", only_grows)
    tx.guard_rule(
      "only a maintainer changes the tree",
      nodes.all_changes(before.nodes, (_, _, _) => by_maintainer),
    )

    true_digests =
      files.all_changes(before.files, (digest, _, file) => file is none or file?.sha256 == digest)
    tx.guard_rule("a file is stored under its own hash", true_digests)

    is_kept_if_used = files.all_changes(before.files, (digest, _, _) => after.is_in_step(digest))
      and outputs.all_changes(before.outputs, (_, was, now) => {
        [was, now].all(output => output is not some(each) or after.is_in_step(each.file))
      })

    tx.guard_rule("a file is kept just as long as it's in use", is_kept_if_used)
  }
}

fn State.is_in_step(self, digest: Str) -> Bool { @files.has(digest) == @is_used(digest) }
