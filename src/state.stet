// The stored data, and the rules that every change to it has to pass.
import server/saved_state { Tx }
import server/store
import ./access
import ./tree { Node, Tree }

pub type State {
  pub nodes: store.Table<Int, Node> = store.Table(),  // by id, from 0 with no gaps
}

pub State is store.Tables

pub const database = saved_state.Database<State>.new()

pub fn State.tree(self) -> Tree { Tree { nodes: @nodes.all().values() } }

pub State is saved_state.Stored {
  fn rules(before: State, after: State, edit tx: Tx) {
    // A new table won't compile until it's listed here.
    State { nodes } = after
    by_maintainer = tx.role >= access.maintainer_role

    // Editing or removing a node would change what platforms inherit.
    only_grows = nodes.all_changes(before.nodes, (id, old_node, new_node) => {
      old_node is none
        and new_node is some(node)
        and 0 <= id < nodes.size()
        and (node.parent else -1) < id
    })

    tx.guard_rule("the tree only grows, below the nodes that it has", only_grows)
    tx.guard_rule(
      "only a maintainer changes the tree",
      nodes.all_changes(before.nodes, (_, _, _) => by_maintainer),
    )
  }
}
