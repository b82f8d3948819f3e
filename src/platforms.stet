// The routes for the tree of platforms.
import error
import json { Json }
import system
import server/http { Anyone, Created, Reply, Request, Response, Staff }
import server/rules
import server/verbs { Verbs }
import ./access
import ./lookup
import ./request_form { Mode }
import ./state { database, State, Tally, gives_same_files, is_without, tree_in }
import ./tree { Kind, Name, Node, NodeId, Tree, max_nodes }

pub fn add_routes(edit router: http.Router<Text>) {
  router.read("GET /platforms", list)
  router.write("POST /platforms", add)

  // These go through every test in one change, so they need memory in proportion. With a time
  // limit, the change shares its core with other requests, and may compute for 40 times `cpu`.
  router.with(http.Options { time_limit: 60s, cpu: 1s, memory: system.no_limit }, group => {
    group.write("DELETE /platforms/:name", remove)
    group.write("PATCH /platforms/:name", patch)
  })
}

data NodeJson { name: Name, kind: Kind = :platform, parent: Name? }
NodeJson is Json { writes_null = true }

data Listing is Json { platforms: List<NodeJson> }

fn list(_: Anyone, request: Request) -> Listing {
  nodes = database.read(request, state => state.tree().nodes)
  platforms = nodes.map((_, node) => NodeJson {
    name: node.name,
    kind: node.kind,
    parent: node.parent.map(id => copy nodes[id].name),
  })

  Listing { platforms }
}

fn add(caller: Staff<Text>, request: Request, body: http.Later<NodeJson>) -> Response {
  request_form.refuse_query(request)
  new = body.read()
  database.write(request, caller, (state, _) => {
    add_node(edit state, new)
    Created(new).respond()
  })
}

fn add_node(edit state: State, new: NodeJson) {
  spec stored = tree_in(old state.nodes)
  claim succeeds == fits(stored, new)
  claim if succeeds {
    any id, node in tree_in(state.nodes).nodes {
      not stored.nodes.has(id)
        and node.name == new.name
        and node.kind == new.kind
        and match new.parent {
          some(name) => node.parent is some(parent) and stored.nodes.get(parent)?.name == name
          none => node.parent is none
        }
    }
  }

  tree = state.tree()
  if tree.find(new.name) is not none { fail name_taken() }
  if tree.nodes.size >= max_nodes { fail error.conflict("the tree is full", code: "tree_full") }
  parent = match new.parent {
    some(name) => some(find_parent(tree, name))
    none if tree.nodes.is_empty() => none
    none => fail error.conflict("the tree has a root, so name a parent", code: "needs_parent")
  }

  state.add_node(tree, Node { name: new.name, kind: new.kind, parent })
}

// The tree has room, the name is free, and the parent exists unless this is the first node.
spec fn fits(stored: Tree, new: NodeJson) -> Bool {
  nodes = stored.nodes
  nodes.size < 1_000 and (every _, node in nodes { node.name != new.name }) and match new.parent {
    some(name) => any _, node in nodes { node.name == name }
    none => nodes.size == 0
  }
}

fn remove(caller: Staff<Text>, request: Request, name: Str, body: http.Body) -> Response {
  mode = request_form.read_mode(request)
  request_form.refuse_fields(
    body,
    "a removal has no fields, and a dry run is written ?dry_run=true",
  )
  reshape(caller, request, mode, state => remove_node(edit state, name))
}

fn remove_node(edit state: State, name: Str) -> Tally {
  spec stored = tree_in(old state.nodes)

  // Only an unknown name, or a root with several children, is refused.
  claim if stored.has_unique_names() {
    succeeds == any id, node in stored.nodes {
      node.name == name and (node.parent is not none or not stored.has_several_children(id))
    }
  }

  claim if succeeds {
    any id, node in stored.nodes {
      node.name == name and is_without(old state.nodes, state.nodes, id)
    }
  }

  claim if succeeds {
    every test: Text { gives_same_files(old state, state, test) }
  }

  tree = state.tree()
  id = lookup.any_node(tree, name)
  if tree.nodes[id].parent is none and tree.children(id).size > 1 {
    fail error.conflict(
      "the root has several children, so none can take its place",
      code: "needs_root",
    )
  }

  state.remove_node(tree, id)
}

data Patch is Json { name: Name?, parent: Name? }

fn patch(caller: Staff<Text>, request: Request, name: Str, body: http.Later<Patch>) -> Response {
  mode = request_form.read_mode(request)
  wanted = body.read()
  if wanted.name is none and wanted.parent is none {
    fail error.bad_request("give a name, a parent or both")
  }

  reshape(caller, request, mode, state => edit_node(edit state, name, wanted))
}

fn edit_node(edit state: State, name: Str, wanted: Patch) -> Tally {
  spec stored = tree_in(old state.nodes)
  claim if stored.has_unique_names() {
    succeeds == any id, node in stored.nodes { node.name == name and allows(stored, id, wanted) }
  }

  // The named node gets what was asked for, and no other changes.
  claim if succeeds {
    any id, was in stored.nodes {
      was.name == name
        and state.nodes.differs_only_at(old state.nodes, id)
        and state.nodes.row(id) is some(node)
        and node.name == (wanted.name else was.name)
        and match wanted.parent {
          some(above) => node.parent is some(parent) and stored.nodes.get(parent)?.name == above
          none => node.parent == was.parent
        }
    }
  }

  claim if succeeds {
    every test: Text { gives_same_files(old state, state, test) }
  }

  tree = state.tree()
  id = lookup.any_node(tree, name)
  node = tree.nodes[id]
  new_name = wanted.name else node.name
  if new_name != name and tree.find(new_name) is not none { fail name_taken() }

  var parent = node.parent
  if wanted.parent is some(parent_name) {
    above = find_parent(tree, parent_name)
    if tree.is_under(above, id) {
      fail error.conflict("a node can't move under itself, or under a node below it", code: "cycle")
    }

    parent = above
  }

  state.edit_node(tree, id, new_name, parent)
}

// No other node has the new name, and the new parent exists and is outside what's moving.
spec fn allows(stored: Tree, id: NodeId, wanted: Patch) -> Bool {
  (every other_id, other in stored.nodes { other_id == id or wanted.name != other.name })
    and (wanted.parent is not some(name)
      or any parent, node in stored.nodes { node.name == name and not stored.leads_to(parent, id) })
}

// A dry run makes the same change, and the store checks it and then discards it.
fn reshape(
  caller: Staff<Text>,
  request: Request,
  mode: Mode,
  change: pure fn(edit State) -> Tally fails error.Error,
) -> Response {
  actor = rules.staff(caller)
  author = if mode is :dry_run { actor.ignore_idempotency_key() } else { actor }
  database.write(request, author, (state, tx) => {
    // Every `Staff` passes this, but an `Actor` doesn't tell the rules' proofs its role.
    if tx.role < access.maintainer_role { fail error.forbidden() }
    if mode is :dry_run { tx.dry_run() }
    http.json_of(200, change(edit state))
  })
}

fn find_parent(tree: Tree, name: Str) -> NodeId {
  tree.find(name) else fail error.new(422, "there's no such parent", code: "unknown_parent")
}

fn name_taken() -> error.Error { error.conflict("that name is taken", code: "name_taken") }
