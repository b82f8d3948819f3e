// The routes for the tree of platforms.
import error
import json { Json }
import server/http { Anyone, Created, Reply, Request, Response, Staff }
import server/verbs { Verbs }
import ./lookup
import ./state { database, State, Tally, tree_in }
import ./tree { Kind, Name, Node, Tree, max_nodes }

pub fn add_routes(edit router: http.Router<Text>) {
  router.read("GET /platforms", list)
  router.write("POST /platforms", add)
  router.write("DELETE /platforms/:name", remove)
}

data NodeJson { name: Name, kind: Kind = :platform, parent: Name? }
NodeJson is Json { writes_null = true }

data Listing is Json { platforms: List<NodeJson> }

fn list(_: Anyone, request: Request) -> Listing {
  nodes = database.read(request, state => state.tree().nodes)
  platforms = nodes.map((_, node) => NodeJson {
    name: node.name,
    kind: node.kind,
    parent: node.parent.map(id => copy nodes[id].name),
  })

  Listing { platforms }
}

fn add(caller: Staff<Text>, request: Request, new: NodeJson) -> Response {
  database.write(request, caller, (state, _) => {
    add_node(edit state, new)
    Created(new).respond()
  })
}

fn add_node(edit state: State, new: NodeJson) {
  spec stored = tree_in(old state.nodes)
  claim succeeds == fits(stored, new)
  claim if succeeds {
    any id, node in tree_in(state.nodes).nodes {
      not stored.nodes.has(id)
        and node.name == new.name
        and node.kind == new.kind
        and match new.parent {
          some(name) => node.parent is some(parent) and stored.nodes.get(parent)?.name == name
          none => node.parent is none
        }
    }
  }

  tree = state.tree()
  if tree.find(new.name) is not none {
    fail error.conflict("that name is taken", code: "name_taken")
  }

  if tree.nodes.size >= max_nodes { fail error.conflict("the tree is full", code: "tree_full") }
  parent = match new.parent {
    some(name) => some(
      tree.find(name) else fail error.new(422, "there's no such parent", code: "unknown_parent")
    )
    none if tree.nodes.is_empty() => none
    none => fail error.conflict("the tree has a root, so name a parent", code: "needs_parent")
  }

  state.add_node(tree, Node { name: new.name, kind: new.kind, parent })
}

// The tree has room, the name is free, and the parent exists unless this is the first node.
spec fn fits(stored: Tree, new: NodeJson) -> Bool {
  nodes = stored.nodes
  nodes.size < 1_000 and (every _, node in nodes { node.name != new.name }) and match new.parent {
    some(name) => any _, node in nodes { node.name == name }
    none => nodes.size == 0
  }
}

fn remove(caller: Staff<Text>, request: Request, name: Str) -> Response {
  if request.target().has('?') {
    fail error.bad_request("this route takes no query", code: "stray_query")
  }

  database.write(request, caller, (state, _) => http.json_of(200, remove_node(edit state, name)))
}

fn remove_node(edit state: State, name: Str) -> Tally {
  tree = state.tree()
  id = lookup.any_node(tree, name)
  if tree.nodes[id].parent is none and tree.children(id).size > 1 {
    fail error.conflict(
      "the root has several children, so none can take its place",
      code: "needs_root",
    )
  }

  state.remove_node(tree, id)
}
