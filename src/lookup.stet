// Turns the names in a request into what they stand for, or refuses the request.
import error
import server/http
import ./state { TestName }
import ./tree { NodeId, Tree }

// The name may be a platform's or a group's.
pub fn any_node(tree: Tree, name: Str) -> NodeId {
  tree.find(name) else fail error.new(404, "there's no such platform", code: "unknown_platform")
}

pub fn platform(tree: Tree, name: Str) -> NodeId {
  claim if tree.has_unique_names() { succeeds == tree.has_platform(name) }
  claim if succeeds {
    tree.nodes.get(result) is some(node) and node.name == name and node.kind is :platform
  }

  id = any_node(tree, name)
  if tree.nodes[id].kind is :group {
    fail error.conflict("no machine runs a group, so name one of its platforms", code: "is_group")
  }

  id
}

// A name may be given more than once.
pub fn platforms(tree: Tree, names: [Text]) -> List<NodeId> {
  claim if tree.has_unique_names() {
    succeeds == every name in names { tree.has_platform(name) }
  }

  claim if succeeds {
    every id in result {
      tree.nodes.get(id) is some(node) and node.kind is :platform and names.has(node.name)
    }
  }

  claim if succeeds {
    every name in names {
      any id in result { tree.nodes.get(id)?.name == name }
    }
  }

  var ids = List<NodeId>()
  for name in Set.of(names) { ids.push(platform(tree, name)) }
  ids
}

// A test's name is the rest of the path, since most have slashes. `target` is the request's address
// as it was sent. The path ends at a `?` there, and what's before that may name another test.
pub fn test(target: Str, path: http.Rest) -> TestName {
  if target.has('?') {
    fail error.bad_request(
      "this route takes no query, and a ? in a test's name is written %3F",
      code: "stray_query",
    )
  }

  TestName.of(path.text) else fail bad_test_name()
}

// An upload may bring in a new name, so it has to meet the whole rule.
pub fn test_to_upload(target: Str, path: http.Rest) -> TestName {
  name = test(target, path)
  if name.has_controls() { fail bad_test_name() }
  name
}

const part_dividers = ascii_set("/\\;")

// A rename brings one in too. The server library refuses an upload whose path is ambiguous, but a
// name in a body hasn't been through that, and no request could reach a test that was given one.
pub fn new_test_name(text: Str) -> TestName {
  name = TestName.of(text) else fail bad_test_name()
  if name.has_controls() { fail bad_test_name() }
  if name.starts_with("/")
      or name.contains("//")
      or name.split_in(part_dividers).any(part => part is "." | "..") {
    fail error.bad_request(
      "a test's name can't begin with a slash, have two together, or have . or .. as a part",
      code: "bad_test_name",
    )
  }

  name
}

fn bad_test_name() -> error.Error {
  error.bad_request(
    "a test's name must be 1 to 1,000 bytes, with no control characters",
    code: "bad_test_name",
  )
}
