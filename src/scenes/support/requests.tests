// The callers, a function for each write that they send, and ways to judge a reply.
import codec
import json
import sha256
import server/scenarios { Reply, TestClient, as_user }
import /src/tree

pub fn signed_in(name: Str) -> TestClient {
  as_user(name).with_header("authorization", "Bearer token-of-{name}-0123456789")
}

pub fn maintainer() -> TestClient { signed_in("ann") }
pub fn machine() -> TestClient { signed_in("bot") }

pub fn with_key(key: Str) -> TestClient { maintainer().with_header("idempotency-key", key) }

pub fn add_node(name: Str, parent: Str?, kind: Str = "platform") -> Reply {
  body = json.object().put("name", name).put("parent", parent).put("kind", kind).finish()
  maintainer().post("/platforms", body)
}

pub fn add_nodes(nodes: [tree.Node]) {
  for node in nodes {
    parent = node.parent.map(id => copy nodes[id].name)
    expect add_node(node.name, parent, node.kind.name).status() == 201
  }
}

pub fn remove_node(name: Str) -> Reply { maintainer().delete("/platforms/{name}") }

pub fn patch_node(name: Str, body: Str) -> Reply { maintainer().patch("/platforms/{name}", body) }

pub fn move_node(name: Str, parent: Str) -> Reply {
  patch_node(name, json.object().put("parent", parent).finish())
}

pub fn rename_node(name: Str, new_name: Str) -> Reply {
  patch_node(name, json.object().put("name", new_name).finish())
}

pub fn digest(contents: [u8]) -> Text { codec.hex(sha256.sha256(contents)) }

pub fn upload(platform: Str, test: Str, contents: [u8]) -> Reply {
  machine().call_with_bytes("PUT", "/actual/{platform}/{test}", contents)
}

pub fn acceptance(test: Str, contents: Str, platforms: [Str]) -> Text {
  json.object()
    .put("test", test)
    .put("sha256", digest(contents))
    .put("platforms", platforms)
    .finish()
}

pub fn accept(test: Str, contents: Str, platforms: [Str]) -> Reply {
  maintainer().post("/accept", acceptance(test, contents, platforms))
}

pub fn accept_hash(hash: Str, platform: Str) -> Reply {
  body = json.object().put("test", "t").put("sha256", hash).put("platforms", [platform])
  maintainer().post("/accept", body.finish())
}

pub fn upload_and_accept(test: Str, contents: Str, platforms: [Str]) {
  expect upload(platforms[0], test, contents).status() == 200
  expect accept(test, contents, platforms).status() == 200
}

pub fn renaming(name: Str) -> Text { json.object().put("name", name).finish() }

pub fn rename_test(test: Str, name: Str) -> Reply {
  maintainer().patch("/tests/{test}", renaming(name))
}

pub fn is_refused(reply: Reply, status: Int, code: Str) -> Bool {
  reply.status() == status and reply.text_at("error") == code
}

pub fn is_stray_query(reply: Reply) -> Bool {
  is_refused(reply, 400, "stray_query") and reply.text_at("message").contains("%3F")
}

pub fn is_bad_hash(reply: Reply) -> Bool {
  reply.status() == 400 and reply.text_at("message").contains("64 of 0-9 and a-f")
}

pub fn tally(reply: Reply) -> List<Int> {
  expect reply.status() == 200
  ["entries_before", "entries_after", "tests_dropped", "outputs_dropped"].map(
    field => reply.int_at(field)
  )
}
