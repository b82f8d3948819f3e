// These tests run the real server on a simulated network, disk and clock.
import json
import tasks
import server/scenarios { Reply, TestClient, anonymous, as_user, kill, start }

with scenarios

fn with_server(scene: fn()) {
  tokens = [
    "MAINTAINER_TOKENS=ann:token-of-ann-0123456789", "MACHINE_TOKENS=bot:token-of-bot-0123456789",
  ]
  scenarios.run(main, settings: tokens, scene)
}

fn signed_in(name: Str) -> TestClient {
  as_user(name).with_header("authorization", "Bearer token-of-{name}-0123456789")
}

fn maintainer() -> TestClient { signed_in("ann") }
fn machine() -> TestClient { signed_in("bot") }

fn add_node(name: Str, parent: Str?, kind: Str = "platform") -> Reply {
  body = json.object().put("name", name).put("parent", parent).put("kind", kind).finish()
  maintainer().post("/platforms", body)
}

fn is_refused(reply: Reply, status: Int, code: Str) -> Bool {
  reply.status() == status and reply.text_at("error") == code
}

test "the tree has one root, known parents and unique names, even after a crash" {
  with_server(() => {
    expect is_refused(add_node("linux", "linux"), 422, "unknown_parent")
    expect add_node("all", none, "group").status() == 201
    expect add_node("linux", "all").status() == 201
    kill()
    start([])
    expect is_refused(add_node("linux", "all"), 409, "name_taken")
    expect is_refused(add_node("mac", none), 409, "needs_parent")
  })
}

test "a platform's name has to fit in a path" {
  with_server(() => {
    for name in ["", "..", "a/b", "Linux", "a b"] { expect add_node(name, none).status() == 400 }
    expect add_node("a".repeat(65), none).status() == 400
    expect add_node("mac-14.1_arm", none).status() == 201
  })
}

test "only a maintainer adds a platform" {
  with_server(() => {
    body = `{"name":"linux"}`
    expect anonymous().post("/platforms", body).status() == 401
    expect signed_in("eve").post("/platforms", body).status() == 401
    expect machine().post("/platforms", body).status() == 403
    expect maintainer().post("/platforms", body).text_at("kind") == "platform"
  })
}

test "of two roots that are added at once, only one is kept" {
  with_server(() => {
    statuses =
      simulate(only: [], () => tasks.map_index(2, i => add_node("root-{i}", none).status()))
    expect statuses.sorted() == [201, 409]
  })
}
