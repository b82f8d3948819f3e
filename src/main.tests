// These tests run the real server on a simulated network, disk and clock.
import server/access_test { Customer }
import server/request_search
import server/scenarios { anonymous, checkpoint, kill, start }
import ./scenes/support/fixtures { all_expected, every_desktop, every_platform, with_sample_tree }
import ./scenes/support/reading { expect_entries, expected }
import ./scenes/support/requests {
  accept, acceptance, add_node, machine, maintainer, move_node, patch_node, remove_node,
  rename_test, tally, upload, upload_and_accept, with_key,
}

with scenarios

const tokens: [Str] = [
  "MAINTAINER_TOKENS=ann:token-of-ann-0123456789", "MACHINE_TOKENS=bot:token-of-bot-0123456789",
]

pub fn with_server(scene: fn()) { scenarios.run(main, settings: tokens, scene) }

test "the server doesn't start if a machine has a maintainer's name or token" {
  with_server(() => {
    kill()
    since = checkpoint()
    start(["MACHINE_TOKENS={each("ann:token-of-bot-0123456789", "bot:token-of-ann-0123456789")}"])
    expect since.exit_codes() == [2]
  })
}

test "the server doesn't start without both lists of tokens" {
  scenarios.run(main, autostart: false, () => {
    since = checkpoint()
    start([tokens[each(0, 1)]])
    expect since.exit_codes() == [2]
  })
}

// The data folder of a server that was built before the fix to ties. It has the tree of
// `with_desktops`, and test "t" with mac-13's file on the group "mac", where that saves nothing.
const old_data = embed "golden/before_ties_fix/"

fn with_old_data(scene: fn()) {
  paths = old_data.map(((name, _)) => "data/{name}")
  files = List.filled_by(paths.size, i => (paths[i][..], old_data[i].1))
  scenarios.run(main, settings: tokens, files: files, scene)
}

test "data from before the fix to ties opens, and stays as it is until its test's next acceptance" {
  with_old_data(() => {
    expect add_node("mac-15", "mac").status() == 201
    upload_and_accept("other", "thirteen", ["linux"])
    expect maintainer().delete("/tests/other").status() == 204
    expect_entries([("all", "generic"), ("mac", "thirteen"), ("mac-14", "fourteen")])
    expect anonymous().get("/actual/windows/t").body == "waiting"

    expect accept("t", "generic", ["mac-15"]).status() == 200
    kill()
    start([])
    expect_entries([("all", "generic"), ("mac-13", "thirteen"), ("mac-14", "fourteen")])
    expect every_desktop.map(name => expected(name, "t"))
      == ["generic", "generic", "thirteen", "fourteen"]
  })
}

test "a removal or a move settles the old data's ties, and a rename doesn't" {
  with_old_data(() => {
    expect tally(patch_node("mac", `{"name":"apple","parent":"all"}`)) == [3, 3, 0, 0]
    expect_entries([("all", "generic"), ("apple", "thirteen"), ("mac-14", "fourteen")])
    expect add_node("spare", "all", "group").status() == 201
    reply = if each(true, false) { remove_node("spare") } else { move_node("spare", "linux") }
    expect tally(reply) == [3, 3, 0, 0]
    expect_entries([("all", "generic"), ("mac-13", "thirteen"), ("mac-14", "fourteen")])
    expect anonymous().get("/actual/windows/t").body == "waiting"
  })
}

// Makes one write of each kind, under the same keys each time, and returns the replies.
fn write_with_keys() -> List<(Int, Text)> {
  replies = [
    with_key("add").post("/platforms", `{"name":"bsd","parent":"all"}`),
    with_key("remove").delete("/tests/t"),
    with_key("upload").call_with_bytes("PUT", "/actual/linux/t", "first"),
    with_key("accept").post("/accept", acceptance("t", "first", ["linux"])),
  ]

  replies.map(reply => (reply.status(), copy reply.body))
}

test "a write that repeats an idempotency key doesn't undo later ones, even after a crash" {
  with_sample_tree(() => {
    _ = upload("linux", "t", "to be removed")
    replies = write_with_keys()
    expect replies.map(reply => reply.0) == [201, 204, 200, 200]
    upload_and_accept("t", "first", ["windows"])
    upload_and_accept("t", "second", ["linux"])
    kill()
    start([])
    expect write_with_keys() == replies
    expect all_expected("t") == ["second", "", "", "", "first"]
    expect anonymous().get("/actual/linux/t").status() == 404
  })
}

test "renaming a test settles the old data's ties" {
  with_old_data(() => {
    name = each("t", "u")
    expect rename_test("t", name).status() == 200
    expect_entries([("all", "generic"), ("mac-13", "thirteen"), ("mac-14", "fourteen")], name)
  })
}

// Everyone works on one project, so the search below starts from one tree and one test.
fn with_project(scene: fn()) {
  with_sample_tree(() => {
    upload_and_accept("t", "old", every_platform)
    scene()
  })
}

fn set_up_people(name: Str) -> Customer {
  _ = add_node("of-{name}", "linux")
  _ = move_node("of-{name}", "android")
  _ = add_node("spare", "linux")
  _ = remove_node("spare")
  upload_and_accept("draft", "first", ["linux"])
  _ = rename_test("draft", "of-{name}")
  _ = upload("android", "of-{name}", "second")
  for path in ["/tests", "/expected/linux", "/actual/android"] {
    _ = maintainer().get("{path}/of-{name}")
  }

  Customer { people: [maintainer(), machine()] }
}

test "no sequence of requests breaks a rule" (seed: request_search.Seed) {
  request_search.run(with_project, seed, set_up_people)
}
