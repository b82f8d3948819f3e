// POST /platforms and GET /platforms.
import server/scenarios { anonymous, kill, start }
import /src/main { with_server }
import ./support/fixtures { with_newer_output, with_sample_tree }
import ./support/requests { add_node, is_refused, machine, maintainer, signed_in }

with scenarios

test "the tree has one root, known parents and unique names, even after a crash" {
  with_server(() => {
    expect is_refused(add_node("linux", "linux"), 422, "unknown_parent")
    expect add_node("all", none, "group").status() == 201
    expect add_node("linux", "all").status() == 201
    kill()
    start([])
    expect is_refused(add_node("linux", "all"), 409, "name_taken")
    expect is_refused(add_node("mac", none), 409, "needs_parent")
  })
}

test "a platform's name has to fit in a path" {
  with_server(() => {
    for name in ["", "..", "a/b", "Linux", "a b"] { expect add_node(name, none).status() == 400 }
    expect add_node("a".repeat(65), none).status() == 400
    expect add_node("mac-14.1_arm", none).status() == 201
  })
}

test "only a maintainer adds a platform" {
  with_server(() => {
    body = `{"name":"linux"}`
    expect anonymous().post("/platforms", body).status() == 401
    expect signed_in("eve").post("/platforms", body).status() == 401
    expect machine().post("/platforms", body).status() == 403
    expect maintainer().post("/platforms", body).text_at("kind") == "platform"
  })
}

test "the tree is listed in the order in which its nodes were added" {
  with_sample_tree(() => {
    listed = anonymous().get("/platforms")
    expect listed.int_at("platforms.size") == 7
    expect listed.json_at("platforms.0") == `{"name":"all","kind":"group","parent":null}`
    expect listed.json_at("platforms.2") == `{"name":"android","kind":"platform","parent":"linux"}`
  })
}

test "a taken name is refused before a full tree, and a full tree before a bad parent" {
  set_time_limit(120s)
  with_newer_output(() => {
    expect is_refused(add_node("linux", "nope"), 409, "name_taken")
    for number in 0..997 { expect add_node("n{number}", "all").status() == 201 }
    expect is_refused(add_node("linux", "all"), 409, "name_taken")
    for parent in [some("all"), some("nope"), none] {
      expect is_refused(add_node("ios", parent), 409, "tree_full")
    }
  })
}
