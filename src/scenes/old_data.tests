// Data that an early build wrote.
import server/scenarios { anonymous, kill, start }
import /src/main { with_server }
import ./support/fixtures { every_desktop }
import ./support/reading { expect_entries, expected }
import ./support/requests {
  accept, add_node, maintainer, move_node, patch_node, remove_node, rename_test, tally,
  upload_and_accept,
}

with scenarios

// The data folder of a server that was built before the fix to ties. It has the tree of
// `with_desktops`, and test "t" with mac-13's file on the group "mac", where that saves nothing.
const old_data = embed "../golden/before_ties_fix/"

fn with_old_data(scene: fn()) {
  paths = old_data.map(((name, _)) => "data/{name}")
  files = List.filled_by(paths.size, i => (paths[i][..], old_data[i].1))
  with_server(files, scene)
}

test "data from before the fix to ties opens, and stays as it is until its test's next acceptance" {
  with_old_data(() => {
    expect add_node("mac-15", "mac").status() == 201
    upload_and_accept("other", "thirteen", ["linux"])
    expect maintainer().delete("/tests/other").status() == 204
    expect_entries([("all", "generic"), ("mac", "thirteen"), ("mac-14", "fourteen")])
    expect anonymous().get("/actual/windows/t").body == "waiting"

    expect accept("t", "generic", ["mac-15"]).status() == 200
    kill()
    start([])
    expect_entries([("all", "generic"), ("mac-13", "thirteen"), ("mac-14", "fourteen")])
    expect every_desktop.map(name => expected(name, "t"))
      == ["generic", "generic", "thirteen", "fourteen"]
  })
}

test "a removal or a move settles the old data's ties, and a rename doesn't" {
  with_old_data(() => {
    expect tally(patch_node("mac", `{"name":"apple","parent":"all"}`)) == [3, 3, 0, 0]
    expect_entries([("all", "generic"), ("apple", "thirteen"), ("mac-14", "fourteen")])
    expect add_node("spare", "all", "group").status() == 201
    reply = if each(true, false) { remove_node("spare") } else { move_node("spare", "linux") }
    expect tally(reply) == [3, 3, 0, 0]
    expect_entries([("all", "generic"), ("mac-13", "thirteen"), ("mac-14", "fourteen")])
    expect anonymous().get("/actual/windows/t").body == "waiting"
  })
}

test "renaming a test settles the old data's ties" {
  with_old_data(() => {
    name = each("t", "u")
    expect rename_test("t", name).status() == 200
    expect_entries([("all", "generic"), ("mac-13", "thirteen"), ("mac-14", "fourteen")], name)
  })
}
