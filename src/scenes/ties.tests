// Where an acceptance puts the entries when several arrangements have as few.
import server/scenarios { anonymous }
import /src/main { with_server }
import /src/samples
import ./support/fixtures { every_desktop, with_desktops }
import ./support/reading { expect_entries, expected, served_explanation }
import ./support/requests { add_node, add_nodes, is_refused, upload_and_accept }

with scenarios

fn source_of(platform: Str) -> Text? {
  origins = served_explanation()?.platforms else []
  (origins.first_where(told => told.platform == platform) else panic("it isn't explained")).from
}

test "one platform's file stays off its group, so a new sibling doesn't get it" {
  with_desktops(() => {
    upload_and_accept("t", "generic", every_desktop)
    upload_and_accept("t", "thirteen", ["mac-13"])
    upload_and_accept("t", "fourteen", ["mac-14"])
    expect_entries([("all", "generic"), ("mac-13", "thirteen"), ("mac-14", "fourteen")])
    expect add_node("mac-15", "mac").status() == 201
    expect expected("mac-15", "t") == "generic"
    expect source_of("mac-15") == "all"
  })
}

test "a group's file moves back down once only one platform has it" {
  with_desktops(() => {
    upload_and_accept("t", "generic", every_desktop)
    upload_and_accept("t", "apple", ["mac-13", "mac-14"])
    expect_entries([("all", "generic"), ("mac", "apple")])
    upload_and_accept("t", "fourteen", ["mac-14"])
    expect_entries([("all", "generic"), ("mac-13", "apple"), ("mac-14", "fourteen")])
  })
}

test "the root has no file if its children all differ, so a new child has none" {
  with_desktops(() => {
    upload_and_accept("t", "L", ["linux"])
    upload_and_accept("t", "W", ["windows"])
    upload_and_accept("t", "M", ["mac-13", "mac-14"])
    expect_entries([("linux", "L"), ("windows", "W"), ("mac", "M")])
    expect add_node("bsd", "all").status() == 201
    expect is_refused(anonymous().get("/expected/bsd/t"), 404, "no_expectation")
  })
}

test "a shared file doesn't move up if blocking it elsewhere takes the entry that it saves" {
  with_desktops(() => {
    upload_and_accept("t", "x", ["linux", "windows"])
    expect_entries([("linux", "x"), ("windows", "x")])
    expect source_of("mac-13") is none and source_of("mac-14") is none
  })
}

test "a group's only platform keeps its own file" {
  with_server(() => {
    add_nodes([samples.group("all", none), samples.platform("a", 0)])
    upload_and_accept("t", "x", ["a"])
    expect_entries([("a", "x")])
  })
}

test "of two files that save as much, a group takes the earliest platform's" {
  with_server(() => {
    add_nodes([samples.group("all", none)])
    for name in ["a", "b", "c", "d"] { expect add_node(name, "all").status() == 201 }
    upload_and_accept("t", "y", ["c", "d"])
    upload_and_accept("t", "x", ["a", "b"])
    expect_entries([("all", "x"), ("c", "y"), ("d", "y")])
  })
}
