// Writes during which the server crashes, the disk fails or a reply is lost.
import server/scenarios { anonymous, wait }
import /src/main { with_server }
import /src/samples
import ./support/fixtures { all_expected, every_platform, with_sample_tree }
import ./support/reading { expected, lineage, listed, snapshot, waiting_outputs }
import ./support/requests {
  accept, add_nodes, move_node, remove_node, rename_test, upload, upload_and_accept,
}

with scenarios

test "whatever fails while a stored copy is being replaced, its file isn't lost" {
  set_time_limit(5m)
  with_server(() => {
    add_nodes([samples.platform("a", none)])
    upload_and_accept("t", "shared bytes", ["a"])
    _ = simulate(() => upload("a", "other", "shared bytes"))
    wait(1h, jumps: 10)
    expect expected("a", "t") == "shared bytes"
  })
}

test "whatever fails, an acceptance happens wholly or not at all, and no file is lost" {
  set_time_limit(5m)
  with_sample_tree(() => {
    upload_and_accept("t", "old", every_platform)
    (uploaded, accepted) = simulate(() => {
      (upload("linux", "t", "new"), accept("t", "new", ["linux", "mac-13", "mac-14"]))
    })

    after: List<Text> = ["new", "old", "old", "new", "new"]
    if accepted.end is :status(200) {
      expect all_expected("t") == after
    } else if all_expected("t") != after {
      expect all_expected("t").all(contents => contents == "old")
      if uploaded.end is :status(200) { expect anonymous().get("/actual/linux/t").body == "new" }
    }
  })
}

test "whatever fails, a removal or a move happens wholly or not at all" {
  set_time_limit(5m)
  with_server(() => {
    add_nodes([samples.platform("a", none), samples.platform("b", 0), samples.platform("c", 1)])
    upload_and_accept("t", "x", ["b", "c"])
    upload_and_accept("u", "y", ["b"])
    _ = upload("b", "t", "z")
    before = snapshot()
    is_removal = each(true, false)
    reply = simulate(() => if is_removal { remove_node("b") } else { move_node("c", "a") })
    wait(1h, jumps: 10)
    expect expected("a", "t") == "" and expected("c", "t") == "x" and expected("c", "u") == ""
    if reply.end is not :status(200) and snapshot() == before {
      expect expected("b", "u") == "y" and anonymous().get("/actual/b/t").body == "z"
    } else if is_removal {
      expect lineage() == ["a null", "c a"] and waiting_outputs().is_empty()
      expect listed("/tests", "tests", ["test", "entry_count"]) == ["t 1"]
    } else {
      expect lineage() == ["a null", "b a", "c a"] and waiting_outputs() == ["t b"]
      expect listed("/tests", "tests", ["test", "entry_count"]) == ["t 2", "u 1"]
    }
  })
}

test "whatever fails, a test's rename happens wholly or not at all" {
  set_time_limit(5m)
  with_server(() => {
    add_nodes([samples.platform("a", none), samples.platform("b", 0)])
    upload_and_accept("t", "x", ["a"])
    for (platform, test, contents) in [("a", "t", "y"), ("b", "t", "z"), ("a", "u", "x")] {
      _ = upload(platform, test, contents)
    }

    before = snapshot()
    reply = simulate(() => rename_test("t", "u"))
    wait(1h, jumps: 10)
    is_undone = reply.end is not :status(200) and snapshot() == before
    name = if is_undone { "t" } else { "u" }
    expect listed("/tests", "tests", ["test"]) == [name]
    expect expected("a", name) == "x" and expected("b", name) == ""
    expect anonymous().get("/actual/b/{name}").body == "z"
    if is_undone {
      expect anonymous().get("/actual/a/t").body == "y"
    } else {
      expect waiting_outputs() == ["u b"]
    }
  })
}
