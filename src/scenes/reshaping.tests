// DELETE and PATCH /platforms/NAME. Their dry runs are in dry_runs.tests.
import server/scenarios { anonymous, count_files_containing, kill, start, wait }
import ./support/fixtures { with_releases }
import ./support/reading {
  expect_entries, expect_no_change, expected, lineage, listed, snapshot, waiting_outputs,
}
import ./support/requests {
  accept, add_node, is_refused, machine, move_node, patch_node, remove_node, rename_node, tally,
  upload, upload_and_accept, with_key,
}

with scenarios

fn expect_first_entries() {
  expect_entries([("all", "old"), ("linux", "new"), ("android", "old")], "box")
  expect_entries([("all", "plain"), ("mac-13", "thirteen"), ("mac-14", "fourteen")], "font")
  expect_entries([("mac-13", "relic")], "legacy")
  expect_entries([("mac", "apple")], "menu")
}

test "a removed platform takes its files and outputs, and a new one of its name gets none of them" {
  with_releases(() => {
    expect_first_entries()
    before = snapshot()
    expect tally(with_key("retire").delete("/platforms/mac-13?dry_run=true")) == [8, 6, 1, 1]
    expect snapshot() == before
    for _ in 0..2 {
      expect tally(with_key("retire").delete("/platforms/mac-13")) == [8, 6, 1, 1]
    }

    expect_entries([("all", "plain"), ("mac-14", "fourteen")], "font")
    expect_entries([("mac-14", "apple")], "menu")
    expect anonymous().get("/tests/legacy").status() == 404
    expect waiting_outputs() == ["legacy linux"]
    expect is_refused(accept("font", "w", ["mac-14"]), 409, "unknown_file")

    expect add_node("mac-13", "mac").status() == 201
    expect ["font", "legacy", "menu"].map(test => expected("mac-13", test)) == ["plain", "", ""]
    expect waiting_outputs() == ["legacy linux"]

    // A late repeat doesn't remove the new one.
    expect tally(with_key("retire").delete("/platforms/mac-13")) == [8, 6, 1, 1]
    expect lineage().last() == "mac-13 mac"
  })
}

test "a node that's added after the newest was removed gets nothing of that one's" {
  with_releases(() => {
    expect upload("mac-14", "box", "u").status() == 200
    expect tally(remove_node("mac-14")) == [8, 7, 0, 1]
    expect add_node("mac-14", "mac").status() == 201
    expect ["font", "menu"].map(test => expected("mac-14", test)) == ["plain", ""]
    expect waiting_outputs() == ["font mac-13", "legacy linux"]
  })
}

test "a removed node's children take its parent" {
  with_releases(() => {
    expect tally(remove_node("linux")) == [8, 6, 0, 1]
    expect lineage()[..2] == ["all null", "android all"]
    expect_entries([("all", "old")], "box")
    expect waiting_outputs() == ["font mac-13"]
    expect is_refused(upload("linux", "box", "x"), 404, "unknown_platform")
  })
}

test "the root goes only if it has at most one child, and the last node leaves an empty tree" {
  with_releases(() => {
    expect is_refused(remove_node("all"), 409, "needs_root")
    for name in ["windows", "mac-13", "mac-14", "mac", "all"] {
      expect remove_node(name).status() == 200
    }

    expect lineage() == ["linux null", "android linux"]
    expect tally(remove_node("linux")) == [3, 2, 0, 1]
    expect expected("android", "box") == "old"
    expect tally(remove_node("android")) == [2, 0, 2, 0]
    expect lineage().is_empty() and scenarios.stored_rows("files").is_empty()
    expect add_node("linux", none).status() == 201
    expect expected("linux", "box") == ""
  })
}

test "a removal deletes the files that only its node needed" {
  with_releases(() => {
    upload_and_accept("own", "expected by it alone", ["mac-13"])
    _ = upload("mac-13", "own", "waiting on it alone")
    _ = upload("windows", "own", "thirteen")
    expect remove_node("mac-13").status() == 200
    wait(1h, jumps: 10)
    for contents in ["expected by it alone", "waiting on it alone"] {
      expect count_files_containing(contents) == 0
    }

    expect anonymous().get("/actual/windows/own").body == "thirteen"
  })
}

test "a refused removal changes nothing" {
  with_releases(() => expect_no_change(() => {
    expect anonymous().delete("/platforms/nope?x").status() == 401
    expect machine().delete("/platforms/nope?x").status() == 403
    for query in ["?dryrun=true", "?dry_run=1", "?", "?%zz"] {
      for name in ["mac-13", "nope", "all"] {
        expect is_refused(remove_node("{name}{query}"), 400, "stray_query")
      }
    }

    for name in ["nope", "Mac", "mac-13%3F"] {
      expect is_refused(remove_node(name), 404, "unknown_platform")
    }

    expect is_refused(remove_node("all"), 409, "needs_root")
  }))
}

test "a moved platform keeps its files and its place in the list, and can be moved back" {
  with_releases(() => {
    expect tally(move_node("windows", "mac")) == [8, 9, 0, 0]
    expect expected("windows", "menu") == ""
    expect_entries([("mac-13", "apple"), ("mac-14", "apple")], "menu")
    expect_entries([("linux", "new"), ("android", "old"), ("mac", "old")], "box")
    expect lineage()[3..5] == ["windows mac", "mac all"]
    kill()
    start([])
    expect lineage()[3..5] == ["windows mac", "mac all"]
    expect tally(move_node("windows", "all")) == [9, 8, 0, 0]
    expect_first_entries()
  })
}

test "a later group can take in every other node, and then become the root" {
  with_releases(() => {
    expect add_node("unix", "all", "group").status() == 201
    for name in ["linux", "mac"] { expect move_node(name, "unix").status() == 200 }
    expect lineage().has("android linux")
    expect is_refused(remove_node("all"), 409, "needs_root")
    expect move_node("windows", "unix").status() == 200
    expect_entries([("linux", "new"), ("android", "old"), ("unix", "old")], "box")
    expect_entries([("mac-13", "thirteen"), ("mac-14", "fourteen"), ("unix", "plain")], "font")
    expect tally(remove_node("all")) == [8, 8, 0, 0]
    expect lineage().last() == "unix null"
    expect is_refused(add_node("all", none, "group"), 409, "needs_parent")
  })
}

test "a platform keeps what it inherited, wherever it moves and whatever is removed above it" {
  with_releases(() => {
    expect add_node("mac-15", "mac-14").status() == 201
    expect tally(move_node("mac-15", "mac")) == [8, 8, 0, 0]
    expect_entries([("all", "plain"), ("mac", "fourteen"), ("mac-13", "thirteen")], "font")
    expect tally(remove_node("mac")) == [8, 11, 0, 0]
    expect expected("mac-15", "font") == "fourteen" and expected("mac-15", "menu") == "apple"
  })
}

test "files and outputs follow a rename, and the old name is free at once" {
  with_releases(() => {
    fields = ["test", "sha256", "uploaded_by", "uploaded_at"]
    outputs = listed("/actual", "outputs", fields)
    wait(1m)
    expect tally(rename_node("mac-13", "ventura")) == [8, 8, 0, 0]
    expect expected("ventura", "font") == "thirteen"
    expect_entries([("all", "plain"), ("ventura", "thirteen"), ("mac-14", "fourteen")], "font")
    expect waiting_outputs() == ["font ventura", "legacy linux"]
    expect listed("/actual", "outputs", fields) == outputs
    expect is_refused(anonymous().get("/expected/mac-13/font"), 404, "unknown_platform")
    expect add_node("mac-13", "mac").status() == 201
    expect expected("mac-13", "font") == "plain"
  })
}

test "a patch may give both fields, a null for either, or what the node already has" {
  with_releases(() => {
    expect_no_change(() => {
      for body in [
        `{"name":"mac","parent":"all"}`,
        `{"name":null,"parent":"all"}`,
        `{"name":"mac","parent":null}`,
      ] {
        expect tally(patch_node("mac", body)) == [8, 8, 0, 0]
      }

      expect tally(rename_node("all", "all")) == [8, 8, 0, 0]
    })

    for _ in 0..2 {
      reply = with_key("patch").patch("/platforms/windows", `{"name":"wine","parent":"mac"}`)
      expect tally(reply) == [8, 9, 0, 0]
    }

    expect lineage()[3] == "wine mac"
  })
}

test "a refused patch changes nothing" {
  with_releases(() => expect_no_change(() => {
    expect anonymous().patch("/platforms/nope?x", `{}`).status() == 401
    expect machine().patch("/platforms/nope?x", `{}`).status() == 403
    expect is_refused(patch_node("nope?x", `{"name":"Mac"}`), 400, "stray_query")
    for body in [
      `{}`,
      `{"name":null,"parent":null}`,
      `{"name":"Mac"}`,
      `{"parent":""}`,
      `{"name":"apple","kind":"group"}`,
      `[]`,
      "",
    ] {
      for name in ["mac", "nope"] { expect patch_node(name, body).status() == 400 }
    }

    expect is_refused(
      patch_node("nope", `{"name":"linux","parent":"nope"}`),
      404,
      "unknown_platform",
    )
    expect is_refused(patch_node("mac", `{"name":"linux","parent":"nope"}`), 409, "name_taken")
    expect is_refused(patch_node("mac", `{"name":"linux","parent":"mac"}`), 409, "name_taken")
    expect is_refused(patch_node("mac", `{"name":"apple","parent":"apple"}`), 422, "unknown_parent")
    expect is_refused(patch_node("mac", `{"name":"apple","parent":"mac"}`), 409, "cycle")
    for (name, parent) in [("mac", "mac-13"), ("all", "all"), ("all", "android")] {
      expect is_refused(move_node(name, parent), 409, "cycle")
    }
  }))
}
