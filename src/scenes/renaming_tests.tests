// PATCH /tests/TEST.
import server/scenarios { anonymous, count_files_containing, kill, start, wait }
import /src/main { with_server }
import ./support/fixtures { all_expected, font_files, with_fonts }
import ./support/reading { encoded, expect_no_change, expected, listed, waiting_outputs }
import ./support/requests {
  accept, digest, is_refused, is_stray_query, machine, maintainer, rename_test, renaming, upload,
  upload_and_accept,
}

with scenarios

test "a renamed test has the same files and explanation, and can be renamed back" {
  with_fonts(() => expect_no_change(() => {
    explained = anonymous().get("/tests/font").body
    reply = rename_test("font", "text/font")
    expect reply.status() == 200 and reply.body == explained.replace(`"font"`, `"text/font"`)
    expect all_expected("text/font") == font_files
    kill()
    start([])
    expect all_expected("text/font") == font_files
    expect anonymous().get("/tests/font").status() == 404
    expect all_expected("font").all(contents => contents == "")
    expect listed("/tests", "tests", ["test"]) == ["font/bold", "legacy", "text/font"]

    expect rename_test("text/font", "font").body == explained
  }))
}

// Each waiting output of just this test, with all that's known of it but the test's name.
fn outputs_of(test: Str) -> List<Text> {
  listed("/actual", "outputs", ["test", "platform", "sha256", "uploaded_by", "uploaded_at"])
    .filter_map(line => line.strip_prefix("{test} ").map(rest => Text(rest)))
}

test "waiting outputs follow a renamed test, with their uploader and time" {
  with_fonts(() => {
    expect upload("windows", "font/bold", "b").status() == 200
    outputs = outputs_of("font")
    expect rename_test("font", "text/font").status() == 200
    kill()
    start([])
    expect waiting_outputs() == ["font/bold windows", "text/font windows", "text/font mac-13"]
    expect outputs_of("text/font") == outputs
    expect anonymous().get("/actual/mac-13/text/font").body == "w"
    expect is_refused(accept("font", "w", ["mac-13"]), 409, "unknown_file")
    expect maintainer().delete("/tests/font").status() == 404
  })
}

test "an output under the new name stops waiting if it's now expected, and so does the old name's" {
  with_fonts(() => {
    for (platform, contents) in [("linux", "plain"), ("mac-14", "plain"), ("mac-13", "thirteen")] {
      expect upload(platform, "text/font", contents).json_at("matches") == "false"
    }

    expect rename_test("font", "text/font").status() == 200
    expect listed("/actual", "outputs", ["test", "platform", "sha256"])
      == ["text/font windows {digest("x")}", "text/font mac-14 {digest("plain")}"]
    expect all_expected("text/font") == font_files
    expect is_refused(accept("text/font", "w", ["mac-13"]), 409, "unknown_file")
  })
}

test "an output under the new name replaces the old name's, and keeps its uploader and time" {
  with_fonts(() => {
    expect maintainer().call_with_bytes("PUT", "/actual/windows/text/font", "y").status() == 200
    wait(1m)

    // It does so even if the old name's is the newer.
    if each(false, true) { expect upload("windows", "font", "x").status() == 200 }
    kept = [copy outputs_of("text/font")[0], copy outputs_of("font")[1]]
    expect kept[0].starts_with("windows {digest("y")} ann ")
    expect kept[1].starts_with("mac-13 {digest("w")} bot ")
    expect rename_test("font", "text/font").status() == 200
    expect outputs_of("text/font") == kept and outputs_of("font").is_empty()
    expect is_refused(accept("text/font", "x", ["windows"]), 409, "unknown_file")
    expect accept("text/font", "w", ["mac-13"]).status() == 200
    expect expected("mac-13", "text/font") == "w"
  })
}

test "a rename deletes the file of an output that it replaces, unless something else needs it" {
  with_fonts(() => {
    _ = upload("linux", "font", "replaced by the rename")
    _ = upload("android", "font", "relic")
    for platform in ["linux", "android"] { _ = upload(platform, "text/font", "y") }
    expect rename_test("font", "text/font").status() == 200
    wait(1h, jumps: 10)
    expect count_files_containing("replaced by the rename") == 0
    expect expected("linux", "legacy") == "relic" and all_expected("text/font") == font_files
  })
}

test "a new name is taken as it is, and a platform with no file still has none" {
  with_fonts(() => {
    expect rename_test("legacy", "a b/é%3F?.html").text_at("test") == "a b/é%3F?.html"
    expect all_expected("a%20b/%C3%A9%253F%3F.html") == ["relic", "", "", "", ""]
    expect upload("linux", "legacy", "relic").json_at("matches") == "false"
    expect anonymous().get("/actual/linux/legacy").body == "relic"
  })
}

test "a refused rename changes nothing" {
  with_fonts(() => {
    expect rename_test("nope", "other").status() == 404
    expect upload("linux", "nope", "n").status() == 200
    expect_no_change(() => {
      for body in [renaming("other"), `{}`] {
        expect anonymous().patch("/tests/font?dry_run=true", body).status() == 401
        expect machine().patch("/tests/font?dry_run=true", body).status() == 403
        for target in ["font?dry_run=true", "font?", "nope?x"] {
          expect is_stray_query(maintainer().patch("/tests/{target}", body))
        }
      }

      for test in ["font", "nope"] {
        for body in [`{}`, `{"name":null}`, `{"name":"x","parent":"all"}`, `[]`, ""] {
          expect maintainer().patch("/tests/{test}", body).status() == 400
        }

        for name in ["a//b", "../a", "a/.", "", "a".repeat(1_001)[..], "a\u{85}b", "a\nb", "/a"] {
          expect is_refused(rename_test(test, name), 400, "bad_test_name")
        }
      }

      expect rename_test("font//bold", "other").status() == 400
      for name in ["other", "nope", "font"] { expect rename_test("nope", name).status() == 404 }
    })
  })
}

// Neither the platform nor the test exists, so a name that's allowed gets 404.
fn expect_judged_as_upload(name: Str) {
  statuses = (upload("nope", encoded(name), "").status(), rename_test("nope", name).status())

  // The server library refuses so long an address before any route sees it.
  if "/actual/nope/{encoded(name)}".size > 4_096 {
    expect statuses == (414, 400)
  } else {
    expect statuses is (400, 400) | (404, 404)
  }
}

test "a rename allows just the names that an upload does, of dots and what may divide them" {
  with_server(() => {
    var names: List<Text> = [""]
    for _ in 0..4 {
      names = names.flat_map(name => ["a", ".", "/", "\\", ";"].map(piece => name + piece))
      for name in names { expect_judged_as_upload(name) }
    }

    for code in 0..=0xff { expect_judged_as_upload("..{Char(u8(code))}") }
    for name in ["%2e%2e/a", "a%2Fb", "%00", "%25252525252e"] { expect_judged_as_upload(name) }
    for count in 500..=501 { expect_judged_as_upload("é".repeat(count)) }
    for count in 4_083..=4_084 { expect_judged_as_upload("a".repeat(count)) }
  })
}

test "a rename allows just the names that an upload does, of any text" (names: [Text; 8]) {
  with_server(() => {
    for name in names { expect_judged_as_upload(name) }
  })
}

test "a rename that would take a platform's file from another test is refused" {
  with_fonts(() => {
    expect_no_change(() => {
      for (test, name) in [("font", "font/bold"), ("font", "legacy"), ("legacy", "font")] {
        expect is_refused(rename_test(test, name), 409, "name_taken")
      }
    })

    // Linux has the same file in both, but Android would be left with none.
    upload_and_accept("new", "relic", ["linux", "android"])
    expect is_refused(rename_test("legacy", "new"), 409, "name_taken")

    expect maintainer().delete("/tests/legacy").status() == 204
    expect rename_test("font", "legacy").status() == 200
    expect all_expected("legacy") == font_files
  })
}

test "a rename finishes carrying over a test that was begun by hand" {
  with_fonts(() => {
    upload_and_accept("text/font", "thirteen", ["mac-13"])
    expect rename_test("font", "text/font").status() == 200
    expect all_expected("text/font") == font_files
    expect anonymous().get("/tests/font").status() == 404
  })
}

test "renaming a test to the name that it has loses nothing" {
  with_fonts(() => {
    expect_no_change(() => {
      expect rename_test("font", "font").body == anonymous().get("/tests/font").body
    })

    expect all_expected("font") == font_files
  })
}
