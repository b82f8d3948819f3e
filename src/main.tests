// These tests run the real server on a simulated network, disk and clock.
import server/access_test { Customer }
import server/request_search
import server/scenarios { anonymous, checkpoint, count_files_containing, kill, start, wait }
import ./samples
import ./scenes/support/fixtures {
  all_expected, every_desktop, every_platform, font_files, with_fonts, with_sample_tree,
}
import ./scenes/support/reading { everything, expect_entries, expected, listed, waiting_outputs }
import ./scenes/support/requests {
  accept, acceptance, add_node, add_nodes, digest, is_refused, is_stray_query, machine, maintainer,
  move_node, patch_node, remove_node, rename_test, renaming, tally, upload, upload_and_accept,
  with_key,
}

with scenarios

const tokens: [Str] = [
  "MAINTAINER_TOKENS=ann:token-of-ann-0123456789", "MACHINE_TOKENS=bot:token-of-bot-0123456789",
]

pub fn with_server(scene: fn()) { scenarios.run(main, settings: tokens, scene) }

test "the server doesn't start if a machine has a maintainer's name or token" {
  with_server(() => {
    kill()
    since = checkpoint()
    start(["MACHINE_TOKENS={each("ann:token-of-bot-0123456789", "bot:token-of-ann-0123456789")}"])
    expect since.exit_codes() == [2]
  })
}

test "the server doesn't start without both lists of tokens" {
  scenarios.run(main, autostart: false, () => {
    since = checkpoint()
    start([tokens[each(0, 1)]])
    expect since.exit_codes() == [2]
  })
}

// The data folder of a server that was built before the fix to ties. It has the tree of
// `with_desktops`, and test "t" with mac-13's file on the group "mac", where that saves nothing.
const old_data = embed "golden/before_ties_fix/"

fn with_old_data(scene: fn()) {
  paths = old_data.map(((name, _)) => "data/{name}")
  files = List.filled_by(paths.size, i => (paths[i][..], old_data[i].1))
  scenarios.run(main, settings: tokens, files: files, scene)
}

test "data from before the fix to ties opens, and stays as it is until its test's next acceptance" {
  with_old_data(() => {
    expect add_node("mac-15", "mac").status() == 201
    upload_and_accept("other", "thirteen", ["linux"])
    expect maintainer().delete("/tests/other").status() == 204
    expect_entries([("all", "generic"), ("mac", "thirteen"), ("mac-14", "fourteen")])
    expect anonymous().get("/actual/windows/t").body == "waiting"

    expect accept("t", "generic", ["mac-15"]).status() == 200
    kill()
    start([])
    expect_entries([("all", "generic"), ("mac-13", "thirteen"), ("mac-14", "fourteen")])
    expect every_desktop.map(name => expected(name, "t"))
      == ["generic", "generic", "thirteen", "fourteen"]
  })
}

test "a removal or a move settles the old data's ties, and a rename doesn't" {
  with_old_data(() => {
    expect tally(patch_node("mac", `{"name":"apple","parent":"all"}`)) == [3, 3, 0, 0]
    expect_entries([("all", "generic"), ("apple", "thirteen"), ("mac-14", "fourteen")])
    expect add_node("spare", "all", "group").status() == 201
    reply = if each(true, false) { remove_node("spare") } else { move_node("spare", "linux") }
    expect tally(reply) == [3, 3, 0, 0]
    expect_entries([("all", "generic"), ("mac-13", "thirteen"), ("mac-14", "fourteen")])
    expect anonymous().get("/actual/windows/t").body == "waiting"
  })
}

test "removing a test keeps the files that it shared with another" {
  with_sample_tree(() => {
    for test in ["a", "a/b"] {
      upload_and_accept(test, "old", ["linux"])
      _ = upload("linux", test, "new")
    }

    expect machine().delete("/tests/a").status() == 403
    expect maintainer().delete("/tests/a").status() == 204
    expect maintainer().delete("/tests/a").status() == 404
    expect expected("linux", "a") == "" and anonymous().get("/actual/linux/a").status() == 404
    expect expected("linux", "a/b") == "old" and anonymous().get("/actual/linux/a/b").body == "new"
  })
}

// Makes one write of each kind, under the same keys each time, and returns the replies.
fn write_with_keys() -> List<(Int, Text)> {
  replies = [
    with_key("add").post("/platforms", `{"name":"bsd","parent":"all"}`),
    with_key("remove").delete("/tests/t"),
    with_key("upload").call_with_bytes("PUT", "/actual/linux/t", "first"),
    with_key("accept").post("/accept", acceptance("t", "first", ["linux"])),
  ]

  replies.map(reply => (reply.status(), copy reply.body))
}

test "a write that repeats an idempotency key doesn't undo later ones, even after a crash" {
  with_sample_tree(() => {
    _ = upload("linux", "t", "to be removed")
    replies = write_with_keys()
    expect replies.map(reply => reply.0) == [201, 204, 200, 200]
    upload_and_accept("t", "first", ["windows"])
    upload_and_accept("t", "second", ["linux"])
    kill()
    start([])
    expect write_with_keys() == replies
    expect all_expected("t") == ["second", "", "", "", "first"]
    expect anonymous().get("/actual/linux/t").status() == 404
  })
}

// Both platforms expect "plain" of the test a.html, and "one" of its variant a.html?v=1.
fn with_variant(scene: fn()) {
  with_server(() => {
    add_nodes([
      samples.group("all", none),
      samples.platform("linux", 0),
      samples.platform("mac", 0),
    ])
    upload_and_accept("a.html", "plain", ["linux", "mac"])
    expect upload("linux", "a.html%3Fv=1", "one").status() == 200
    expect accept("a.html?v=1", "one", ["linux", "mac"]).status() == 200
    scene()
  })
}

test "a removal with a stray query removes neither a test nor its variant" {
  with_variant(() => {
    expect is_stray_query(maintainer().delete("/tests/a.html?v=1"))
    expect listed("/tests", "tests", ["test"]) == ["a.html", "a.html?v=1"]
    expect maintainer().delete("/tests/a.html%3Fv=1").status() == 204
    expect listed("/tests", "tests", ["test"]) == ["a.html"]
  })
}

test "a read with a stray query is refused, whatever follows the question mark" {
  with_variant(() => {
    for path in ["/expected/linux/a.html", "/actual/linux/a.html", "/tests/a.html"] {
      for query in ["?v=1", "?1-10", "?limit=1", "?%zz", "?"] {
        expect is_stray_query(anonymous().get("{path}{query}"))
        expect anonymous().call("HEAD", "{path}{query}", "").status() == 400
      }
    }

    expect expected("linux", "a.html%3Fv=1") == "one"
  })
}

test "an upload with a stray query neither replaces nor clears another test's output" {
  with_variant(() => {
    expect upload("linux", "a.html", "x").status() == 200
    for contents in ["y", "plain"] {
      expect is_stray_query(upload("linux", "a.html?v=1", contents))
    }

    expect is_stray_query(anonymous().get("/actual/linux/a.html?v=1"))
    expect listed("/actual", "outputs", ["test", "platform", "sha256"])
      == ["a.html linux {digest("x")}"]
  })
}

test "a stray query is refused after the token is checked, and before any name is" {
  with_variant(() => {
    expect anonymous().delete("/tests/a.html?v=1").status() == 401
    expect machine().delete("/tests/a.html?v=1").status() == 403
    expect anonymous().call_with_bytes("PUT", "/actual/linux/a.html?v=1", "x").status() == 401
    for path in ["/expected/nope/a.html", "/expected/all/a.html", "/tests/missing", "/tests/"] {
      expect is_stray_query(anonymous().get("{path}?v=1"))
    }

    expect is_stray_query(upload("nope", "a.html?v=1", "x"))
    expect is_stray_query(upload("linux", "a%C2%9B?v=1", "x"))
  })
}

test "a stray query doesn't use up its idempotency key" {
  with_variant(() => {
    expect is_stray_query(with_key("remove").delete("/tests/a.html?v=1"))
    expect with_key("remove").delete("/tests/a.html%3Fv=1").status() == 204
  })
}

test "a read whose path names no test still takes a query" {
  with_variant(() => {
    expect listed("/tests?prefix=a.html%3F&limit=1&x=1", "tests", ["test"]) == ["a.html?v=1"]
    for path in ["/platforms", "/tests", "/actual", "/healthz"] {
      expect anonymous().get("{path}?x=1").status() == 200
    }
  })
}

// Parts of an address that a server might drop, stop at or misread. One that `needs_encoding` isn't
// a way to write a name.
table Piece        | written: Str | needs_encoding: Bool {
  question         | "?"          | true
  encoded_question | "%3F"        | false
  twice_encoded    | "%253F"      | false
  hash             | "#"          | true
  encoded_hash     | "%23"        | false
  backslash        | "\\"         | true
  semicolon        | ";"          | false
  ampersand        | "&"          | false
  plus             | "+"          | false
  space            | "%20"        | false
  slash            | "/"          | false
  dot              | "."          | false
  small            | "v=1"        | false
  capital          | "V=1"        | false
}

type Pieces = List<Piece> where 1 <= it.size <= 4

// Every route whose path names a test.
table TestRoute | method: Str | prefix: Str {
  expectation   | "GET"       | "/expected/linux/"
  output        | "GET"       | "/actual/linux/"
  explanation   | "GET"       | "/tests/"
  upload        | "PUT"       | "/actual/linux/"
  rename        | "PATCH"     | "/tests/"
  removal       | "DELETE"    | "/tests/"
}

// Gives a test an expectation and a waiting output that say whose they are. Returns false if no
// test may have that name.
fn add_test(name: Str) -> Bool {
  encoded = name.percent_encode().replace("%2F", "/")
  if upload("linux", encoded, "expected of {name}").status() == 400 { return false }
  expect accept(name, "expected of {name}", ["linux"]).status() == 200
  expect upload("linux", encoded, "output of {name}").status() == 200
  true
}

// Each test's name with its number of entries, and then with its waiting output's hash.
fn holdings() -> List<(Text, Text)> {
  lines = listed("/tests", "tests", ["test", "entry_count"])
    + listed("/actual", "outputs", ["test", "sha256"])
  lines.map(line => {
    (name, held) = line.cut_last(' ')
    (copy name, copy (held else panic("a line has two fields")))
  })
}

// Writes "t" and then these pieces as the name, on each route. A request has to reach the test with
// that whole name and no other, or else be refused and change nothing.
fn expect_whole_name_reached(pieces: [Piece]) {
  with_server(() => {
    add_nodes([samples.platform("linux", none)])

    // Wherever the name is cut short, there's another test to be mistaken for it.
    var written = "t", name = "t", exists = add_test(name)
    for piece in pieces {
      written.add(piece.written)
      name = written.percent_decode() else panic("every piece decodes")
      exists = add_test(name)
    }

    // A `;` only needs encoding before a slash, where a proxy might split the path.
    is_well_written = exists
      and not pieces.any(piece => piece.needs_encoding)
      and not (written.cut(';').1 else "").has('/')
    for route in TestRoute.all {
      before = holdings()
      target = "{route.prefix}{written}"
      reply = match route {
        :upload => maintainer().call(route.method, target, "new", :text)
        :rename => maintainer().call(route.method, target, renaming("u"))
        else => maintainer().call(route.method, target, "", :text)
      }

      if reply.status() >= 300 {
        expect not is_well_written and holdings() == before
        continue
      }

      var wanted = copy before
      match route {
        :expectation => expect reply.body == "expected of {name}"
        :output => expect reply.body == "output of {name}"
        :explanation => expect reply.text_at("test") == name
        :upload => {
          at = wanted.find((name, digest("output of {name}"))) else panic("it had an output")
          wanted[at] = (name, digest("new"))
        }
        :rename => {
          expect expected("linux", "u") == "expected of {name}"
          expect holdings().sorted()
            == before
              .map(held => (Text(if held.0 == name { "u" } else { held.0 }), copy held.1))
              .sorted()
          expect rename_test("u", name).status() == 200
        }
        :removal => wanted.retain(held => held.0 != name)
      }

      expect holdings() == wanted
    }
  })
}

test "no piece of an address leads to a test without that whole name" {
  expect_whole_name_reached([each(Piece.all)])
}

test "no run of pieces leads to a test without that whole name" (pieces: Pieces) {
  set_time_limit(5m)
  expect_whole_name_reached(pieces)
}

test "a semicolon before a slash leads to no other test" {
  expect_whole_name_reached([:semicolon, :slash])
}

test "a renamed test has the same files and explanation, and can be renamed back" {
  with_fonts(() => {
    before = everything()
    explained = anonymous().get("/tests/font").body
    reply = rename_test("font", "text/font")
    expect reply.status() == 200 and reply.body == explained.replace(`"font"`, `"text/font"`)
    expect all_expected("text/font") == font_files
    kill()
    start([])
    expect all_expected("text/font") == font_files
    expect anonymous().get("/tests/font").status() == 404
    expect all_expected("font").all(contents => contents == "")
    expect listed("/tests", "tests", ["test"]) == ["font/bold", "legacy", "text/font"]

    expect rename_test("text/font", "font").body == explained
    expect everything() == before
  })
}

// Each waiting output of just this test, with all that's known of it but the test's name.
fn outputs_of(test: Str) -> List<Text> {
  listed("/actual", "outputs", ["test", "platform", "sha256", "uploaded_by", "uploaded_at"])
    .filter_map(line => line.strip_prefix("{test} ").map(rest => Text(rest)))
}

test "waiting outputs follow a renamed test, with their uploader and time" {
  with_fonts(() => {
    expect upload("windows", "font/bold", "b").status() == 200
    outputs = outputs_of("font")
    expect rename_test("font", "text/font").status() == 200
    kill()
    start([])
    expect waiting_outputs() == ["font/bold windows", "text/font windows", "text/font mac-13"]
    expect outputs_of("text/font") == outputs
    expect anonymous().get("/actual/mac-13/text/font").body == "w"
    expect is_refused(accept("font", "w", ["mac-13"]), 409, "unknown_file")
    expect maintainer().delete("/tests/font").status() == 404
  })
}

test "an output under the new name stops waiting if it's now expected, and so does the old name's" {
  with_fonts(() => {
    for (platform, contents) in [("linux", "plain"), ("mac-14", "plain"), ("mac-13", "thirteen")] {
      expect upload(platform, "text/font", contents).json_at("matches") == "false"
    }

    expect rename_test("font", "text/font").status() == 200
    expect listed("/actual", "outputs", ["test", "platform", "sha256"])
      == ["text/font windows {digest("x")}", "text/font mac-14 {digest("plain")}"]
    expect all_expected("text/font") == font_files
    expect is_refused(accept("text/font", "w", ["mac-13"]), 409, "unknown_file")
  })
}

test "an output under the new name replaces the old name's, and keeps its uploader and time" {
  with_fonts(() => {
    expect maintainer().call_with_bytes("PUT", "/actual/windows/text/font", "y").status() == 200
    wait(1m)

    // It does so even if the old name's is the newer.
    if each(false, true) { expect upload("windows", "font", "x").status() == 200 }
    kept = [copy outputs_of("text/font")[0], copy outputs_of("font")[1]]
    expect kept[0].starts_with("windows {digest("y")} ann ")
    expect kept[1].starts_with("mac-13 {digest("w")} bot ")
    expect rename_test("font", "text/font").status() == 200
    expect outputs_of("text/font") == kept and outputs_of("font").is_empty()
    expect is_refused(accept("text/font", "x", ["windows"]), 409, "unknown_file")
    expect accept("text/font", "w", ["mac-13"]).status() == 200
    expect expected("mac-13", "text/font") == "w"
  })
}

test "a rename deletes the file of an output that it replaces, unless something else needs it" {
  with_fonts(() => {
    _ = upload("linux", "font", "replaced by the rename")
    _ = upload("android", "font", "relic")
    for platform in ["linux", "android"] { _ = upload(platform, "text/font", "y") }
    expect rename_test("font", "text/font").status() == 200
    wait(1h, jumps: 10)
    expect count_files_containing("replaced by the rename") == 0
    expect expected("linux", "legacy") == "relic" and all_expected("text/font") == font_files
  })
}

test "a new name is taken as it is, and a platform with no file still has none" {
  with_fonts(() => {
    expect rename_test("legacy", "a b/é%3F?.html").text_at("test") == "a b/é%3F?.html"
    expect all_expected("a%20b/%C3%A9%253F%3F.html") == ["relic", "", "", "", ""]
    expect upload("linux", "legacy", "relic").json_at("matches") == "false"
    expect anonymous().get("/actual/linux/legacy").body == "relic"
  })
}

test "a rename that repeats its idempotency key gets the same reply, and isn't done again" {
  with_fonts(() => {
    first = with_key("rename").patch("/tests/font", renaming("text/font"))
    repeat = with_key("rename").patch("/tests/font", renaming("text/font"))
    expect first.status() == 200 and repeat.status() == 200 and repeat.body == first.body
    expect rename_test("font", "text/font").status() == 404

    // A late repeat leaves a new test of the old name alone.
    upload_and_accept("font", "plain", ["linux"])
    before = everything()
    expect with_key("rename").patch("/tests/font", renaming("text/font")).body == first.body
    expect everything() == before
  })
}

test "a refused rename changes nothing" {
  with_fonts(() => {
    expect rename_test("nope", "other").status() == 404
    expect upload("linux", "nope", "n").status() == 200
    before = everything()
    for body in [renaming("other"), `{}`] {
      expect anonymous().patch("/tests/font?dry_run=true", body).status() == 401
      expect machine().patch("/tests/font?dry_run=true", body).status() == 403
      for target in ["font?dry_run=true", "font?", "nope?x"] {
        expect is_stray_query(maintainer().patch("/tests/{target}", body))
      }
    }

    for test in ["font", "nope"] {
      for body in [`{}`, `{"name":null}`, `{"name":"x","parent":"all"}`, `[]`, ""] {
        expect maintainer().patch("/tests/{test}", body).status() == 400
      }

      for name in ["a//b", "../a", "a/.", "", "a".repeat(1_001)[..], "a\u{85}b", "a\nb", "/a"] {
        expect is_refused(rename_test(test, name), 400, "bad_test_name")
      }
    }

    expect rename_test("font//bold", "other").status() == 400
    for name in ["other", "nope", "font"] { expect rename_test("nope", name).status() == 404 }
    expect everything() == before
  })
}

// Neither the platform nor the test exists, so a name that's allowed gets 404.
fn expect_judged_as_upload(name: Str) {
  encoded = name.percent_encode().replace("%2F", "/")
  statuses = (upload("nope", encoded, "").status(), rename_test("nope", name).status())

  // The server library refuses so long an address before any route sees it.
  if "/actual/nope/{encoded}".size > 4_096 {
    expect statuses == (414, 400)
  } else {
    expect statuses is (400, 400) | (404, 404)
  }
}

test "a rename allows just the names that an upload does, of dots and what may divide them" {
  with_server(() => {
    var names: List<Text> = [""]
    for _ in 0..4 {
      names = names.flat_map(name => ["a", ".", "/", "\\", ";"].map(piece => name + piece))
      for name in names { expect_judged_as_upload(name) }
    }

    for code in 0..=0xff { expect_judged_as_upload("..{Char(u8(code))}") }
    for name in ["%2e%2e/a", "a%2Fb", "%00", "%25252525252e"] { expect_judged_as_upload(name) }
    for count in 500..=501 { expect_judged_as_upload("é".repeat(count)) }
    for count in 4_083..=4_084 { expect_judged_as_upload("a".repeat(count)) }
  })
}

test "a rename allows just the names that an upload does, of any text" (names: [Text; 8]) {
  with_server(() => {
    for name in names { expect_judged_as_upload(name) }
  })
}

test "a rename that would take a platform's file from another test is refused" {
  with_fonts(() => {
    before = everything()
    for (test, name) in [("font", "font/bold"), ("font", "legacy"), ("legacy", "font")] {
      expect is_refused(rename_test(test, name), 409, "name_taken")
    }

    expect everything() == before

    // Linux has the same file in both, but Android would be left with none.
    upload_and_accept("new", "relic", ["linux", "android"])
    expect is_refused(rename_test("legacy", "new"), 409, "name_taken")

    expect maintainer().delete("/tests/legacy").status() == 204
    expect rename_test("font", "legacy").status() == 200
    expect all_expected("legacy") == font_files
  })
}

test "a rename finishes carrying over a test that was begun by hand" {
  with_fonts(() => {
    upload_and_accept("text/font", "thirteen", ["mac-13"])
    expect rename_test("font", "text/font").status() == 200
    expect all_expected("text/font") == font_files
    expect anonymous().get("/tests/font").status() == 404
  })
}

test "renaming a test to the name that it has loses nothing" {
  with_fonts(() => {
    before = everything()
    expect rename_test("font", "font").body == anonymous().get("/tests/font").body
    expect everything() == before
    expect all_expected("font") == font_files
  })
}

test "renaming a test settles the old data's ties" {
  with_old_data(() => {
    name = each("t", "u")
    expect rename_test("t", name).status() == 200
    expect_entries([("all", "generic"), ("mac-13", "thirteen"), ("mac-14", "fourteen")], name)
  })
}

// Everyone works on one project, so the search below starts from one tree and one test.
fn with_project(scene: fn()) {
  with_sample_tree(() => {
    upload_and_accept("t", "old", every_platform)
    scene()
  })
}

fn set_up_people(name: Str) -> Customer {
  _ = add_node("of-{name}", "linux")
  _ = move_node("of-{name}", "android")
  _ = add_node("spare", "linux")
  _ = remove_node("spare")
  upload_and_accept("draft", "first", ["linux"])
  _ = rename_test("draft", "of-{name}")
  _ = upload("android", "of-{name}", "second")
  for path in ["/tests", "/expected/linux", "/actual/android"] {
    _ = maintainer().get("{path}/of-{name}")
  }

  Customer { people: [maintainer(), machine()] }
}

test "no sequence of requests breaks a rule" (seed: request_search.Seed) {
  request_search.run(with_project, seed, set_up_people)
}
