// How a test's name is read from an address, on every route that has one in its path.
import server/scenarios { anonymous }
import /src/main { with_server }
import /src/samples
import ./support/fixtures { with_newer_output }
import ./support/reading { Fact, encoded, expected, listed, snapshot }
import ./support/requests {
  accept, add_nodes, digest, is_stray_query, machine, maintainer, rename_test, renaming, upload,
  upload_and_accept, with_key,
}

with scenarios

// Both platforms expect "plain" of the test a.html, and "one" of its variant a.html?v=1.
fn with_variant(scene: fn()) {
  with_server(() => {
    add_nodes([
      samples.group("all", none),
      samples.platform("linux", 0),
      samples.platform("mac", 0),
    ])
    upload_and_accept("a.html", "plain", ["linux", "mac"])
    expect upload("linux", "a.html%3Fv=1", "one").status() == 200
    expect accept("a.html?v=1", "one", ["linux", "mac"]).status() == 200
    scene()
  })
}

test "a removal with a stray query removes neither a test nor its variant" {
  with_variant(() => {
    expect is_stray_query(maintainer().delete("/tests/a.html?v=1"))
    expect listed("/tests", "tests", ["test"]) == ["a.html", "a.html?v=1"]
    expect maintainer().delete("/tests/a.html%3Fv=1").status() == 204
    expect listed("/tests", "tests", ["test"]) == ["a.html"]
  })
}

test "a read with a stray query is refused, whatever follows the question mark" {
  with_variant(() => {
    for path in ["/expected/linux/a.html", "/actual/linux/a.html", "/tests/a.html"] {
      for query in ["?v=1", "?1-10", "?limit=1", "?%zz", "?"] {
        expect is_stray_query(anonymous().get("{path}{query}"))
        expect anonymous().call("HEAD", "{path}{query}", "").status() == 400
      }
    }

    expect expected("linux", "a.html%3Fv=1") == "one"
  })
}

test "an upload with a stray query neither replaces nor clears another test's output" {
  with_variant(() => {
    expect upload("linux", "a.html", "x").status() == 200
    for contents in ["y", "plain"] {
      expect is_stray_query(upload("linux", "a.html?v=1", contents))
    }

    expect is_stray_query(anonymous().get("/actual/linux/a.html?v=1"))
    expect listed("/actual", "outputs", ["test", "platform", "sha256"])
      == ["a.html linux {digest("x")}"]
  })
}

test "a stray query is refused after the token is checked, and before any name is" {
  with_variant(() => {
    expect anonymous().delete("/tests/a.html?v=1").status() == 401
    expect machine().delete("/tests/a.html?v=1").status() == 403
    expect anonymous().call_with_bytes("PUT", "/actual/linux/a.html?v=1", "x").status() == 401
    for path in ["/expected/nope/a.html", "/expected/all/a.html", "/tests/missing", "/tests/"] {
      expect is_stray_query(anonymous().get("{path}?v=1"))
    }

    expect is_stray_query(upload("nope", "a.html?v=1", "x"))
    expect is_stray_query(upload("linux", "a%C2%9B?v=1", "x"))
  })
}

test "a stray query doesn't use up its idempotency key" {
  with_variant(() => {
    expect is_stray_query(with_key("remove").delete("/tests/a.html?v=1"))
    expect with_key("remove").delete("/tests/a.html%3Fv=1").status() == 204
  })
}

test "a read whose path names no test still takes a query" {
  with_variant(() => {
    expect listed("/tests?prefix=a.html%3F&limit=1&x=1", "tests", ["test"]) == ["a.html?v=1"]
    for path in ["/platforms", "/tests", "/actual", "/healthz"] {
      expect anonymous().get("{path}?x=1").status() == 200
    }
  })
}

// Parts of an address that a server might drop, stop at or misread. One that `needs_encoding` isn't
// a way to write a name.
table Piece        | written: Str | needs_encoding: Bool {
  question         | "?"          | true
  encoded_question | "%3F"        | false
  twice_encoded    | "%253F"      | false
  hash             | "#"          | true
  encoded_hash     | "%23"        | false
  backslash        | "\\"         | true
  semicolon        | ";"          | false
  ampersand        | "&"          | false
  plus             | "+"          | false
  space            | "%20"        | false
  slash            | "/"          | false
  dot              | "."          | false
  small            | "v=1"        | false
  capital          | "V=1"        | false
}

type Pieces = List<Piece> where 1 <= it.size <= 4

// Every route whose path names a test.
table TestRoute | method: Str | prefix: Str {
  expectation   | "GET"       | "/expected/linux/"
  output        | "GET"       | "/actual/linux/"
  explanation   | "GET"       | "/tests/"
  upload        | "PUT"       | "/actual/linux/"
  rename        | "PATCH"     | "/tests/"
  removal       | "DELETE"    | "/tests/"
}

// Gives a test an expectation and a waiting output that say whose they are. Returns false if no
// test may have that name.
fn add_test(name: Str) -> Bool {
  if upload("linux", encoded(name), "expected of {name}").status() == 400 { return false }
  expect accept(name, "expected of {name}", ["linux"]).status() == 200
  expect upload("linux", encoded(name), "output of {name}").status() == 200
  true
}

// Writes "t" and then these pieces as the name, on each route. A request has to reach the test with
// that whole name and no other, or else be refused and change nothing.
fn expect_whole_name_reached(pieces: [Piece]) {
  with_server(() => {
    add_nodes([samples.platform("linux", none)])

    // Wherever the name is cut short, there's another test to be mistaken for it.
    var written = "t", name = "t", exists = add_test(name)
    for piece in pieces {
      written.add(piece.written)
      name = written.percent_decode() else panic("every piece decodes")
      exists = add_test(name)
    }

    // A `;` only needs encoding before a slash, where a proxy might split the path.
    is_well_written = exists
      and not pieces.any(piece => piece.needs_encoding)
      and not (written.cut(';').1 else "").has('/')
    var facts = snapshot()
    for route in TestRoute.all {
      target = "{route.prefix}{written}"
      reply = match route {
        :upload => maintainer().call(route.method, target, "new", :text)
        :rename => maintainer().call(route.method, target, renaming("u"))
        else => maintainer().call(route.method, target, "", :text)
      }

      before = replace(edit facts, snapshot())
      if reply.status() >= 300 {
        expect not is_well_written and facts == before
        continue
      }

      match route {
        :expectation => expect reply.body == "expected of {name}" and facts == before
        :output => expect reply.body == "output of {name}" and facts == before
        :explanation => expect reply.text_at("test") == name and facts == before
        :upload => {
          expect listed("/actual", "outputs", ["test", "sha256"]).has("{name} {digest("new")}")
          expect apart_from_output(facts, name) == apart_from_output(before, name)
        }
        :rename => {
          expect expected("linux", "u") == "expected of {name}"
          expect Set.of(facts) == Set.of(before.map(fact => if fact.test == name {
            Fact { ..fact, test: "u" }
          } else {
            fact
          }))

          expect rename_test("u", name).status() == 200
          facts = snapshot()
          expect facts == before
        }
        :removal => expect facts == before.filter(fact => fact.test != name)
      }
    }
  })
}

fn apart_from_output(facts: [Fact], test: Str) -> List<Fact> {
  facts.filter(fact => fact.test != test or not fact.route.starts_with("/actual"))
}

test "no piece of an address leads to a test without that whole name" {
  expect_whole_name_reached([each(Piece.all)])
}

test "no run of pieces leads to a test without that whole name" (pieces: Pieces) {
  set_time_limit(5m)
  expect_whole_name_reached(pieces)
}

test "a semicolon before a slash leads to no other test" {
  expect_whole_name_reached([:semicolon, :slash])
}

test "a doubled slash redirects a read, and gets a removal refused" {
  with_newer_output(() => {
    moved = anonymous().get("/expected/linux/a//b")
    expect moved.status() == 308 and moved.header("location") == "/expected/linux/a/b"
    expect maintainer().delete("/tests/t//").status() == 400
    expect expected("linux", "t") == "only"
  })
}
