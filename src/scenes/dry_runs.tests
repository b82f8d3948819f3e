// Writes that ask for a dry run, on the two routes that have one and on those that don't.
import server/scenarios { anonymous, wait }
import ./support/fixtures { with_newer_output, with_releases }
import ./support/reading { expect_no_change, expected, snapshot }
import ./support/requests {
  acceptance, is_refused, machine, maintainer, move_node, patch_node, remove_node, rename_node,
  renaming, tally, with_key,
}

with scenarios

test "a dry run leaves every file on the disk, and nothing for a restart to find" {
  with_releases(() => {
    expect_no_change(() => {
      expect tally(remove_node("mac-13?dry_run=true")) == [8, 6, 1, 1]
      expect tally(move_node("windows?dry_run=true", "mac")) == [8, 9, 0, 0]
      expect tally(rename_node("mac-13?dry_run=true", "ventura")) == [8, 8, 0, 0]
      wait(1h, jumps: 10)
    })

    expect expected("mac-13", "legacy") == "relic"
    expect anonymous().get("/actual/mac-13/font").body == "w"
  })
}

test "a dry run is refused as the real request would be" {
  with_releases(() => expect_no_change(() => {
    expect anonymous().delete("/platforms/mac-13?dry_run=true").status() == 401
    expect machine().delete("/platforms/mac-13?dry_run=true").status() == 403
    expect machine().patch("/platforms/mac?dry_run=true", `{"name":"apple"}`).status() == 403
    expect patch_node("mac?dry_run=true", `{}`).status() == 400
    expect is_refused(remove_node("nope?dry_run=true"), 404, "unknown_platform")
    expect is_refused(remove_node("all?dry_run=true"), 409, "needs_root")
    expect is_refused(move_node("mac?dry_run=true", "mac-13"), 409, "cycle")
  }))
}

test "a query that's nearly a dry run's changes nothing" {
  with_releases(() => expect_no_change(() => {
    for query in [
      "dry_run", "dry_run=false", "dry_run=TRUE", "dry_run=true&", "dry_run=true&dry_run=true",
      "x=1&dry_run=true", "dry%5Frun=true", "?dry_run=true", "dry_run=true?",
    ] {
      expect is_refused(remove_node("mac-13?{query}"), 400, "stray_query")
      expect is_refused(move_node("windows?{query}", "mac"), 400, "stray_query")
    }
  }))
}

test "a dry run that's asked for in the body is refused, and removes nothing" {
  with_releases(() => {
    expect_no_change(() => {
      for body in [`{"dry_run":true}`, "dry_run=true"] {
        expect maintainer().call("DELETE", "/platforms/mac-13", body).status() == 400
      }

      expect patch_node("windows", `{"parent":"mac","dry_run":true}`).status() == 400
    })

    expect tally(maintainer().call("DELETE", "/platforms/mac-13", `{}`)) == [8, 6, 1, 1]
  })
}

test "a dry run ignores its idempotency key, even one that's used or malformed" {
  with_releases(() => {
    expect tally(with_key("k").delete("/platforms/mac-13?dry_run=true")) == [8, 6, 1, 1]
    expect tally(with_key("k").delete("/platforms/linux")) == [8, 6, 0, 1]
    for key in ["k", "", "a b", "k".repeat(2_000)] {
      expect tally(with_key(key).delete("/platforms/mac-13?dry_run=true")) == [6, 4, 1, 1]
    }

    expect is_refused(
      with_key("k").delete("/platforms/linux?dry_run=true"),
      404,
      "unknown_platform",
    )
    expect is_refused(with_key("k").delete("/platforms/mac-13"), 409, "key_reused")
  })
}

test "an acceptance or a new node with a query is refused, after its token and before its body" {
  with_newer_output(() => expect_no_change(() => {
    for (path, body) in [
      ("/accept", acceptance("t", "newer", ["linux"])),
      ("/platforms", Text(`{"name":"ios","parent":"all"}`)),
    ] {
      for query in ["?dry_run=true", "?x=1", "?"] {
        target = "{path}{query}"
        expect anonymous().post(target, body).status() == 401
        expect machine().post(target, body).status() == 403
        for sent in [body[..], `{}`, "junk"] {
          expect is_refused(maintainer().post(target, sent), 400, "stray_query")
        }
      }
    }
  }))
}

// A request for each route that writes, which would change what `with_newer_output` sets up.
table Write | method: Str | pattern: Str          | path: Str {
  add_node  | "POST"      | "/platforms"          | "/platforms"
  edit_node | "PATCH"     | "/platforms/:name"    | "/platforms/linux"
  retire    | "DELETE"    | "/platforms/:name"    | "/platforms/linux"
  upload    | "PUT"       | "/actual/:platform/*" | "/actual/linux/t"
  accept    | "POST"      | "/accept"             | "/accept"
  rename    | "PATCH"     | "/tests/*"            | "/tests/t"
  remove    | "DELETE"    | "/tests/*"            | "/tests/t"
}

fn Write.body(self) -> Text {
  match self {
    :add_node => `{"name":"ios","parent":"all"}`
    :edit_node | :rename => renaming("other")
    :upload => "newest"
    :accept => acceptance("t", "newer", ["linux"])
    :retire | :remove => ""
  }
}

// The ways in which someone might ask for a dry run, whether or not the route has one.
fn Write.ask_for_dry_runs(self, word: Str) {
  body = @body()
  for query in [Text(word), "{word}=true", "{word}=1", "x=1&{word}=true"] {
    _ = maintainer().call(@method, "{@path}?{query}", body)
  }

  if self is :upload { return }  // Its body is the file, whatever that says.
  other_fields = if body == "" { Text("}") } else { ",{body[1..]}" }
  _ = maintainer().call(@method, @path, "\{\"{word}\":true{other_fields}")
  for body_type in scenarios.BodyType.all {
    _ = maintainer().call(@method, @path, "{word}=true", body_type)
  }
}

test "a write that asks for a dry run changes nothing, on every route" {
  with_newer_output(() => {
    // A new route fails here until it has a row in `Write`.
    expect scenarios.served_routes().filter(route => route.0 != "GET").sorted()
      == Write.all.map(write => (Text(write.method), Text(write.pattern))).sorted()

    write = each(Write.all)
    expect_no_change(() => {
      for word in ["dry_run", "dry-run", "dryRun"] { write.ask_for_dry_runs(word) }
    })

    // The same request does change something if it doesn't ask.
    before = snapshot()
    expect maintainer().call(write.method, write.path, write.body()).status() < 300
    expect snapshot() != before
  })
}
