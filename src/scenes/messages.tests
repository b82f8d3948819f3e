// What a client is told when a request has the wrong form.
import server/scenarios { Reply, anonymous }
import ./support/fixtures { with_newer_output }
import ./support/requests { accept, is_refused, maintainer, rename_test, upload }

with scenarios

fn is_bad_request(reply: Reply, code: Str, message: Str) -> Bool {
  is_refused(reply, 400, code) and reply.text_at("message") == message
}

test "each kind of route says why it refuses a query" {
  with_newer_output(() => {
    for (method, target, message) in [
      ("GET", "/tests/t?x", "this route takes no query, and a ? in a test's name is written %3F"),
      ("POST", "/accept?x", "this route takes no query, and has no dry run"),
      ("DELETE", "/platforms/linux?x", "the only query that this route takes is dry_run=true"),
    ] {
      expect is_bad_request(maintainer().call(method, target, ""), "stray_query", message)
    }
  })
}

test "a test's name that's too long is refused with the rule, wherever it's given" {
  with_newer_output(() => {
    name = "a".repeat(1_001)
    rule = "a test's name must be 1 to 1,000 bytes, with no control characters"
    for reply in [
      anonymous().get("/tests/{name}"),
      upload("linux", name, "x"),
      rename_test("t", name),
    ] {
      expect is_bad_request(reply, "bad_test_name", rule)
    }

    accepted = accept(name, "newer", ["linux"])
    expect is_bad_request(accepted, "bad_request", rule.replace("a test's name", "test:"))
    expect accepted.text_at("field") == "test"
  })
}

test "a name that no path could reach is refused for a rename, and is unknown to an acceptance" {
  with_newer_output(() => {
    rule = "a test's name can't begin with a slash, have two together, or have . or .. as a part"
    expect is_bad_request(rename_test("t", "a//b"), "bad_test_name", rule)
    expect is_refused(accept("a//b", "newer", ["linux"]), 409, "unknown_file")
  })
}
