// Reshapes the tree of the built server while it holds 100,000 tests, which all share one file.
import json { Json }
import tasks
import web
import ./support/server {
  add_node, as_maintainer, check, publish, restart, start, stop_cleanly, upload,
}

const test_count = 100_000
const uploaders = 100

data Tally is Json {
  entries_before: Int,
  entries_after: Int,
  tests_dropped: Int,
  outputs_dropped: Int,
}

// Adds seven nodes, four tests that take eight entries between them, and two waiting outputs.
fn add_releases(api: web.Client) {
  add_node(api, "all", none, "group")
  add_node(api, "linux", "all")
  add_node(api, "android", "linux")
  add_node(api, "windows", "all")
  add_node(api, "mac", "all", "group")
  add_node(api, "mac-13", "mac")
  add_node(api, "mac-14", "mac")
  publish(api, "box", "old", ["android", "windows", "mac-13", "mac-14"])
  publish(api, "box", "new", ["linux"])
  publish(api, "font", "plain", ["linux", "android", "windows"])
  publish(api, "font", "thirteen", ["mac-13"])
  publish(api, "font", "fourteen", ["mac-14"])
  publish(api, "legacy", "relic", ["mac-13"])
  publish(api, "menu", "apple", ["mac-13", "mac-14"])
  upload(api, "mac-13", "font", "w")
  upload(api, "linux", "legacy", "v")
}

// `wanted` has the four numbers of the reply.
fn reshape(api: web.Client, method: Literal, path: Url, wanted: [Int; 4], body: Str = "") {
  what = "{method} {Str(path)} {body}"
  began = Clock.monotonic()
  reply =
    api.request(path, web.Request { method, body: :bytes("application/json", body), timeout: 60s })
  took = Clock.monotonic() - began
  Log.line("{what} took {took}")
  got = json.decode<Tally>(reply.body)
  check(
    [got.entries_before, got.entries_after, got.tests_dropped, got.outputs_dropped] == wanted,
    "{what} gives {wanted}",
  )
  check(took < 10s, "{what} takes under ten seconds")
}

fn main() {
  api = as_maintainer()
  var server = start()
  add_releases(api)
  _ = tasks.map_index(uploaders, first => {
    for number in first..test_count by uploaders {
      publish(api, "menu-{number}", "apple", ["mac-13", "mac-14"])
    }
  })

  reshape(api, "DELETE", "/platforms/mac?dry_run=true", [100_008, 200_009, 0, 0])
  reshape(api, "DELETE", "/platforms/mac", [100_008, 200_009, 0, 0])
  restart(edit server)

  // The rest is in the largest tree.
  for number in 6..1_000 { add_node(api, "n{number}", "windows") }
  reshape(api, "PATCH", "/platforms/mac-13", [200_009, 200_009, 0, 0], `{"name":"ventura"}`)
  reshape(api, "PATCH", "/platforms/mac-14", [200_009, 100_009, 0, 0], `{"parent":"ventura"}`)
  reshape(api, "DELETE", "/platforms/mac-14", [100_009, 100_007, 0, 0])
  add_node(api, "mac-14", "windows")  // The tree was full, and now has room again.
  reshape(api, "DELETE", "/platforms/ventura", [100_007, 4, 100_002, 1])
  stop_cleanly(server, 20s)
}
