// Fills the built server's memory with stray outputs, and then tries to use it and to recover.
import tasks
import web
import ./support/filling { fill_with_strays, padding, until_refused }
import ./support/readme { check_documented, check_write_documented }
import ./support/server {
  accept, acceptance, add_node, as_machine, as_maintainer, check, expected, outcome, publish,
  restart, set_up_newer_output, start, stop_cleanly,
}

// A short list or a small removal works at once, even when uploads have filled memory. But after
// acceptances have used the last of it, one may be refused for a moment, as when the store compacts
// its log.
table Patience | tries: Int {
  first_try    | 1
  five_seconds | 50
}

// Asks until `attempt` has an answer.
fn Patience.ask<T>(self, attempt: fn() -> T?) -> T {
  for tried in 0..@tries {
    if tried > 0 { _ = tasks.sleep(100ms) }
    if attempt() is some(answer) { return answer }
  }

  panic("a request that should fit was refused {@tries} times")
}

fn fetch(api: web.Client, path: Url, patience: Patience) -> List<u8> {
  patience.ask(() => {
    :response(reply) = api.send(path, web.Request {}) else panic("the server didn't reply")
    check(reply.status is 200 | 503, "a read doesn't get {reply.status}")
    if reply.status == 200 { some(reply.body) } else { none }
  })
}

// The tree, the start of each list, and the tests that aren't strays.
fn holdings(api: web.Client, patience: Patience) -> List<List<u8>> {
  paths: List<Url> = [
    "/platforms", "/tests?limit=20", "/actual?limit=20", "/tests?prefix=u", "/actual?prefix=u",
    "/tests/t", "/tests/u1", "/expected/linux/t", "/actual/linux/t",
  ]

  paths.map(path => fetch(api, path, patience))
}

// A request either takes effect, or gets a reply that README.md gives and changes nothing.
fn try_write(api: web.Client, request: Str, method: Literal, path: Url, body: Str = "") {
  before = holdings(api, :five_seconds)
  reply = outcome(api, method, path, body)
  is_done = reply.starts_with("2")
  if not is_done { check_write_documented(request, reply) }
  check(
    (holdings(api, :five_seconds) != before) == is_done,
    "{request} changes something just if it's done",
  )
  check(expected(api, "linux", "t") == "only", "linux gets its file after {request}")
}

// None of these depends on whether an earlier one was done.
fn try_every_route(api: web.Client) {
  lists: List<Url> = ["/actual?limit=1000", "/tests?limit=1000"]
  for path in lists {
    reply = outcome(api, "GET", path)
    if reply != "200" { check_documented("a long list", reply) }
  }

  try_write(api, "an upload", "PUT", "/actual/windows/u3", "new")
  try_write(api, "an acceptance", "POST", "/accept", acceptance("u1", "u", ["windows"]))
  try_write(api, "renaming a test", "PATCH", "/tests/u2", `{"name":"u4"}`)
  try_write(api, "removing a test", "DELETE", "/tests/u5")
  try_write(api, "adding a node", "POST", "/platforms", `{"name":"ios","parent":"all"}`)
  try_write(api, "renaming a node", "PATCH", "/platforms/bsd", `{"name":"freebsd"}`)
  try_write(api, "removing or moving a node", "PATCH", "/platforms/mac", `{"parent":"linux"}`)
  try_write(api, "removing or moving a node", "DELETE", "/platforms/mac")
}

fn remove_stray(api: web.Client, number: Int, patience: Patience) {
  _ = patience.ask(() => {
    reply = outcome(api, "DELETE", "/tests/stray/{number}/{padding}")
    check(reply is "204" | "507 memory" | "500 unsure", "a stray's removal doesn't get {reply}")
    if reply == "204" { some(reply) } else { none }
  })
}

fn main() {
  api = as_maintainer()
  machine = as_machine()
  var server = start("64M")
  set_up_newer_output(api, machine)
  for name in ["mac", "bsd"] { add_node(api, name, "all") }
  for test in ["u1", "u2", "u5"] { publish(api, test, "u", ["mac", "bsd"]) }

  stored = fill_with_strays(machine)
  check(expected(api, "linux", "t") == "only", "linux gets its file once uploads are refused")
  _ = holdings(api, :first_try)
  remove_stray(api, stored - 1, :first_try)

  for number in until_refused("an acceptance", stored - 1, number => {
    outcome(api, "POST", "/accept", acceptance("stray/{number}/{padding}", "o", ["linux"]))
  }) {
    check(
      outcome(api, "GET", "/tests/stray/{number}/{padding}") == "404 not_found"
        and outcome(api, "GET", "/actual/linux/stray/{number}/{padding}") == "200",
      "an output still waits if its acceptance was refused",
    )
  }

  before = holdings(api, :five_seconds)
  dry_run = outcome(api, "DELETE", "/platforms/linux?dry_run=true")
  for reply in [dry_run, outcome(api, "DELETE", "/platforms/linux")] {
    check(
      reply.starts_with("507") or reply == "500 unsure",
      "linux has too many outputs to be removed now",
    )
    check_write_documented("removing or moving a node", reply)
  }

  check(holdings(api, :five_seconds) == before, "the refused removal changes nothing")
  check(expected(api, "linux", "t") == "only", "an expectation can be downloaded")
  remove_stray(api, stored - 2, :five_seconds)

  try_every_route(api)
  kept = holdings(api, :five_seconds)
  restart(edit server, "1G")
  check(holdings(api, :first_try) == kept, "a restart finds the same")
  _ = accept(api, "t", "newer", ["windows"])
  check(outcome(api, "DELETE", "/platforms/linux") == "200", "more memory lets linux be removed")
  check(expected(api, "windows", "t") == "newer", "windows keeps its file")
  stop_cleanly(server, 20s)
}
