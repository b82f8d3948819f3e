// With the built server's memory full, removes a stray test that waits on 300 platforms.
import json { Json }
import web
import ./support/filling { fill_with_strays, padding }
import ./support/readme { check_documented }
import ./support/server {
  accept, add_node, as_machine, as_maintainer, check, expected, outcome, restart,
  set_up_newer_output, start, stop_cleanly, upload,
}

const platform_count = 300
const wide: Text = "w".repeat(1_000)
const removal = "removing a test that's on very many platforms"

data Waiting is Json { platform: Text }
data Listing is Json { outputs: List<Waiting> }

fn waiting_count(api: web.Client) -> Int {
  api.get_json<Listing>("/actual?prefix=w&limit=1000").outputs.size
}

// A development build, which scripts get, refuses uploads while it holds less data than a plain
// build would. Until the data has caught up, the removal gets 503. Acceptances can still add some.
fn remove_when_full(api: web.Client) -> Text {
  for first in 0..3_000 by 100 {
    reply = outcome(api, "DELETE", "/tests/{wide}")
    if reply != "503 unavailable" { return reply }
    check_documented(removal, reply)
    for number in first..first + 100 { _ = accept(api, "stray/{number}/{padding}", "o", ["linux"]) }
  }

  panic("the removal still gets 503 with memory full")
}

fn main() {
  api = as_maintainer()
  machine = as_machine()
  var server = start("64M")
  set_up_newer_output(api, machine)
  for number in 0..platform_count {
    add_node(api, "p{number}", "all")
    upload(machine, "p{number}", wide, "o")
  }

  _ = fill_with_strays(machine)
  reply = remove_when_full(api)
  check(reply is "204" | "507 memory", "the removal is done or refused for memory, not {reply}")
  check(expected(api, "linux", "t") == "only", "linux keeps its file")

  restart(edit server, "1G")
  if reply != "204" {
    check_documented(removal, reply)
    check(waiting_count(api) == platform_count, "the refused removal changes nothing")
    check(outcome(api, "DELETE", "/tests/{wide}") == "204", "more memory lets the test be removed")
  }

  check(waiting_count(api) == 0, "the removal takes every output")
  stop_cleanly(server, 20s)
}
