// Removes a group on the built server, which turns 5,000 entries into 250,000. It starts with too
// little memory for that, and gets more until the group is gone.
import json { Json }
import tasks
import web
import ./support/readme { check_documented }
import ./support/server {
  add_node, as_maintainer, check, expected, outcome, publish, restart, start, stop_cleanly,
}

const test_count = 5_000
const uploaders = 50

data Node is Json { name: Text }
data Nodes is Json { platforms: List<Node> }
data Summary is Json { entry_count: Int }
data Page is Json { tests: List<Summary>, next: Text? }

// Returns whether "g" is still there, once it has checked that every test agrees.
fn has_group(api: web.Client) -> Bool {
  is_there = api.get_json<Nodes>("/platforms").platforms.any(node => node.name == "g")
  var counts = List<Int>(), cursor = ""
  loop {
    page = api.get_json<Page>("/tests?limit=1000&from={cursor}")
    counts.append(page.tests.map(test => test.entry_count))
    cursor = page.next else break
  }

  check(counts == List.filled(test_count, if is_there { 1 } else { 50 }), "the change is whole")
  for number in 0..test_count by 49 {
    check(expected(api, "g{number % 50}", "t{number}") == "file {number}".bytes, "no file is lost")
  }

  is_there
}

fn main() {
  api = as_maintainer()
  var server = start()
  add_node(api, "all", none, "group")
  for number in 0..50 { add_node(api, "p{number}", "all") }
  add_node(api, "g", "all", "group")
  members = List.filled_by(50, number => "g{number}")
  for name in members { add_node(api, name, "g") }
  _ = tasks.map_index(uploaders, first => {
    for number in first..test_count by uploaders {
      publish(api, "t{number}", "file {number}", members)
    }
  })

  var reply = "", megabytes = 90
  loop {
    restart(edit server, "{megabytes}M")

    // After a 500, this is how README.md says to see whether the change happened.
    if not has_group(api) { break }
    check(reply != "200", "a removal outlasts a restart")
    check(megabytes <= 500, "more memory lets the group be removed")

    reply = outcome(api, "DELETE", "/platforms/g")
    Log.line("with {megabytes}M, the removal got {reply}")
    if reply != "200" { check_documented("removing or moving a node", reply) }
    is_there = has_group(api)
    check(reply == "500 unsure" or is_there == (reply != "200"), "{reply} says what happened")
    megabytes += 10
  }

  check(reply is "200" | "500 unsure", "a refused removal isn't done by a restart")
  stop_cleanly(server, 20s)
}
