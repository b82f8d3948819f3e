// What the server holds, as anyone can read it.
import json
import server/scenarios { anonymous, kill, start }
import /src/explanation
import ./requests { digest, is_refused }

// Returns "" if the platform has no file.
pub fn expected(platform: Str, test: Str) -> Text {
  reply = anonymous().get("/expected/{platform}/{test}")
  if reply.status() == 200 { return reply.body }
  expect is_refused(reply, 404, "no_expectation")
  ""
}

pub fn is_file(path: Str, contents: Str) -> Bool {
  download = anonymous().get(path)
  download.status() == 200 and download.body == contents
}

pub fn served_explanation(test: Str = "t") -> explanation.Explanation? {
  reply = anonymous().get("/tests/{test}")
  if reply.status() == 404 { none } else { json.decode<explanation.Explanation>(reply.body) }
}

// These are all of the test's entries, each as a node's name and a file's contents.
pub fn expect_entries(wanted: [(Str, Str)], test: Str = "t") {
  expect served_explanation(test)?.entries
    == wanted.map(((at, contents)) => explanation.Entry { at, sha256: digest(contents) })
}

// Returns a line for each item of a list, with these of its fields.
pub fn listed(path: Str, list: Str, fields: [Str]) -> List<Text> {
  page = anonymous().get(path)
  List.filled_by(
    page.int_at("{list}.size"),
    at => fields.map(field => page.text_at("{list}.{at}.{field}")).join(" "),
  )
}

// Each node's name, and then its parent's or "null".
pub fn lineage() -> List<Text> {
  page = anonymous().get("/platforms")
  List.filled_by(page.int_at("platforms.size"), at => {
    parent = page.json_at("platforms.{at}.parent").trim_chars("\"")
    "{page.text_at("platforms.{at}.name")} {parent}"
  })
}

pub fn waiting_outputs() -> List<Text> { listed("/actual", "outputs", ["test", "platform"]) }

// A test's name in a path.
pub fn encoded(test: Str) -> Text { test.percent_encode().replace("%2F", "/") }

// One thing that a route says about a test, or about the tree if `test` is "". The answer leaves
// the test's name out, so it's the same after a rename.
pub data Fact { test: Text, route: Text, answer: Text }

// All that can be read: every list, every explanation and every download.
pub fn snapshot() -> List<Fact> {
  nodes = anonymous().get("/platforms")
  var facts = list_facts("/tests", "tests") + list_facts("/actual", "outputs")
  var platforms = List<Text>()
  for at in 0..nodes.int_at("platforms.size") {
    if nodes.text_at("platforms.{at}.kind") == "platform" {
      platforms.push(nodes.text_at("platforms.{at}.name"))
    }
  }

  routes = platforms.flat_map(name => ["/expected/{name}/", "/actual/{name}/"]) + ["/tests/"]
  for test in Set.of(facts.map(fact => copy fact.test)) {
    for route in routes {
      reply = anonymous().get("{route}{encoded(test)}")
      facts.push(Fact { test, route, answer: "{reply.status()} {without_name(reply.body, test)}" })
    }
  }

  facts + [Fact { test: "", route: "/platforms", answer: nodes.body }]
}

fn list_facts(route: Str, list: Str) -> List<Fact> {
  page = anonymous().get(route)
  expect page.json_at("next") == "null"
  List.filled_by(page.int_at("{list}.size"), at => {
    test = page.text_at("{list}.{at}.test")
    Fact { test, route, answer: without_name(page.json_at("{list}.{at}"), test) }
  })
}

fn without_name(body: Str, test: Str) -> Text { body.replace("\"test\":{json.quote(test)},", "") }

// These requests leave the snapshot as it was, and leave nothing for a restart to find. A scene
// that has to go on without a restart compares snapshots itself.
pub fn expect_no_change(requests: fn()) {
  before = snapshot()
  requests()
  expect snapshot() == before
  kill()
  start([])
  expect snapshot() == before
}
