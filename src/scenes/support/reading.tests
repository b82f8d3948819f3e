// What the server holds, as anyone can read it.
import json
import server/scenarios { anonymous, kill, start }
import /src/explanation
import ./requests { digest, is_refused }

// Returns "" if the platform has no file.
pub fn expected(platform: Str, test: Str) -> Text {
  reply = anonymous().get("/expected/{platform}/{test}")
  if reply.status() == 200 { return reply.body }
  expect is_refused(reply, 404, "no_expectation")
  ""
}

pub fn is_file(path: Str, contents: Str) -> Bool {
  download = anonymous().get(path)
  download.status() == 200 and download.body == contents
}

pub fn served_explanation(test: Str = "t") -> explanation.Explanation? {
  reply = anonymous().get("/tests/{test}")
  if reply.status() == 404 { none } else { json.decode<explanation.Explanation>(reply.body) }
}

// These are all of the test's entries, each as a node's name and a file's contents.
pub fn expect_entries(wanted: [(Str, Str)], test: Str = "t") {
  expect served_explanation(test)?.entries
    == wanted.map(((at, contents)) => explanation.Entry { at, sha256: digest(contents) })
}

// Returns a line for each item of a list, with these of its fields.
pub fn listed(path: Str, list: Str, fields: [Str]) -> List<Text> {
  page = anonymous().get(path)
  List.filled_by(
    page.int_at("{list}.size"),
    at => fields.map(field => page.text_at("{list}.{at}.{field}")).join(" "),
  )
}

// Each node's name, and then its parent's or "null".
pub fn lineage() -> List<Text> {
  page = anonymous().get("/platforms")
  List.filled_by(page.int_at("platforms.size"), at => {
    parent = page.json_at("platforms.{at}.parent").trim_chars("\"")
    "{page.text_at("platforms.{at}.name")} {parent}"
  })
}

pub fn waiting_outputs() -> List<Text> { listed("/actual", "outputs", ["test", "platform"]) }

// Every list and every explanation.
pub fn everything() -> List<Text> {
  paths = listed("/tests", "tests", ["test"]).map(test => "/tests/{test}")
  (paths + ["/platforms", "/tests", "/actual"]).map(path => copy anonymous().get(path).body)
}

// Every list, every explanation and every download of test "t".
pub fn everything_and_files() -> List<Text> {
  paths = ["/expected/linux/t", "/expected/windows/t", "/actual/linux/t", "/actual/windows/t"]
  everything() + paths.map(path => copy anonymous().get(path).body)
}

pub fn expect_no_change(requests: fn()) {
  before = everything_and_files()
  requests()
  expect everything_and_files() == before
  kill()
  start([])
  expect everything_and_files() == before
}
