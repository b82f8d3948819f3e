// What the scripts need to start the built server and call it.
import codec
import exec
import json { Json }
import settings
import sha256
import web

pub const token: Literal = "token-of-ann-0123456789"
pub const machine_token: Literal = "token-of-bot-0123456789"
pub const max_file_bytes = 64 << 20

data NewNode is Json { name: Text, kind: Text, parent: Text? }
data Acceptance is Json { test: Text, sha256: Text, platforms: List<Text> }
data Entry is Json { at: Text }
data Explanation is Json { entries: List<Entry> }
data Refusal is Json { error: Text }

pub fn check(holds: Bool, what: Str) {
  if not holds { panic("expected that {what}") }
}

// Starts the server, and waits until it says that it's ready. `memory` is its limit, as in "64M".
pub fn start(memory: Str? = none) -> exec.Child {
  program = settings.program("PROGRAM") else panic("PROGRAM isn't set")
  var variables: List<exec.EnvVar> = [
    exec.EnvVar { name: "MAINTAINER_TOKENS", value: "ann:{token}" },
    exec.EnvVar { name: "MACHINE_TOKENS", value: "bot:{machine_token}" },
  ]

  if memory is some(limit) { variables.push(exec.any_env("STET_MEMORY", limit)) }
  options = exec.Start {
    output: :pipe,
    error: :inherit,
    settings: variables,
    overrides: exec.any_environment(),
  }

  :started(server) = exec.start(program, options) else panic("the server didn't start")
  if Exec.stream(server, :output)?.next() is none { panic("the server didn't start") }
  server
}

// Kills the server, and starts it again on the same data.
pub fn restart(edit server: exec.Child, memory: Str? = none) {
  _ = exec.stop(server, :kill, 0s)
  server = start(memory)
}

pub fn stop_cleanly(server: exec.Child, grace: Duration) {
  check(exec.stop(server, :term, grace) is :exited(0), "the server stops cleanly")
}

pub fn as_maintainer() -> web.Client { client(token) }
pub fn as_machine() -> web.Client { client(machine_token) }

fn client(bearer: Literal) -> web.Client {
  url = settings.url("URL") else panic("URL isn't set")
  web.Client { site: web.site(url), auth: web.bearer_from_secret(bearer, url) }
}

// Returns the reply's status, and its code if it's a refusal, as in "409 unknown_file".
pub fn outcome(api: web.Client, method: Literal, path: Url, body: [u8] = []) -> Text {
  request = web.Request { method, body: :bytes("application/json", body), timeout: 60s }
  :response(reply) = api.send(path, request) else panic("the server didn't reply")
  if reply.status < 300 { return "{reply.status}" }
  refusal = json.decode<Refusal>(reply.body) catch _ { panic("a refusal has no code") }
  "{reply.status} {refusal.error}"
}

pub fn new_node(name: Str, parent: Text?, kind: Str = "platform") -> Text {
  json.encode(NewNode { name, kind, parent })
}

pub fn add_node(api: web.Client, name: Str, parent: Text?, kind: Str = "platform") {
  _ = api.post_json<NewNode>("/platforms", new_node(name, parent, kind))
}

pub fn expected(api: web.Client, platform: Str, test: Str) -> List<u8> {
  api.request("/expected/{platform}/{test}", web.Request { max_body: max_file_bytes }).body
}

pub fn upload(api: web.Client, platform: Str, test: Str, contents: [u8]) {
  _ = api.request("/actual/{platform}/{test}", web.Request {
    method: "PUT",
    body: :bytes("application/octet-stream", contents),
  })
}

pub fn acceptance(test: Str, contents: [u8], platforms: [Text]) -> Text {
  json.encode(Acceptance { test, sha256: codec.hex(sha256.sha256(contents)), platforms })
}

// Returns how many entries the test has afterward.
pub fn accept(api: web.Client, test: Str, contents: [u8], platforms: [Text]) -> Int {
  api.post_json<Explanation>("/accept", acceptance(test, contents, platforms)).entries.size
}

pub fn publish(api: web.Client, test: Str, contents: [u8], platforms: [Text]) {
  upload(api, platforms[0], test, contents)
  _ = accept(api, test, contents, platforms)
}

// Adds the group "all", with linux and windows under it. Linux expects "only" of the test "t", and
// the machine's "newer" waits there for review.
pub fn set_up_newer_output(api: web.Client, machine: web.Client) {
  add_node(api, "all", none, "group")
  for name in ["linux", "windows"] { add_node(api, name, "all") }
  publish(api, "t", "only", ["linux"])
  upload(machine, "linux", "t", "newer")
}
