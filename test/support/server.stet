// What the scripts need to start the built server and call it.
import codec
import exec
import json { Json }
import settings
import sha256
import web

pub const token: Literal = "token-of-ann-0123456789"
pub const machine_token: Literal = "token-of-bot-0123456789"

pub data NewNode is Json { name: Text, kind: Text, parent: Text? }
data Acceptance is Json { test: Text, sha256: Text, platforms: List<Text> }
data Entry is Json { at: Text }
data Explanation is Json { entries: List<Entry> }

pub fn check(holds: Bool, what: Str) {
  if not holds { panic("expected that {what}") }
}

// Starts the server, and waits until it says that it's ready.
pub fn start() -> exec.Child {
  program = settings.program("PROGRAM") else panic("PROGRAM isn't set")
  tokens: List<exec.EnvVar> = [
    exec.EnvVar { name: "MAINTAINER_TOKENS", value: "ann:{token}" },
    exec.EnvVar { name: "MACHINE_TOKENS", value: "bot:{machine_token}" },
  ]

  options = exec.Start {
    output: :pipe,
    error: :inherit,
    settings: tokens,
    overrides: exec.any_environment(),
  }

  :started(server) = exec.start(program, options) else panic("the server didn't start")
  if Exec.stream(server, :output)?.next() is none { panic("the server didn't start") }
  server
}

pub fn upload(api: web.Client, platform: Str, test: Str, contents: [u8]) {
  _ = api.request("/actual/{platform}/{test}", web.Request {
    method: "PUT",
    body: :bytes("application/octet-stream", contents),
  })
}

// Returns how many entries the test has afterward.
pub fn accept(api: web.Client, test: Str, contents: [u8], platforms: [Text]) -> Int {
  body = Acceptance { test, sha256: codec.hex(sha256.sha256(contents)), platforms }
  api.post_json<Explanation>("/accept", json.encode(body)).entries.size
}
