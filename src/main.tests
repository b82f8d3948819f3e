// How the server starts. These tests, and those in scenes/, run the real server on a simulated
// network, disk and clock.
import server/scenarios { checkpoint, kill, start }

with scenarios

const tokens: [Str] = [
  "MAINTAINER_TOKENS=ann:token-of-ann-0123456789", "MACHINE_TOKENS=bot:token-of-bot-0123456789",
]

// `files` is what the disk starts with.
pub fn with_server(files: [(Str, [u8])] = [], scene: fn()) {
  scenarios.run(main, settings: tokens, files: files, scene)
}

test "the server doesn't start if a machine has a maintainer's name or token" {
  with_server(() => {
    kill()
    since = checkpoint()
    start(["MACHINE_TOKENS={each("ann:token-of-bot-0123456789", "bot:token-of-ann-0123456789")}"])
    expect since.exit_codes() == [2]
  })
}

test "the server doesn't start without both lists of tokens" {
  scenarios.run(main, autostart: false, () => {
    since = checkpoint()
    start([tokens[each(0, 1)]])
    expect since.exit_codes() == [2]
  })
}
