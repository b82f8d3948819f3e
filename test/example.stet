// Runs README.md's example on the built server, and looks for the replies that it shows.
import exec
import io
import ./support/readme { code_blocks }
import ./support/server { check, machine_token, start, stop_cleanly, token }

// Any command that fails, or that the server refuses, ends the script.
const preamble = """
  set -e
  curl() \{ command curl --silent --show-error --fail "$@" || exit; }
  """

fn main() {
  server = start()

  // The first block starts the server.
  commands = code_blocks("sh")[1..]
    .join("\n")
    .replace("http://127.0.0.1:8080", "$URL")
    .replace("replace-this-ann-token", token)
    .replace("replace-this-bot-token", machine_token)
  io.save("example.sh", "{preamble}\n{commands}")
  run = exec.run("sh example.sh", exec.Start { error: :inherit })
  check(run.status is :exited(0), "every command of the example works")

  printed = run.unchecked_output.utf8_lossy()
  for reply in code_blocks("json") {
    for piece in reply.lines().map(line => line.trim()).join("").split_text("…") {
      check(printed.contains(piece), "the example prints {piece}")
    }
  }

  stop_cleanly(server, 10s)
}
