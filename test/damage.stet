// Damages the last byte of the largest output on a real disk, and has the built server send it.
import io
import web
import ./support/server {
  accept, as_machine, as_maintainer, check, expected, max_file_bytes, outcome, restart,
  set_up_newer_output, start, stop_cleanly, upload,
}

fn change_last_byte() {
  for name in io.list_names("data/blobs") {
    path: Path = "data/blobs/{name}"
    if (io.stat(path)?.size else 0) < max_file_bytes { continue }
    var stored = io.read(path)
    stored[max_file_bytes - 1] ^= 1
    io.save(path, stored)
  }
}

// The last block is checked after the status has gone, so the body is cut short.
fn is_refused_or_cut_short(api: web.Client, path: Url) -> Bool {
  match api.send(path, web.Request { max_body: max_file_bytes }) {
    :response(reply) => reply.status == 503
    :truncated(_, _) => true
    else => false
  }
}

fn main() {
  api = as_maintainer()
  var server = start()
  set_up_newer_output(api, as_machine())

  largest = List.filled_by(max_file_bytes, i => u8(i % 251))
  upload(api, "linux", "t", largest)
  change_last_byte()
  check(is_refused_or_cut_short(api, "/actual/linux/t"), "the damaged output doesn't arrive whole")
  check(expected(api, "linux", "t") == "only", "linux keeps its file")

  upload(api, "linux", "t", largest)
  waiting = api.request("/actual/linux/t", web.Request { max_body: max_file_bytes })
  check(waiting.body == largest, "the output arrives once it's mended")
  _ = accept(api, "t", largest, ["linux"])

  restart(edit server)
  check(expected(api, "linux", "t") == largest, "linux gets the output after a restart")
  check(outcome(api, "GET", "/expected/windows/t") == "404 no_expectation", "windows has no file")
  stop_cleanly(server, 10s)
}
