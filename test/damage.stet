// Damages the last byte of the largest output on a real disk, and has the built server accept it.
import exec
import io
import settings
import web
import ./support/server {
  accept, acceptance, add_node, check, expected, max_file_bytes, outcome, start, token, upload,
}

fn change_last_byte() {
  for name in io.list_names("data/blobs") {
    path: Path = "data/blobs/{name}"
    if (io.stat(path)?.size else 0) < max_file_bytes { continue }
    var stored = io.read(path)
    stored[max_file_bytes - 1] ^= 1
    io.save(path, stored)
  }
}

fn main() {
  url = settings.url("URL") else panic("URL isn't set")
  api = web.Client { site: web.site(url), auth: web.bearer_from_secret(token, url) }
  var server = start()
  add_node(api, "linux", none)
  upload(api, "linux", "t", "only")
  _ = accept(api, "t", "only", ["linux"])

  largest = List.filled_by(max_file_bytes, i => u8(i % 251))
  upload(api, "linux", "t", largest)
  change_last_byte()
  check(
    outcome(api, "POST", "/accept", acceptance("t", largest, ["linux"])) == "409 damaged_file",
    "the damaged output is refused",
  )
  check(expected(api, "linux", "t") == "only", "linux keeps its file")

  upload(api, "linux", "t", largest)
  _ = accept(api, "t", largest, ["linux"])
  check(expected(api, "linux", "t") == largest, "linux gets the output once it's mended")
  check(exec.stop(server, :term, 10s) is :exited(0), "the server stops cleanly")
}
