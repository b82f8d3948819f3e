// Sends stored files.
import error
import server/attachments { File }
import server/http { Request }
import ./state { database, State }

// A change can replace the file and free it after `find` has returned, and before it's opened. Then
// this sends its replacement.
pub fn send(
  request: Request,
  edit out: http.Stream,
  find: pure fn(State) -> File fails error.Error,
) {
  var file = database.read(request, state => find(state))
  loop {
    attachments.send(
      request,
      database.upload_folder(),
      file,
      "application/octet-stream",
      file.sha256,
      edit out,
    ) catch e {
      if out.status() != 0 { fail e }
      latest = database.read(request, state => find(state))
      if latest == file { fail e }
      file = latest
      continue
    }

    return
  }
}
