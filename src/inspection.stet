// Reads a stored file back, to see whether the disk still has its bytes.
import codec
import error
import sha256 { Sha256 }
import tasks
import server/attachments { File }
import server/blobs
import ./state { database }

// `unreadable` is for a failure that says nothing about the bytes, such as a disk that's too slow.
pub type Finding = sound | damaged | not_stored | unreadable(error.Error)

// An upload can replace the copy and free it before it's opened. Then this reads its replacement.
pub fn inspect(digest: Str) -> Finding {
  var file = database.state().find_file(digest) else return :not_stored
  loop {
    finding = read_back(file)
    if finding is :sound { return finding }
    latest = database.state().find_file(digest) else return :not_stored
    if latest == file { return finding }
    file = latest
  }
}

// `blobs.read` isn't in this kit's docs, but nothing else can read an upload without sending it. It
// makes a download's checks, which are only CRCs, so this also works out the whole hash again.
fn read_back(file: File) -> Finding {
  var hash = Sha256.new()
  blobs.read(database.upload_folder(), file.blob, 0, file.blob.size, chunk => {
    hash.add(chunk)
    if not tasks.yield_now() { fail error.unavailable("the file wasn't read in time") }
  }) catch e {
    return if e.cause is :missing | :damaged { :damaged } else { :unreadable(e) }
  }

  if codec.hex(hash.digest()) == file.sha256 { :sound } else { :damaged }
}
