// GET /expected/PLATFORM/TEST and GET /actual/PLATFORM/TEST.
import server/scenarios { anonymous }
import ./support/fixtures { with_newer_output }
import ./support/requests { digest }

with scenarios

test "a download is an attachment of plain bytes, whose file name is its hash" {
  with_newer_output(() => {
    for (path, contents) in [("/expected/linux/t", "only"), ("/actual/linux/t", "newer")] {
      reply = anonymous().get(path)
      expect reply.status() == 200 and reply.body == contents
      expect reply.header("content-type") == "application/octet-stream"
      hash = digest(contents)
      expect reply.header("content-disposition")
        == "attachment; filename=\"{hash}\"; filename*=UTF-8''{hash}"
    }
  })
}
