// Writes that repeat an Idempotency-Key.
import server/scenarios { anonymous, kill, start }
import ./support/fixtures { all_expected, with_fonts, with_sample_tree }
import ./support/reading { expect_no_change }
import ./support/requests { acceptance, rename_test, renaming, upload, upload_and_accept, with_key }

with scenarios

// Makes one write of each kind, under the same keys each time, and returns the replies.
fn write_with_keys() -> List<(Int, Text)> {
  replies = [
    with_key("add").post("/platforms", `{"name":"bsd","parent":"all"}`),
    with_key("remove").delete("/tests/t"),
    with_key("upload").call_with_bytes("PUT", "/actual/linux/t", "first"),
    with_key("accept").post("/accept", acceptance("t", "first", ["linux"])),
  ]

  replies.map(reply => (reply.status(), copy reply.body))
}

test "a write that repeats an idempotency key doesn't undo later ones, even after a crash" {
  with_sample_tree(() => {
    _ = upload("linux", "t", "to be removed")
    replies = write_with_keys()
    expect replies.map(reply => reply.0) == [201, 204, 200, 200]
    upload_and_accept("t", "first", ["windows"])
    upload_and_accept("t", "second", ["linux"])
    kill()
    start([])
    expect write_with_keys() == replies
    expect all_expected("t") == ["second", "", "first", "", ""]
    expect anonymous().get("/actual/linux/t").status() == 404
  })
}

test "a rename that repeats its idempotency key gets the same reply, and isn't done again" {
  with_fonts(() => {
    first = with_key("rename").patch("/tests/font", renaming("text/font"))
    repeat = with_key("rename").patch("/tests/font", renaming("text/font"))
    expect first.status() == 200 and repeat.status() == 200 and repeat.body == first.body
    expect rename_test("font", "text/font").status() == 404

    // A late repeat leaves a new test of the old name alone.
    upload_and_accept("font", "plain", ["linux"])
    expect_no_change(() => {
      expect with_key("rename").patch("/tests/font", renaming("text/font")).body == first.body
    })
  })
}
