// PUT /actual/PLATFORM/TEST.
import server/scenarios { anonymous, count_files_containing, kill, start, wait }
import ./support/fixtures { all_expected, with_newer_output, with_sample_tree }
import ./support/reading { encoded, listed }
import ./support/requests { accept, digest, is_refused, maintainer, upload, upload_and_accept }

with scenarios

test "an upload replaces the platform's last one, and comes back byte for byte after a crash" {
  with_sample_tree(() => {
    every_byte = List.filled_by(256, i => u8(i))
    expect upload("linux", "css/a.html", "first").text_at("sha256") == digest("first")
    expect upload("windows", "css/a.html", "first").status() == 200
    expect upload("linux", "css/a.html", every_byte).status() == 200
    expect upload("android", "css/a.html", "").status() == 200
    kill()
    start([])
    expect anonymous().get("/actual/linux/css/a.html").bytes() == every_byte
    expect anonymous().get("/actual/windows/css/a.html").body == "first"
    empty = anonymous().get("/actual/android/css/a.html")
    expect empty.status() == 200 and empty.body == ""
    expect is_refused(anonymous().get("/actual/mac-13/css/a.html"), 404, "no_output")
  })
}

test "an upload needs a token, a platform and a test's name" {
  with_sample_tree(() => {
    expect anonymous().call_with_bytes("PUT", "/actual/linux/a", "x").status() == 401
    expect is_refused(upload("beos", "a", "x"), 404, "unknown_platform")
    expect is_refused(upload("mac", "a", "x"), 409, "is_group")
    expect is_refused(upload("linux", "a".repeat(1_001), "x"), 400, "bad_test_name")
    for name in ["", "a%0Ab", "a%2Fb", "a//b", "a/../b", "%FF"] {
      expect upload("linux", name, "x").status() == 400
    }

    expect upload("linux", "a".repeat(1_000), "x").status() == 200
  })
}

test "an upload can't put a control character in a test's name, even one beyond ASCII" {
  with_sample_tree(() => {
    for code in 1..=0xff {
      reply = upload("linux", encoded("a{Char(u8(code))}b"), "x")
      if code < 0x20 or 0x7f <= code <= 0x9f {
        expect reply.status() == 400
      } else {
        expect reply.status() == 200
      }
    }
  })
}

test "an upload says whether it matches, and waits for review only while it doesn't" {
  with_sample_tree(() => {
    expect upload("linux", "t", "a").json_at("matches") == "false"
    expect upload("android", "t", "b").status() == 200
    expect all_expected("t").all(contents => contents == "")
    expect accept("t", "a", ["linux", "android"]).status() == 200
    expect anonymous().get("/actual/linux/t").status() == 404
    expect anonymous().get("/actual/android/t").body == "b"
    expect upload("android", "t", "a").json_at("matches") == "true"
    expect anonymous().get("/actual/android/t").status() == 404
  })
}

test "a machine's match leaves the stored copy alone, and a copy that's replaced is deleted" {
  with_sample_tree(() => {
    upload_and_accept("t", "shared bytes", ["linux"])
    version = anonymous().get("/expected/linux/t").header("etag")
    expect upload("linux", "t", "shared bytes").json_at("matches") == "true"
    expect anonymous().get("/expected/linux/t").header("etag") == version

    expect upload("windows", "t", "shared bytes").json_at("matches") == "false"
    wait(1h, jumps: 10)
    expect count_files_containing("shared bytes") == 1
  })
}

test "a maintainer's upload of the output that waits makes them its uploader" {
  with_newer_output(() => {
    expect maintainer().call_with_bytes("PUT", "/actual/linux/t", "newer").status() == 200
    expect listed("/actual", "outputs", ["test", "platform", "uploaded_by"]) == ["t linux ann"]
  })
}
