// POST /accept, and the expectations and explanations that it leads to.
import codec
import json
import server/scenarios { anonymous, count_files_containing, kill, power_loss, start, wait }
import /src/explanation
import ./support/fixtures { all_expected, every_platform, with_newer_output, with_sample_tree }
import ./support/reading { expect_no_change, expected, is_file, waiting_outputs }
import ./support/requests {
  accept, accept_hash, acceptance, digest, is_bad_hash, is_refused, machine, maintainer, upload,
  upload_and_accept,
}

with scenarios

test "accepting for one platform leaves its child, its siblings and other tests alone" {
  with_sample_tree(() => {
    for test in ["a", "b"] { upload_and_accept(test, "old", every_platform) }
    upload_and_accept("a", "new", ["linux"])
    upload_and_accept("c", "new", ["linux"])
    expect all_expected("a") == ["new", "old", "old", "old", "old"]
    expect all_expected("b") == ["old", "old", "old", "old", "old"]
    expect all_expected("c") == ["new", "", "", "", ""]
  })
}

test "a sound output is downloaded and accepted for Linux alone, even if it's empty" {
  with_newer_output(() => {
    contents = each("newer", "")
    if contents == "" { expect upload("linux", "t", contents).status() == 200 }
    expect is_file("/actual/linux/t", contents)
    expect accept("t", contents, ["linux"]).status() == 200
    kill()
    start([])
    expect is_file("/expected/linux/t", contents)
    expect is_refused(anonymous().get("/expected/windows/t"), 404, "no_expectation")
  })
}

test "an empty file isn't the same as no file" {
  with_sample_tree(() => {
    upload_and_accept("t", "", ["linux"])
    expect anonymous().get("/expected/linux/t").status() == 200
    expect anonymous().get("/expected/android/t").status() == 404
  })
}

test "an acceptance and a test's page explain where each platform's answer comes from" {
  with_sample_tree(() => {
    expect anonymous().get("/tests/css/a%20b.html").status() == 404
    _ = upload("linux", "css/a%20b.html", "x")
    accepted = accept("css/a b.html", "x", every_platform)
    expect accepted.json_at("entries")
      == json.encode([explanation.Entry { at: "all", sha256: digest("x") }])
    expect accepted.text_at("platforms.1.platform") == "android"
    expect accepted.text_at("platforms.1.from") == "all"
    expect anonymous().get("/tests/css/a%20b.html").body == accepted.body
  })
}

test "a file's bytes are on the disk once, and leave it when the last test stops needing them" {
  with_sample_tree(() => {
    contents = "the bytes that two tests share"
    for test in ["a", "b"] { upload_and_accept(test, contents, ["linux"]) }
    expect upload("linux", "a", contents).json_at("matches") == "true"
    upload_and_accept("a", "another file", ["linux"])
    wait(1h, jumps: 10)
    expect count_files_containing(contents) == 1

    upload_and_accept("b", "another file", ["linux"])
    wait(1h, jumps: 10)
    expect count_files_containing(contents) == 0
    power_loss()
    start([])
    expect expected("linux", "a") == "another file" and expected("linux", "b") == "another file"
  })
}

test "an output that was replaced during its review isn't accepted, and nor is its replacement" {
  with_sample_tree(() => {
    _ = upload("linux", "t", "reviewed")
    _ = upload("linux", "other", "reviewed")
    _ = upload("linux", "t", "unseen")
    expect is_refused(accept("t", "reviewed", ["linux"]), 409, "unknown_file")
    expect expected("linux", "t") == ""
  })
}

test "a refused acceptance changes nothing" {
  with_sample_tree(() => {
    _ = upload("linux", "t", "a")
    expect anonymous().post("/accept", acceptance("t", "a", ["linux"])).status() == 401
    expect machine().post("/accept", acceptance("t", "a", ["linux"])).status() == 403
    expect is_refused(accept("t", "a", ["linux", "beos"]), 404, "unknown_platform")
    expect is_refused(accept("t", "a", ["linux", "mac"]), 409, "is_group")
    expect accept("t", "a", []).status() == 400
    expect expected("linux", "t") == ""
    expect is_refused(anonymous().get("/expected/mac/t"), 409, "is_group")
  })
}

test "a mistyped hash is a bad body, and isn't blamed on a later upload" {
  with_newer_output(() => expect_no_change(() => {
    right = digest("newer")
    for hash in [right.upper_ascii(), Text(right[..8]), "{right}\n", "z".repeat(64), Text()] {
      for platform in ["linux", "nope"] { expect is_bad_hash(accept_hash(hash, platform)) }
    }

    expect is_refused(accept_hash("0".repeat(64), "linux"), 409, "unknown_file")
  }))
}

// Only a hash that some upload could have been given is looked up, or said to have been replaced.
fn expect_hash_judged(hash: Str) {
  reply = accept_hash(hash, "linux")
  if hash == digest("newer") {
    expect reply.status() == 200
  } else if codec.from_hex(hash) is some(bytes) and bytes.size == 32 and codec.hex(bytes) == hash {
    expect is_refused(reply, 409, "unknown_file")
  } else {
    expect is_bad_hash(reply)
  }
}

test "a hash is looked up just if it's well formed, whatever takes the place of part of it" (
  slips: [(u8, u8, Text); 8],
) {
  with_newer_output(() => {
    right = digest("newer")
    for (at, dropped, typed) in slips {
      from = Int(at) % 65
      expect_hash_judged("{right[..from]}{typed}{right[min(from + Int(dropped), 64)..]}")
    }

    for code in 0..=0xff { expect_hash_judged("{right[..63]}{Char(u8(code))}") }
  })
}

test "a platform that an acceptance names twice counts once" {
  with_newer_output(() => {
    expect maintainer().call_with_bytes("PUT", "/actual/linux/t", "newer").status() == 200
    reply = accept("t", "newer", ["linux", "windows", "linux"])
    expect reply.status() == 200
    told = json.decode<explanation.Explanation>(reply.body)
    expect told.entries == [explanation.Entry { at: "all", sha256: digest("newer") }]
    expect told.platforms.map(origin => copy origin.platform) == ["linux", "windows"]
    expect waiting_outputs().is_empty()
  })
}
