// Stored files that the disk has damaged or lost: what notices them, and what mends them.
import server/scenarios { anonymous, power_loss, start, wait }
import ./support/fixtures { with_newer_output, with_sample_tree }
import ./support/reading { expect_no_change, expected, is_file }
import ./support/requests {
  accept, accept_hash, acceptance, digest, is_bad_hash, is_refused, machine, maintainer, upload,
  upload_and_accept, with_key,
}

with scenarios

// What a bad disk or an incomplete restore may do to a stored copy. A position counts around from
// its start.
pub type Damage =
  | spared
  | lost
  | flipped(at: u32, bit: u8)
  | cut(at: u32)
  | lengthened(u8)
  | swapped
  | disguised

// For the tests that are about what follows damage, and not about its kind.
const usual_damage: [Damage] = [:flipped(0, 0), :cut(1), :lost]

// A copy has a file's bytes and then its checksums, so it's the shortest that begins with them.
fn path_of_copy(contents: Str) -> Text {
  copies = scenarios.main_host().edit_disk(disk => disk.files.filter_map((path, stored) => {
    is_match =
      path.contains("blobs/") and stored.size > contents.size and stored.starts_with(contents)
    if is_match { some((stored.size, copy path)) } else { none }
  }))

  shortest = copies.map(found => found.0).min()
  [(_, path)] = copies.filter(found => found.0 == shortest) else panic("a file is stored once")
  path
}

fn read_copy(path: Str) -> List<u8> {
  scenarios.read_file_bytes(path) else panic("it was just listed")
}

// Harms the one stored copy of these contents.
pub fn damage_file(contents: Str, damage: Damage) {
  path = path_of_copy(contents)
  var stored = read_copy(path)
  match damage {
    :spared => {}
    :lost => return scenarios.remove_file(path)
    :flipped(at, bit) => stored[Int(at) % stored.size] ^= u8(1) << (bit % 8)
    :cut(at) => stored.truncate(Int(at) % stored.size)
    :lengthened(byte) => stored.push(byte)
    :swapped => {
      other = "y".repeat(max(contents.size, 1))
      expect upload("linux", "other", other).status() == 200
      stored = read_copy(path_of_copy(other))
    }
    // This is CRC-32C's polynomial, so the library's own checksum doesn't show the change.
    :disguised => for at, bits in [u8(0xf1), 0x76, 0xec, 0x05, 0x01] { stored[at] ^= bits }
  }

  scenarios.write_file(path, stored)
}

// Linux expects "shared bytes" of test "t", but the disk no longer has them.
fn with_damaged_file(damage: Damage, scene: fn()) {
  with_sample_tree(() => {
    upload_and_accept("t", "shared bytes", ["linux"])
    damage_file("shared bytes", damage)
    expect anonymous().get("/expected/linux/t").status() == 503
    scene()
  })
}

test "a new output isn't lost because an earlier copy of its bytes is damaged" {
  with_damaged_file(each(usual_damage), () => {
    expect upload("windows", "new", "shared bytes").json_at("matches") == "false"
    expect anonymous().get("/actual/windows/new").body == "shared bytes"
    expect accept("new", "shared bytes", ["windows"]).status() == 200
    power_loss()
    start([])
    expect expected("windows", "new") == "shared bytes" and expected("linux", "t") == "shared bytes"
  })
}

test "a maintainer mends a damaged expectation by uploading it again" {
  with_damaged_file(each(usual_damage), () => {
    reply = maintainer().call_with_bytes("PUT", "/actual/linux/t", "shared bytes")
    expect reply.json_at("matches") == "true"
    expect expected("linux", "t") == "shared bytes"
    expect anonymous().get("/actual").int_at("outputs.size") == 0
  })
}

test "a download notices a damaged output, which its machine can upload again" {
  with_newer_output(() => {
    damage_file("newer", each(usual_damage))
    expect anonymous().get("/actual/linux/t").status() == 503
    expect expected("linux", "t") == "only"

    expect upload("linux", "t", "newer").status() == 200
    expect is_file("/actual/linux/t", "newer")
    expect accept("t", "newer", ["linux"]).status() == 200
    expect expected("linux", "t") == "newer"
  })
}

test "an acceptance of a damaged output is refused for whatever a sound one would be" {
  with_newer_output(() => {
    expect upload("linux", "other", "x").status() == 200
    damage_file("newer", each(usual_damage))
    expect_no_change(() => {
      body = acceptance("t", "newer", ["linux"])
      expect machine().post("/accept", body).status() == 403
      expect is_refused(maintainer().post("/accept?dry_run=true", body), 400, "stray_query")
      expect is_bad_hash(accept_hash(digest("newer").upper_ascii(), "linux"))
      expect is_refused(accept("t", "newer", ["nope"]), 404, "unknown_platform")
      expect is_refused(accept("t", "newer", ["all"]), 409, "is_group")
      expect is_refused(accept_hash("0".repeat(64), "linux"), 409, "unknown_file")
      expect is_refused(accept("other", "newer", ["linux"]), 409, "unknown_file")
    })

    expect expected("linux", "t") == "only"
  })
}

test "a damaged output is accepted, and then it takes a maintainer's upload to mend it" {
  with_newer_output(() => {
    damage_file("newer", each(usual_damage))
    expect accept("t", "newer", ["linux"]).status() == 200
    expect anonymous().get("/expected/linux/t").status() == 503
    expect is_refused(accept("t", "only", ["linux"]), 409, "unknown_file")

    expect upload("linux", "t", "newer").json_at("matches") == "true"
    expect anonymous().get("/expected/linux/t").status() == 503

    expect maintainer().call_with_bytes("PUT", "/actual/linux/t", "newer").status() == 200
    expect is_file("/expected/linux/t", "newer")
    expect accept("t", "newer", ["linux"]).status() == 200
    expect is_file("/expected/linux/t", "newer")
  })
}

test "a damaged expectation can be replaced, and a repeat gets its first reply despite damage" {
  with_newer_output(() => {
    damage = each(usual_damage)
    damage_file("only", damage)
    body = acceptance("t", "newer", ["linux"])
    first = with_key("k").post("/accept", body)
    expect first.status() == 200 and expected("linux", "t") == "newer"
    damage_file("newer", damage)
    repeat = with_key("k").post("/accept", body)
    expect repeat.status() == 200 and repeat.body == first.body
    expect is_refused(
      with_key("k").post("/accept", acceptance("t", "newer", ["windows"])),
      409,
      "key_reused",
    )
  })
}

// The library stores a file in blocks of 64 KiB.
type FileSize = Int where 0 <= it <= 140_000

// The file waits on Linux, or else Linux expects it. It's then accepted for Windows too.
fn expect_damage_noticed_and_mended(size: FileSize, damage: Damage, is_waiting: Bool) {
  with_newer_output(() => {
    upload_and_accept("t", "good", ["windows"])
    contents = "x".repeat(size)
    expect upload("linux", "t", contents).status() == 200
    if not is_waiting { expect accept("t", contents, ["linux"]).status() == 200 }
    damage_file(contents, damage)

    download = anonymous().get(if is_waiting { "/actual/linux/t" } else { "/expected/linux/t" })
    match damage {
      :spared => expect download.status() == 200 and download.body == contents
      :disguised => expect digest(download.bytes()) != digest(contents)
      else => expect download.end is :status(503) | :truncated
    }

    expect accept("t", contents, ["linux", "windows"]).status() == 200
    wait(1h, jumps: 10)
    if damage is not :spared {
      expect maintainer().call_with_bytes("PUT", "/actual/linux/t", contents).status() == 200
    }

    for platform in ["linux", "windows"] { expect is_file("/expected/{platform}/t", contents) }
  })
}

test "whatever happened to a copy, its download shows it, and an upload mends it once it's accepted" (
  size: FileSize,
  damage: Damage,
  is_waiting: Bool,
) {
  set_time_limit(5m)
  expect_damage_noticed_and_mended(size, damage, is_waiting)
}

test "damage to an empty file shows too, and so does damage to each end of a long one" {
  damage = each(Damage.spared, :lost, :flipped(0, 0), :flipped(139_999, 7), :cut(0), :disguised)
  expect_damage_noticed_and_mended(each(0, 140_000), damage, true)
}

test "an acceptance doesn't need to be able to read its file" {
  with_newer_output(() => {
    expect upload("linux", "t", "newest").status() == 200
    path = path_of_copy("newest")
    scenarios.main_host().edit_disk(disk => disk.denied.push(path))
    expect accept("t", "newest", ["linux"]).status() == 200
    expect anonymous().get("/expected/linux/t").status() == 503
    scenarios.main_host().edit_disk(disk => disk.denied.clear())
    expect is_file("/expected/linux/t", "newest")
  })
}
