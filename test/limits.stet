// Runs the built server at its limits, on real sockets and files: the largest tree, with the
// longest names and a different file on every platform, a rename of that test, the largest file,
// and over 1 GiB from one machine.
import json { Json }
import tasks
import web
import ./support/server {
  accept, add_node, as_machine, as_maintainer, check, expected, max_file_bytes, new_node, outcome,
  publish, restart, start, stop_cleanly, upload,
}

const max_nodes = 1_000

data Waiting is Json { test: Text }
data Renaming is Json { name: Text }
data Listing is Json { outputs: List<Waiting> }

fn name(id: Int) -> Text { id.zero_pad(64) }

// Each acceptance frees the file that a download may just have looked up. The simulator never
// deletes it soon enough to show that.
fn download_while_accepting(api: web.Client, platform: Text) {
  publish(api, "race", "0", [platform])
  _ = tasks.map_index(9, task => {
    var last = 0
    for version in 1..=500 {
      if task == 0 {
        publish(api, "race", "{version}", [platform])
      } else {
        for _ in 0..4 {
          seen = expected(api, platform, "race").to_int() else panic("a download is damaged")
          check(seen >= last, "no download is older than the one before it")
          last = seen
        }
      }
    }
  })
}

// Together these are over the 1 GiB that the library allows an uploader by default.
fn upload_seventeen_largest(machine: web.Client, platform: Str) {
  for i in 0..17 {
    upload(machine, platform, "big-{i}", List.filled(max_file_bytes, u8(i)))
  }

  waiting = machine.get_json<Listing>("/actual?prefix=big-").outputs.map(output => copy output.test)
  check(waiting == List.filled_by(17, i => "big-{i}").sorted(), "all seventeen wait for review")
}

// Each platform expects its own name, and gets an output under both of the test's names. Every
// second one under the new name is what its platform is about to expect.
fn rename_with_outputs(api: web.Client, platforms: [Text], old_name: Str, new_name: Str) {
  for at, platform in platforms {
    upload(api, platform, old_name, "earlier on {platform}")
    upload(api, platform, new_name, if at % 2 == 0 { copy platform } else { "later on {platform}" })
  }

  body = json.encode(Renaming { name: new_name })
  _ = api.request("/tests/{old_name}", web.Request { method: "PATCH", body: :json(body) })
  for platform in platforms {
    check(expected(api, platform, new_name) == platform.bytes, "each platform keeps its file")
  }

  waiting = api.get_json<Listing>("/actual?limit=1000").outputs
  check(
    waiting.size == platforms.size / 2 and waiting.all(output => output.test == new_name),
    "only the outputs that differ still wait",
  )
}

fn main() {
  api = as_maintainer()
  var server = start()

  // A chain of 100 groups, each with nine platforms.
  var platforms = List<Text>()
  for id in 0..max_nodes {
    is_group = id % 10 == 0
    parent = if id == 0 { none } else { some(name((id - 1) / 10 * 10)) }
    add_node(api, name(id), parent, if is_group { "group" } else { "platform" })
    if not is_group { platforms.push(name(id)) }
    if id == 1 { download_while_accepting(api, name(id)) }
  }

  one_more = outcome(api, "POST", "/platforms", new_node("more", name(0)))
  check(one_more == "409 tree_full", "the tree is full")

  (draft, test) = ("d".repeat(1_000), "t".repeat(1_000))
  for done, platform in platforms {
    upload(api, platform, draft, platform)
    check(
      accept(api, draft, platform, [platform]) == done + 1,
      "each distinct file takes one entry",
    )
  }

  rename_with_outputs(api, platforms, draft, test)

  largest = List.filled_by(max_file_bytes, i => u8(i % 251))
  upload(api, platforms[0], test, largest)
  check(
    accept(api, test, largest, platforms[1..]) == 2,
    "one file is shared by all but one platform",
  )

  too_large = outcome(api, "PUT", "/actual/{platforms[0]}/{test}", largest + [0])
  check(too_large.starts_with("413 "), "a larger file is refused")

  upload_seventeen_largest(as_machine(), platforms[0])

  restart(edit server)
  check(expected(api, platforms[0], test) == platforms[0].bytes, "the odd one out kept its file")
  check(expected(api, name(max_nodes - 1), test) == largest, "the largest file survives a kill")
  stop_cleanly(server, 10s)
}
