// Requests that arrive at the same time, in whatever order the server takes them.
import concurrency_check
import tasks
import server/scenarios { anonymous, wait }
import /src/main { with_server }
import /src/samples
import ./against_model { Known }
import ./damage { damage_file }
import ./support/fixtures {
  all_expected, every_platform, font_files, with_fonts, with_newer_output, with_releases,
  with_sample_tree,
}
import ./support/reading { expect_entries, expected, is_file, waiting_outputs }
import ./support/requests {
  accept, add_node, add_nodes, is_refused, maintainer, move_node, remove_node, rename_test, tally,
  upload, upload_and_accept,
}

with scenarios

test "of two roots that are added at once, only one is kept" {
  with_server(() => {
    statuses =
      simulate(only: [], () => tasks.map_index(2, i => add_node("root-{i}", none).status()))
    expect statuses.sorted() == [201, 409]
  })
}

test "of two moves at once that would make a cycle together, one is refused" {
  with_server(() => {
    add_nodes([samples.group("all", none), samples.platform("a", 0), samples.platform("b", 0)])
    replies = simulate(only: [], () => {
      tasks.map([("a", "b"), ("b", "a")], ((name, parent)) => move_node(name, parent))
    })

    expect replies.map(reply => reply.status()).sorted() == [200, 409]
  })
}

test "requests that race with a removal see all of it or none" (delays: [u8; 5]) {
  set_time_limit(5m)
  with_releases(() => {
    before = anonymous().get("/tests/box").body
    _ = upload("linux", "other", "u")
    replies = simulate(only: [], () => tasks.map_index(5, i => {
      wait(10us * Int(delays[i]))
      match i {
        0 => remove_node("linux")
        1 => anonymous().get("/tests/box")
        2 => upload("linux", "font", "late")
        3 => accept("other", "u", ["linux", "android"])
        else => anonymous().get("/expected/android/box")
      }
    }))

    [removed, explained, uploaded, accepted, downloaded] = replies else panic("there are five")
    expect explained.body == before or explained.body == anonymous().get("/tests/box").body
    expect downloaded.body == "old"

    // A write that got in first is counted, and one that came later finds no platform.
    for reply in [uploaded, accepted] {
      expect reply.status() == 200 or is_refused(reply, 404, "unknown_platform")
    }

    (late, other) =
      (if uploaded.status() == 200 { 1 } else { 0 }, if accepted.status() == 200 { 1 } else { 0 })
    expect tally(removed) == [8 + other, 6 + other, 0, 2 + late - other]
    expect waiting_outputs() == ["font mac-13"]
    expect expected("android", "other") == if other == 1 { "u" } else { "" }
  })
}

test "a machine that downloads during an acceptance gets the old file or the new one" {
  with_sample_tree(() => {
    upload_and_accept("t", "old", ["linux"])
    _ = upload("linux", "t", "new")
    replies = simulate(only: [], () => tasks.map_index(3, i => {
      if i == 0 { accept("t", "new", ["linux"]) } else { anonymous().get("/expected/linux/t") }
    }))

    for reply in replies[1..] { expect reply.status() == 200 and reply.body is "old" | "new" }
  })
}

// Each input is run in another order of the tasks, and starts the three requests at other times.
test "maintainers who accept for different platforms at once all get their way" (delays: [u8; 3]) {
  set_time_limit(5m)
  with_sample_tree(() => {
    upload_and_accept("t", "old", every_platform)
    for name in every_platform { _ = upload(name, "t", "for {name}") }
    chosen = ["linux", "android", "mac-13"]
    statuses = simulate(only: [], () => {
      tasks.map_index(3, i => {
        wait(10us * Int(delays[i]))
        accept("t", "for {chosen[i]}", [chosen[i]]).status()
      })
    })

    expect statuses == [200, 200, 200]
    expect all_expected("t") == ["for linux", "for android", "old", "for mac-13", "old"]
  })
}

// This scene is as short as it can be, so that many orders are tried. Each platform inherits from
// the one before it, so each acceptance has to see what the others did.
test "three acceptances at once for a chain of platforms leave one entry, in any order" {
  with_server(() => {
    chain = [samples.platform("a", none), samples.platform("b", 0), samples.platform("c", 1)]
    add_nodes(chain)
    _ = upload("a", "t", "x")
    replies = simulate(only: [], () => tasks.map(chain, node => accept("t", "x", [node.name])))
    for reply in replies { expect reply.status() == 200 }
    expect_entries([("a", "x")])
  })
}

test "an upload that races with an acceptance is never accepted in the reviewed one's place" {
  with_sample_tree(() => {
    _ = upload("linux", "t", "reviewed")
    replies = simulate(only: [], () => tasks.map_index(2, i => {
      if i == 0 { accept("t", "reviewed", ["linux"]) } else { upload("linux", "t", "unseen") }
    }))

    expect replies[0].status() is 200 | 409
    expect expected("linux", "t") == if replies[0].status() == 200 { "reviewed" } else { "" }
    expect anonymous().get("/actual/linux/t").body == "unseen"
  })
}

test "an acceptance that races with uploads of the same bytes gives those bytes" (delays: [u8; 3]) {
  set_time_limit(5m)
  with_newer_output(() => {
    statuses = simulate(only: [], () => tasks.map_index(3, i => {
      wait(10us * Int(delays[i]))
      reply = if i == 0 { accept("t", "newer", ["linux"]) } else { upload("windows", "t", "newer") }
      reply.status()
    }))

    expect statuses == [200, 200, 200] and expected("linux", "t") == "newer"
  })
}

test "an acceptance that races with a maintainer's mending upload gives the mended file" (
  delays: [u8; 2],
) {
  set_time_limit(5m)
  with_newer_output(() => {
    damage_file("newer", :lost)
    replies = simulate(only: [], () => tasks.map_index(2, i => {
      wait(10us * Int(delays[i]))
      if i == 0 {
        accept("t", "newer", ["linux"])
      } else {
        maintainer().call_with_bytes("PUT", "/actual/linux/t", "newer")
      }
    }))

    expect replies.all(reply => reply.status() == 200) and is_file("/expected/linux/t", "newer")
  })
}

test "of two tests that are given one name at once, one is refused and keeps its file" {
  with_server(() => {
    add_nodes([samples.platform("a", none)])
    tests = ["s", "t"]
    for test in tests { upload_and_accept(test, test, ["a"]) }
    statuses = simulate(only: [], () => tasks.map(tests, test => rename_test(test, "u").status()))
    expect statuses.sorted() == [200, 409]
    for at, test in tests {
      expect expected("a", if statuses[at] == 200 { "u" } else { test }) == test
    }
  })
}

test "requests that race with a test's rename see all of it or none" (delays: [u8; 5]) {
  set_time_limit(5m)
  with_fonts(() => {
    before = anonymous().get("/tests").body
    replies = simulate(only: [], () => tasks.map_index(5, i => {
      wait(10us * Int(delays[i]))
      match i {
        0 => rename_test("font", "text/font")
        1 => anonymous().get("/tests")
        2 => upload("windows", "text/font", "plain")
        3 => accept("font", "w", ["mac-13"])
        else => anonymous().get("/expected/android/text/font")
      }
    }))

    [renamed, seen, uploaded, accepted, downloaded] = replies else panic("there are five")
    expect renamed.status() == 200 and uploaded.status() == 200
    expect seen.body == before or seen.body == anonymous().get("/tests").body
    expect downloaded.body == "plain" or is_refused(downloaded, 404, "no_expectation")

    // The upload clears Windows's output in either order. An acceptance that got in first is
    // carried over, and one that came later finds no file.
    if accepted.status() == 200 {
      expect expected("mac-13", "text/font") == "w" and waiting_outputs().is_empty()
    } else {
      expect is_refused(accepted, 409, "unknown_file")
      expect all_expected("text/font") == font_files and waiting_outputs() == ["text/font mac-13"]
    }

    expect anonymous().get("/tests/font").status() == 404
  })
}

type Side = parent | child
type Shade = light | dark
type Step = send(Side, Shade) | choose(Side, Shade) | fetch(Side) | review(Side) | drop
type Steps = List<Step> where 1 <= it.size <= 4

// Returns the file that was downloaded, whether an upload matched, or else the status.
fn take_step(step: Step) -> Text {
  reply = match step {
    :send(side, shade) => upload(side.name, "t", shade.name)
    :choose(side, shade) => accept("t", shade.name, [side.name])
    :fetch(side) => anonymous().get("/expected/{side.name}/t")
    :review(side) => anonymous().get("/actual/{side.name}/t")
    :drop => maintainer().delete("/tests/t")
  }

  if reply.status() != 200 { return "{reply.status()}" }
  match step {
    :send(_, _) => reply.json_at("matches")
    :fetch(_) | :review(_) => reply.body
    :choose(_, _) | :drop => "200"
  }
}

// Returns what `take_step` would, if nobody else were calling.
fn Known.take_step(edit self, step: Step) -> Text {
  match step {
    :send(side, shade) => {
      matches = @expected[Int(side)] == shade.name
      @waiting[Int(side)] = if matches { "" } else { shade.name }
      "{matches}"
    }
    :choose(side, shade) => {
      if not (@waiting + @expected).has(shade.name) { return "409" }
      @expected[Int(side)] = shade.name
      if @waiting[Int(side)] == shade.name { @waiting[Int(side)] = "" }
      "200"
    }
    :fetch(side) => if @expected[Int(side)] == "" { "404" } else { @expected[Int(side)] }
    :review(side) => if @waiting[Int(side)] == "" { "404" } else { @waiting[Int(side)] }
    :drop => {
      is_known = (@waiting + @expected).any(contents => contents != "")
      self = Known.empty("t", 2)
      if is_known { "204" } else { "404" }
    }
  }
}

test "three callers at once get replies that taking turns would give" (callers: [Steps; 3]) {
  set_time_limit(5m)
  with_server(() => {
    add_nodes([samples.platform("parent", none), samples.platform("child", 0)])
    var known = Known.empty("t", 2)
    for step in [Step.send(:parent, :light), :send(:child, :dark), :choose(:parent, :light)] {
      expect take_step(step) == known.take_step(step)
    }

    pace = concurrency_check.Timing {}
    var calls = simulate(only: [], () => tasks.map(callers, steps => {
      steps.map(step => concurrency_check.call(step, pace, each_step => take_step(each_step)))
    }))

    // What's left at the end has to fit the same order.
    wait(1s)
    reads = Side.all.flat_map(side => [Step.fetch(side), :review(side)])
    calls.push(
      reads.map(step => concurrency_check.call(step, pace, each_step => take_step(each_step)))
    )
    history = concurrency_check.merge(calls)
    expect history.all(call => call.result is not none)
    expect concurrency_check.find_violation(
      known,
      history,
      (turn, call) => call.result == turn.take_step(call.request),
    ) is none
  })
}
