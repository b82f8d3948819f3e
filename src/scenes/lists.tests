// GET /tests and GET /actual.
import server/scenarios { anonymous }
import /src/main { with_server }
import /src/samples
import ./support/fixtures { every_platform, with_releases, with_sample_tree }
import ./support/reading { listed }
import ./support/requests {
  add_nodes, digest, move_node, remove_node, rename_node, upload, upload_and_accept,
}

with scenarios

// Returns one field of each item in a list, which it reads a page of one item at a time.
fn paged(path: Str, list: Str, field: Str) -> List<Text> {
  var found = List<Text>(), cursor = ""
  loop {
    page = anonymous().get("{path}&limit=1&from={cursor}")
    if page.int_at("{list}.size") > 0 { found.push(page.text_at("{list}.0.{field}")) }
    if page.json_at("next") == "null" { return found }
    cursor = page.text_at("next")
  }
}

test "tests and waiting outputs are listed in pages, by how their names begin" {
  with_sample_tree(() => {
    longest = "css/" + "a".repeat(996)
    for test in ["js/a", "css/b", longest] {
      upload_and_accept(test, "old", ["linux"])
      for platform in ["windows", "linux"] { _ = upload(platform, test, "new") }
    }

    expect paged("/tests?prefix=", "tests", "test") == [longest, "css/b", "js/a"]
    expect paged("/tests?prefix=css/", "tests", "test") == [longest, "css/b"]
    expect paged("/actual?prefix=css/", "outputs", "test") == [longest, longest, "css/b", "css/b"]
    expect paged("/actual?prefix=j", "outputs", "platform") == ["linux", "windows"]
    expect anonymous().get("/tests").int_at("tests.0.entry_count") == 2
    expect anonymous().get("/actual").text_at("outputs.0.sha256") == digest("new")
    expect anonymous().get("/actual").text_at("outputs.0.uploaded_by") == "bot"
    expect anonymous().get("/actual?limit=0").status() == 400
  })
}

test "a page has 100 items unless it asks for more, and an odd prefix or cursor does no harm" {
  with_server(() => {
    add_nodes([samples.platform("a", none)])
    for test in 0..101 { _ = upload("a", "{test}", "x") }
    expect anonymous().get("/actual").int_at("outputs.size") == 100
    expect anonymous().get("/actual?limit=1000").int_at("outputs.size") == 101
    for (path, list) in [("/actual", "outputs"), ("/tests", "tests")] {
      expect anonymous().get("{path}?limit=1001").status() == 400
      expect anonymous().get("{path}?from=!").body == anonymous().get(path).body
      for prefix in ["%00", "1".repeat(10_000)] {
        expect anonymous().get("{path}?prefix={prefix}").int_at("{list}.size") == 0
      }
    }
  })
}

type Upheaval = remove(name: Text) | move(name: Text, parent: Text) | rename(name: Text)

// Reads a list's first items, makes the change, and returns the rest of the list. A renamed node
// gets a name that sorts before every other.
fn rest_after(change: Upheaval, path: Str, list: Str, fields: [Str], seen: Int) -> List<Text> {
  cursor = anonymous().get("{path}?limit={seen}").text_at("next")
  reply = match change {
    :remove(name) => remove_node(name)
    :move(name, parent) => move_node(name, parent)
    :rename(name) => rename_node(name, "0")
  }

  expect reply.status() == 200
  listed("{path}?from={cursor}", list, fields)
}

test "paging through the outputs across a change to the tree skips and repeats nothing" {
  with_sample_tree(() => {
    test = "t".repeat(each(1, 1_000))
    for name in every_platform { _ = upload(name, test, name) }
    seen = each(1..5)
    name = every_platform[each(0..5)]
    change = each(Upheaval.remove(name), :move(name, "mac"), :rename(name))
    remaining = every_platform[seen..].filter(other => other != name or change is not :remove(_))
    expect rest_after(change, "/actual", "outputs", ["sha256"], seen)
      == remaining.map(other => digest(other))
  })
}

test "paging through the tests goes on past one that a removal drops" {
  with_releases(() => {
    seen = each(1..4)
    expect rest_after(:remove("mac-13"), "/tests", "tests", ["test"], seen)
      == ["box", "font", "legacy", "menu"][seen..]
        .filter(test => test != "legacy")
        .map(test => Text(test))
  })
}
