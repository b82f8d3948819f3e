import ./model
import ./samples {
  all, android, group, linux, mac, mac_13, mac_14, platform, sample_tree, tree_of, windows,
}
import ./tree { Node }

fn answer(text: Str) -> Answer {
  if text == "" { :no_file } else { :file(text) }
}

fn text_of(given: Answer) -> Text {
  if given is :file(text) { text } else { "" }
}

fn entries_of(pairs: [(NodeId, Str)]) -> Entries {
  Map.of(pairs, ((id, text)) => (id, answer(text)))
}

// `wanted` has each node's answer, by its id.
fn arrange_by_id(tree: Tree, wanted: [Answer]) -> Entries {
  arrange(tree, Wanted { answers: wanted, picks: tree.outline.ids })
}

// The answers are those of linux, android, windows, mac-13 and mac-14.
fn arrange_sample(wanted: [Str; 5]) -> Entries {
  by_node = ["", wanted[0], wanted[1], wanted[2], "", wanted[3], wanted[4]]
  arrange_by_id(sample_tree(), by_node.map(text => answer(text)))
}

test "a file that every platform wants sits at the root" {
  expect arrange_sample(["a", "a", "a", "a", "a"]) == entries_of([(all, "a")])
}

test "a file that siblings share moves up to their group" {
  expect arrange_sample(["a", "a", "a", "b", "b"]) == entries_of([(all, "a"), (mac, "b")])
}

test "one entry without a file can save several with one" {
  expect arrange_sample(["a", "a", "a", "a", ""]) == entries_of([(all, "a"), (mac_14, "")])
}

test "the root does without a file if that's as few entries" {
  expect arrange_sample(["a", "a", "", "a", "a"]) == entries_of([(linux, "a"), (mac, "a")])
}

test "of equally good files, a group takes the earliest platform's, wherever that platform is" {
  nodes = [platform("root", none), platform("first", 0), group("g", 0)]
  tree = tree_of(nodes[..] + ["a", "b", "c", "d"].map(name => platform(name, 2)))
  wanted = ["", "y", "", "x", "x", "y", "y"].map(text => answer(text))
  expect arrange_by_id(tree, wanted) == entries_of([(1, "y"), (2, "y"), (3, "x"), (4, "x")])
}

test "the earliest platform is the first that was added, even if it's the deepest" {
  wanted = ["x", "y", "y", "x", "", ""].map(text => answer(text))
  nodes = [
    platform("a", 5),
    platform("b", 4),
    platform("c", 4),
    platform("d", 4),
    group("g", none),
    group("h", 4),
  ]
  expect arrange_by_id(tree_of(nodes), wanted) == entries_of([(4, "x"), (1, "y"), (2, "y")])
}

test "a platform keeps its own file, whatever its children want" {
  tree = tree_of([platform("a", none), platform("b", 0), platform("c", 0)])
  wanted = ["x", "y", "y"].map(text => answer(text))
  expect arrange_by_id(tree, wanted) == entries_of([(0, "x"), (1, "y"), (2, "y")])
}

test "a test without files has no entries, and nor has a group without platforms" {
  expect arrange_sample(["", "", "", "", ""]).is_empty()
  expect arrange_by_id(tree_of([group("a", none), group("b", 0)]), [:file("x"), :file("y")])
    .is_empty()
}

// Every tree of five nodes, with each node a group or a platform that wants one of three answers.
test "a small tree gets the smallest arrangement, with ties settled from the root down" {
  set_time_limit(120s)
  for shape in 0..24 {
    parents = [none, some(0), some(shape % 2), some(shape / 2 % 3), some(shape / 6)]
    for pattern in 0..4.pow(5) {
      choices = List.filled_by(5, id => pattern / 4.pow(id) % 4)
      nodes = List.filled_by(5, id => Node {
        name: "n{id}",
        kind: if choices[id] == 3 { :group } else { :platform },
        parent: parents[id],
      })

      expect_as_in_model(nodes, choices.map(choice => Text(["", "a", "b", ""][choice])))
    }
  }
}

type Wish = is_group | nothing | a | b | c
type Sketch = List<(u8, Wish)> where it.size <= 9

test "a generated tree gets the smallest arrangement, with ties settled likewise" (sketch: Sketch) {
  var nodes = List<Node>(), wanted = List<Text>()
  for id, (above, wish) in sketch {
    parent: NodeId? = if id == 0 { none } else { Int(above) % id }
    nodes.push(if wish is :is_group { group("n{id}", parent) } else { platform("n{id}", parent) })
    wanted.push(if wish is :is_group | :nothing { "" } else { wish.name })
  }

  expect_as_in_model(nodes, wanted)
}

type Ages = [u8; 9]

test "the same goes if the nodes were added in any order" (sketch: Sketch, ages: Ages) {
  order = List.filled_by(sketch.size, at => at).sorted_by(at => ages[at])
  var nodes = List<Node>(), wanted = List<Text>()
  for at in order {
    (above, wish) = sketch[at]
    parent: NodeId? = if at == 0 { none } else { order.find(Int(above) % at) }
    nodes.push(if wish is :is_group { group("n{at}", parent) } else { platform("n{at}", parent) })
    wanted.push(if wish is :is_group | :nothing { "" } else { wish.name })
  }

  expect_as_in_model(nodes, wanted)
}

fn expect_as_in_model(nodes: [Node], wanted: [Text]) {
  entries = arrange_by_id(tree_of(nodes), wanted.map(text => answer(text)))
  placed = List.filled_by(nodes.size, id => entries.get(id).map(entry => text_of(entry)))
  expect placed == model.arrangement(nodes, wanted)
  expect entries.size == placed.count(entry => entry is not none)
  for id, node in nodes {
    if node.kind is :platform { expect model.received(nodes, placed, id) == wanted[id] }
  }
}

test "accepting for a parent pushes its old file down to its children" {
  entries = accept(sample_tree(), entries_of([(all, "a")]), [linux], "b")
  expect entries == entries_of([(all, "a"), (linux, "b"), (android, "a")])
}

test "accepting a new test for a parent gives its children no file" {
  expect accept(sample_tree(), Entries(), [linux], "a") == entries_of([(linux, "a"), (android, "")])
}

test "entries merge as the last platform comes to agree" {
  before = entries_of([(all, "a"), (mac_13, "b")])
  expect accept(sample_tree(), before, [mac_13, mac_13], "a") == entries_of([(all, "a")])
}

test "any acceptance moves down a file that was stored on a group and saves nothing there" {
  before = entries_of([(all, "a"), (mac, "b"), (mac_14, "c")])
  expect accept(sample_tree(), before, [windows], "a")
    == entries_of([(all, "a"), (mac_13, "b"), (mac_14, "c")])
}
