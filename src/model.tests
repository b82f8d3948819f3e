// A slow, plain version of SPEC.md and NOTES.md, which calls none of the program's code. A file is
// its text, and "" is no file. Nodes are in the order in which they were added, and a parent is a
// position among them.
import ./tree { Node }

// `entries` has a place for each node.
pub fn received(nodes: [Node], entries: [Text?], id: Int) -> Text {
  if entries[id] is some(own) { return own }
  if nodes[id].parent is some(parent) { received(nodes, entries, parent) } else { "" }
}

// Returns the name of the node whose entry this one uses, or "" if there's none.
pub fn source(nodes: [Node], entries: [Text?], id: Int) -> Text {
  if entries[id] is not none { return nodes[id].name }
  if nodes[id].parent is some(parent) { source(nodes, entries, parent) } else { "" }
}

// Tries every way of placing entries that gives each platform what it wants, and keeps the
// smallest. Then each node from the root down takes its first choice that one of those allows: no
// entry, "no file", or a file, with the earliest platform's first.
pub fn arrangement(nodes: [Node], wanted: [Text]) -> List<Text?> {
  var choices: List<Text?> = [none, some("")]
  for id, node in nodes {
    if node.kind is :platform { choices.push_unique(some(wanted[id])) }
  }

  order = List.filled_by(nodes.size, id => id).sorted_by(id => line_of(nodes, id).size)
  var entries = List<Text?>.filled(nodes.size, none), smallest = List<List<Text?>>()
  search(nodes, wanted, choices, order, edit entries, edit smallest)
  for id in order {
    choice = choices.first_where(each => smallest.any(way => way[id] == each))
      else panic("there's always a way")
    smallest.retain(way => way[id] == choice)
  }

  smallest[0]
}

// The node and its ancestors.
pub fn line_of(nodes: [Node], id: Int) -> List<Int> {
  above = if nodes[id].parent is some(parent) { line_of(nodes, parent) } else { List<Int>() }
  above + [id]
}

// `left` has the nodes that are still to be settled, each after its parent.
fn search(
  nodes: [Node],
  wanted: [Text],
  choices: [Text?],
  left: [Int],
  edit entries: List<Text?>,
  edit smallest: List<List<Text?>>,
) {
  id = left.first() else {
    if smallest.first() is some(best) and size_of(entries) < size_of(best) { smallest.clear() }
    if smallest.is_empty() or size_of(entries) == size_of(smallest[0]) { smallest.push(entries) }
    return
  }

  for choice in choices {
    entries[id] = choice
    if nodes[id].kind is :group or received(nodes, entries, id) == wanted[id] {
      search(nodes, wanted, choices, left[1..], edit entries, edit smallest)
    }
  }
}

fn size_of(entries: [Text?]) -> Int { entries.count(entry => entry is not none) }
