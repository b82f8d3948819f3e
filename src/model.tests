// A slow, plain version of SPEC.md, which calls none of the program's code. A file is its text,
// and "" is no file.
import ./tree { Node }

// `entries` has a place for each node.
pub fn received(nodes: [Node], entries: [Text?], id: Int) -> Text {
  if entries[id] is some(own) { return own }
  if nodes[id].parent is some(parent) { received(nodes, entries, parent) } else { "" }
}

// Tries every way of placing entries that gives each platform what it wants.
pub fn fewest_entries(nodes: [Node], wanted: [Text]) -> Int {
  var entries = List<Text?>()
  search(nodes, wanted, Set.of(wanted).keys(), edit entries) else panic("there's always a way")
}

fn search(nodes: [Node], wanted: [Text], files: [Text], edit entries: List<Text?>) -> Int? {
  id = entries.size
  if id == nodes.size { return entries.count(entry => entry is not none) }
  var counts = List<Int>()
  for choice in 0..=files.size {
    entries.push(files.get(choice))
    if nodes[id].kind is :group or received(nodes, entries, id) == wanted[id] {
      if search(nodes, wanted, files, edit entries) is some(count) { counts.push(count) }
    }

    _ = entries.pop()
  }

  counts.min()
}
