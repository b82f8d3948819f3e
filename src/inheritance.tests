import ./samples { all, android, linux, mac, mac_13, mac_14, sample_tree, windows }

test "a node uses its own entry, or else its nearest ancestor's" {
  var entries = Entries()
  entries[all] = :file("a")
  entries[linux] = :file("b")
  entries[mac_13] = :no_file
  resolved = resolve(sample_tree(), entries)
  expect resolved[linux] == Resolved { answer: :file("b"), source: linux }
  expect resolved[android] == Resolved { answer: :file("b"), source: linux }
  expect resolved[mac_13] == Resolved { answer: :no_file, source: mac_13 }
  expect resolved[mac_14] == Resolved { answer: :file("a"), source: all }
}

test "nothing is inherited from a sibling or a child" {
  var entries = Entries()
  entries[android] = :file("a")
  entries[mac] = :file("b")
  resolved = resolve(sample_tree(), entries)
  for id in [linux, windows] {
    expect resolved[id] == Resolved { answer: :no_file, source: none }
  }
}
