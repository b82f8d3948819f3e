import ./samples { all, android, linux, mac, mac_13, mac_14, sample_tree, windows }

test "a node uses its own entry, or else its nearest ancestor's" {
  var entries = Entries()
  entries[all] = :file("a")
  entries[linux] = :file("b")
  entries[mac_13] = :no_file
  tree = sample_tree()
  resolution = resolve(tree, entries)
  expect resolution.at(tree.place(linux)) == Resolved { answer: :file("b"), source: linux }
  expect resolution.at(tree.place(android)) == Resolved { answer: :file("b"), source: linux }
  expect resolution.at(tree.place(mac_13)) == Resolved { answer: :no_file, source: mac_13 }
  expect resolution.at(tree.place(mac_14)) == Resolved { answer: :file("a"), source: all }
}

test "nothing is inherited from a sibling or a child" {
  var entries = Entries()
  entries[android] = :file("a")
  entries[mac] = :file("b")
  tree = sample_tree()
  resolution = resolve(tree, entries)
  for id in [linux, windows] {
    expect resolution.at(tree.place(id)) == Resolved { answer: :no_file, source: none }
  }
}
