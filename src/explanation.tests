import ./samples { all, linux, mac, sample_tree, windows }

fn lines(explanation: Explanation) -> List<Text> {
  explanation.platforms.map(told => "{told.platform} {told.reason}")
}

test "each platform is told why it has its file, or why it has none" {
  var entries = Entries()
  entries[mac] = :no_file
  entries[windows] = :no_file
  entries[linux] = :file("b")
  entries[all] = :file("a")
  explanation = explain(sample_tree(), "t", entries)
  expect explanation.entries == [
    Entry { at: "all", sha256: "a" },
    Entry { at: "linux", sha256: "b" },
    Entry { at: "windows", sha256: none },
    Entry { at: "mac", sha256: none },
  ]

  expect lines(explanation) == [
    "linux has its own file",
    "android inherits the file at linux, its nearest ancestor with an entry",
    "windows has no file, as its own entry blocks what it would inherit",
    "mac-13 has no file, as the entry at mac blocks what it would inherit",
    "mac-14 has no file, as the entry at mac blocks what it would inherit",
  ]
}

test "a platform without an entry above it has no source" {
  expect json.encode(explain(sample_tree(), "t", Entries()).platforms[0])
    == `{"platform":"linux","sha256":null,"from":null,"reason":"has no file, as neither it nor any ancestor has an entry"}`
}
