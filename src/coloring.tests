import ./samples { sample_tree }

// The colors are those of all, linux, android, windows, mac, mac-13 and mac-14.
fn solve_sample(take fixed: List<Color?>) -> List<Int> {
  tree = sample_tree()
  Puzzle { parents: tree.outline.parents, fixed, color_count: 4 }.solve()
}

test "a free node takes the color that most of its children want" {
  expect solve_sample([none, 1, 1, 1, none, 2, 2]) == [1, 1, 1, 1, 2, 2, 2]
}

test "a child that could have either color counts for both" {
  expect solve_sample([none, 1, 1, 3, none, 2, 3]) == [3, 1, 1, 3, 3, 2, 3]
}

test "on a tie, a node keeps its parent's color" {
  expect solve_sample([none, 2, 2, 2, none, 1, 2]) == [2, 2, 2, 2, 2, 1, 2]
}

test "a node keeps its parent's color if switching would save only the change that it takes" {
  expect solve_sample([none, 1, 1, 1, none, 2, 3]) == [1, 1, 1, 1, 1, 2, 3]
}

test "nothing changes color if nothing has to" {
  expect solve_sample(List.filled(7, none)) == List.filled(7, 0)
  expect Puzzle { parents: [], fixed: [], color_count: 1 }.solve() == []
}
