// Why the cheapest coloring gives the fewest entries, and why adding or renaming a node leaves them
// the fewest.
part of arrangement

spec fn is_palette(palette: [Answer]) -> Bool {
  palette.size > 0 and palette[0] == :no_file and every later in 0..palette.size {
    every earlier in 0..later { palette[earlier] != palette[later] }
  }
}

spec fn is_color_of(palette: [Answer], color: Color, answer: Answer?) -> Bool {
  color < palette.size and answer == palette[color]
}

// The puzzle's nodes are the tree's places, and its colors are the palette's answers.
spec fn is_puzzle_of(tree: Tree, puzzle: Puzzle, palette: [Answer]) -> Bool {
  puzzle.parents == tree.outline.parents
    and is_palette(palette)
    and palette.size == puzzle.color_count
}

spec fn entry_for(puzzle: Puzzle, palette: [Answer], colors: [Int], place: Int) -> Answer? {
  color = try colors.get(place)
  if color == puzzle.color_above(colors, place) { none } else { palette.get(color) }
}

proof fn entries_give_colors(
  tree: Tree,
  puzzle: Puzzle,
  palette: [Answer],
  colors: [Int],
  entries: Entries,
  place: Int,
) {
  require is_puzzle_of(tree, puzzle, palette), puzzle.allows(colors), 0 <= place < colors.size
  require every other, id in tree.outline.ids {
    entries.get(id) == entry_for(puzzle, palette, colors, other)
  }

  decreases place
  claim answer_at(tree, entries, tree.outline.ids[place]) == palette[colors[place]]

  if puzzle.parents[place] is some(above) {
    entries_give_colors(tree, puzzle, palette, colors, entries, above)
  }
}

// A rival may hold answers that no platform wants. Any color will do for those.
spec fn color_of(palette: [Answer], answer: Answer) -> Int { palette.find(answer) else 0 }

spec fn coloring_of(tree: Tree, palette: [Answer], entries: Entries) -> [Int] {
  tree.outline.ids.map(id => color_of(palette, answer_at(tree, entries, id)))
}

proof fn changes_need_entries(
  tree: Tree,
  puzzle: Puzzle,
  palette: [Answer],
  colors: [Int],
  entries: Entries,
  end: Int,
) {
  require is_puzzle_of(tree, puzzle, palette), 0 <= end <= colors.size == tree.outline.ids.size
  require every place, id in tree.outline.ids {
    colors[place] == color_of(palette, answer_at(tree, entries, id))
  }

  decreases end
  claim puzzle.changes(colors, end) <= tree.outline.ids[..end].count(id => entries.has(id))

  if end > 0 {
    changes_need_entries(tree, puzzle, palette, colors, entries, end - 1)
  }
}

proof fn count_is_at_most_size(tree: Tree, entries: Entries) {
  claim tree.outline.ids.count(id => entries.has(id)) <= entries.size

  pigeonhole(tree.outline.ids.filter(id => entries.has(id)), id => id, entries.keys())
}

// Any entries that give the platforms their answers are a coloring too, with an entry at each
// change.
proof fn rival_is_a_coloring(tree: Tree, puzzle: Puzzle, palette: [Answer], rival: Entries) {
  require is_puzzle_of(tree, puzzle, palette)
  require every place, fixed in puzzle.fixed {
    if fixed is some(color) {
      answer_at(tree, rival, tree.outline.ids[place]) == palette[color]
    }
  }

  spec colors = coloring_of(tree, palette, rival)
  claim puzzle.allows(colors)
  claim puzzle.changes(colors, colors.size) <= rival.size

  changes_need_entries(tree, puzzle, palette, colors, rival, colors.size)
  count_is_at_most_size(tree, rival)
}

// A rival that does without one of our entries skips that change of color.
proof fn rival_skips_change(
  tree: Tree,
  puzzle: Puzzle,
  palette: [Answer],
  ours: [Int],
  entries: Entries,
  rival: Entries,
  place: Int,
) {
  require is_puzzle_of(tree, puzzle, palette), puzzle.allows(ours), 0 <= place < ours.size
  require every other, id in tree.outline.ids {
    answer_at(tree, entries, id) == palette[ours[other]]
  }

  require entries.get(tree.outline.ids[place]) == entry_for(puzzle, palette, ours, place)
  require does_without(tree, entries, rival, tree.outline.ids[place])
  claim puzzle.skips_change(ours, coloring_of(tree, palette, rival), place)
}

// A node's answer depends only on the nodes above it, and on their entries.
proof fn same_answer(tree: Tree, edited: Tree, these: Entries, those: Entries, id: NodeId) {
  require edited.extends(tree), every other: NodeId { these.get(other) == those.get(other) }
  decreases tree.rank(id)
  claim if tree.nodes.has(id) { answer_at(tree, these, id) == answer_at(edited, those, id) }

  if tree.nodes.get(id)?.parent is some(parent) { same_answer(tree, edited, these, those, parent) }
}

// A new node or a new name takes nothing from the others.
pub proof fn adding_or_renaming_changes_no_answer(tree: Tree, edited: Tree) {
  require edited.extends(tree)
  claim every entries: Entries {
    every id, _ in tree.nodes {
      answer_at(edited, entries, id) == answer_at(tree, entries, id)
    }
  }

  prove every entries: Entries {
    every id, _ in tree.nodes {
      answer_at(edited, entries, id) == answer_at(tree, entries, id)
    }
  } by {
    same_answer(tree, edited, entries, entries, id)
  }
}

// So no test has to be rearranged for one.
pub proof fn adding_or_renaming_needs_no_rearranging(tree: Tree, edited: Tree, entries: Entries) {
  require edited.extends(tree), is_smallest(tree, entries), is_within(tree, entries)
  claim is_smallest(edited, entries) and is_within(edited, entries)
  claim if inherits_on_ties(tree, entries) { inherits_on_ties(edited, entries) }

  adding_or_renaming_changes_no_answer(tree, edited)
}

// Two maps are equal if they have the same entries in any order.
pub proof fn order_is_ignored(tree: Tree, these: Entries, those: Entries) {
  require these == those
  claim every id: NodeId { answer_at(tree, these, id) == answer_at(tree, those, id) }
  claim if is_smallest(tree, these) { is_smallest(tree, those) }
  claim if inherits_on_ties(tree, these) { inherits_on_ties(tree, those) }

  prove every id: NodeId { answer_at(tree, these, id) == answer_at(tree, those, id) } by {
    same_answer(tree, tree, these, those, id)
  }
}
