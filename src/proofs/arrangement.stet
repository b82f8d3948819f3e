// Why the cheapest coloring gives the fewest entries.
part of arrangement

spec fn is_palette(palette: [Answer]) -> Bool {
  palette.size > 0 and palette[0] == :no_file and every later in 0..palette.size {
    every earlier in 0..later { palette[earlier] != palette[later] }
  }
}

spec fn entry_for(puzzle: Puzzle, palette: [Answer], colors: [Int], id: Int) -> Answer? {
  color = try colors.get(id)
  if color == puzzle.color_above(colors, id) { none } else { palette.get(color) }
}

proof fn entries_give_colors(
  puzzle: Puzzle,
  palette: [Answer],
  colors: [Int],
  entries: Entries,
  id: Int,
) {
  require is_palette(palette),
    palette.size == puzzle.color_count,
    puzzle.allows(colors),
    0 <= id < colors.size
  require every other: NodeId {
    if other < colors.size {
      entries.get(other) == entry_for(puzzle, palette, colors, other)
    }
  }

  decreases id
  claim answer_at(puzzle.tree, entries, id) == palette[colors[id]]

  if puzzle.tree.nodes[id].parent is some(parent) {
    entries_give_colors(puzzle, palette, colors, entries, parent)
  }
}

// A rival may hold answers that no platform wants. Any color will do for those.
spec fn color_of(palette: [Answer], answer: Answer) -> Int { palette.find(answer) else 0 }

proof fn changes_need_entries(
  puzzle: Puzzle,
  palette: [Answer],
  colors: [Int],
  entries: Entries,
  end: Int,
) {
  require is_palette(palette), colors.size == puzzle.tree.nodes.size, 0 <= end <= colors.size
  require every id, color in colors {
    color == color_of(palette, answer_at(puzzle.tree, entries, id))
  }

  decreases end
  claim puzzle.changes(colors, end) <= range_list(0, end).count(id => entries.has(id))

  if end > 0 {
    changes_need_entries(puzzle, palette, colors, entries, end - 1)
  }
}

proof fn count_is_at_most_size(entries: Entries, end: Size) {
  claim range_list(0, end).count(id => entries.has(id)) <= entries.size

  pigeonhole(range_list(0, end).filter(id => entries.has(id)), id => id, entries.keys())
}

spec fn coloring_of(tree: Tree, palette: [Answer], entries: Entries) -> [Int] {
  range_list(0, tree.nodes.size).map(id => color_of(palette, answer_at(tree, entries, id)))
}

// Any entries that give the platforms their answers are a coloring too, with an entry at each
// change.
proof fn rival_is_a_coloring(puzzle: Puzzle, palette: [Answer], rival: Entries) {
  require is_palette(palette), palette.size == puzzle.color_count
  require every id, fixed in puzzle.fixed {
    if fixed is some(color) { answer_at(puzzle.tree, rival, id) == palette[color] }
  }

  spec colors = coloring_of(puzzle.tree, palette, rival)
  claim puzzle.allows(colors)
  claim puzzle.changes(colors, colors.size) <= rival.size

  changes_need_entries(puzzle, palette, colors, rival, colors.size)
  count_is_at_most_size(rival, colors.size)
}

// A rival that does without one of our entries skips that change of color.
proof fn rival_skips_change(
  puzzle: Puzzle,
  palette: [Answer],
  ours: [Int],
  entries: Entries,
  rival: Entries,
  id: Int,
) {
  require is_palette(palette), palette.size == puzzle.color_count, puzzle.allows(ours)
  require every other in 0..ours.size {
    answer_at(puzzle.tree, entries, other) == palette[ours[other]]
  }

  require 0 <= id < ours.size, entries.get(id) == entry_for(puzzle, palette, ours, id)
  require does_without(puzzle.tree, entries, rival, id)
  claim puzzle.skips_change(ours, coloring_of(puzzle.tree, palette, rival), id)
}
