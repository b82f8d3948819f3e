// Why no coloring has fewer changes than the one that `Puzzle.solve` returns, and why one that
// skips any of its changes has more.
part of coloring

// 1 if this color doesn't suit the node, and otherwise 0.
spec fn misfit(puzzle: Puzzle, place: Int, color: Int) -> Int {
  decreases (max(puzzle.fixed.size - place, 0), 0)
  claim 0 <= result <= 1

  if not (0 <= place < puzzle.fixed.size) { return 0 }
  if puzzle.fixed[place] is some(fixed) {
    return if color == fixed { 0 } else { 1 }
  }

  is_best = every other in 0..puzzle.color_count {
    cost(puzzle, place, color, place + 1) <= cost(puzzle, place, other, place + 1)
  }

  if is_best { 0 } else { 1 }
}

// How many of the node's children this color doesn't suit, among those whose places are `from` or
// more.
spec fn cost(puzzle: Puzzle, place: Int, color: Int, from: Int) -> Int {
  decreases (max(puzzle.fixed.size - from, 0), 1)

  if not (0 <= from < puzzle.fixed.size) { return 0 }
  is_child = puzzle.parents[from] is some(parent) and parent == place
  cost(puzzle, place, color, from + 1) + if is_child { misfit(puzzle, from, color) } else { 0 }
}

spec fn is_cost_row(puzzle: Puzzle, place: Int, row: [Int], from: Int) -> Bool {
  if puzzle.fixed.get(place) is some(some(_)) { return true }
  row.size == puzzle.color_count and every color in 0..row.size {
    row[color] - row[0] == cost(puzzle, place, color, from) - cost(puzzle, place, 0, from)
  }
}

// The node keeps its parent's color unless it isn't allowed to, or another color saves more than
// the one change that it takes. In that case it has a color that suits it.
spec fn is_wise(puzzle: Puzzle, colors: [Int], place: Int) -> Bool {
  above = puzzle.color_above(colors, place)
  color = colors.get(place) else return false
  if not (place < puzzle.fixed.size and 0 <= color < puzzle.color_count) { return false }
  if puzzle.fixed[place] is some(fixed) { return color == fixed }
  if color == above {
    every other in 0..puzzle.color_count {
      cost(puzzle, place, above, place + 1) <= cost(puzzle, place, other, place + 1) + 1
    }
  } else {
    misfit(puzzle, place, color) == 0
      and cost(puzzle, place, color, place + 1) + 1 < cost(puzzle, place, above, place + 1)
  }
}

// Once the nodes before `end` are colored, this is how many of their children have been left with a
// color that doesn't suit them. It counts the root too, and only nodes whose places are `from` or
// more.
spec fn debt(puzzle: Puzzle, colors: [Int], end: Int, from: Int) -> Int {
  decreases max(puzzle.fixed.size - from, 0)

  if not (0 <= from < puzzle.fixed.size) { return 0 }
  is_reached = (puzzle.parents[from] else -1) < end
  debt(puzzle, colors, end, from + 1)
    + if is_reached { misfit(puzzle, from, puzzle.color_above(colors, from)) } else { 0 }
}

proof fn debt_grows_by_cost(puzzle: Puzzle, colors: [Int], place: Int, from: Int) {
  require 0 <= place < colors.size, 0 <= from
  decreases max(puzzle.fixed.size - from, 0)
  claim debt(puzzle, colors, place + 1, from)
    == debt(puzzle, colors, place, from) + cost(puzzle, place, colors[place], from)

  if from < puzzle.fixed.size { debt_grows_by_cost(puzzle, colors, place, from + 1) }
}

// Counting its debt, a rival is never ahead, and it falls behind if it skips our change at `spot`.
// Once every node is colored, no debt is left.
proof fn is_never_ahead(puzzle: Puzzle, ours: [Int], rival: [Int], spot: Int, end: Int) {
  require puzzle.allows(ours), puzzle.allows(rival), 0 <= end <= ours.size
  require every place in 0..ours.size { is_wise(puzzle, ours, place) }
  decreases end

  spec lead = if 0 <= spot < end and puzzle.skips_change(ours, rival, spot) { 1 } else { 0 }
  claim puzzle.changes(ours, end) + debt(puzzle, ours, end, end) + lead
    <= puzzle.changes(rival, end) + debt(puzzle, rival, end, end)

  if end > 0 {
    place = end - 1
    is_never_ahead(puzzle, ours, rival, spot, place)

    // Coloring this node adds its own change and its children's cost, and pays off its misfit. A
    // wise color adds the least that any can, and skipping a wise change adds more.
    debt_grows_by_cost(puzzle, ours, place, end)
    debt_grows_by_cost(puzzle, rival, place, end)
  }
}

proof fn is_cheapest(puzzle: Puzzle, ours: [Int], rival: [Int], spot: Int) {
  require puzzle.allows(ours), puzzle.allows(rival)
  require every place in 0..ours.size { is_wise(puzzle, ours, place) }
  claim puzzle.changes(ours, ours.size) <= puzzle.changes(rival, rival.size)
  claim if puzzle.skips_change(ours, rival, spot) {
    puzzle.changes(ours, ours.size) < puzzle.changes(rival, rival.size)
  }

  is_never_ahead(puzzle, ours, rival, spot, ours.size)
}
