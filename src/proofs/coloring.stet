// Why no coloring has fewer changes than the one that `Puzzle.solve` returns, and why one that
// skips any of its changes has more.
part of coloring

// 1 if this color doesn't suit the node, and otherwise 0.
spec fn misfit(puzzle: Puzzle, id: Int, color: Int) -> Int {
  decreases (max(puzzle.fixed.size - id, 0), 0)
  claim 0 <= result <= 1

  if not (0 <= id < puzzle.fixed.size) { return 0 }
  if puzzle.fixed[id] is some(fixed) {
    return if color == fixed { 0 } else { 1 }
  }

  is_best = every other in 0..puzzle.color_count {
    cost(puzzle, id, color, id + 1) <= cost(puzzle, id, other, id + 1)
  }

  if is_best { 0 } else { 1 }
}

// How many of the node's children this color doesn't suit, among those whose ids are `from` or
// more.
spec fn cost(puzzle: Puzzle, id: Int, color: Int, from: Int) -> Int {
  decreases (max(puzzle.fixed.size - from, 0), 1)

  if not (0 <= from < puzzle.fixed.size) { return 0 }
  is_child = puzzle.parents[from] is some(parent) and parent == id
  cost(puzzle, id, color, from + 1) + if is_child { misfit(puzzle, from, color) } else { 0 }
}

spec fn is_cost_row(puzzle: Puzzle, id: Int, row: [Int], from: Int) -> Bool {
  if puzzle.fixed.get(id) is some(some(_)) { return true }
  row.size == puzzle.color_count and every color in 0..row.size {
    row[color] - row[0] == cost(puzzle, id, color, from) - cost(puzzle, id, 0, from)
  }
}

// The node keeps its parent's color unless it isn't allowed to, or another color saves more than
// the one change that it takes. In that case it has a color that suits it.
spec fn is_wise(puzzle: Puzzle, colors: [Int], id: Int) -> Bool {
  above = puzzle.color_above(colors, id)
  color = colors.get(id) else return false
  if not (id < puzzle.fixed.size and 0 <= color < puzzle.color_count) { return false }
  if puzzle.fixed[id] is some(fixed) { return color == fixed }
  if color == above {
    every other in 0..puzzle.color_count {
      cost(puzzle, id, above, id + 1) <= cost(puzzle, id, other, id + 1) + 1
    }
  } else {
    misfit(puzzle, id, color) == 0
      and cost(puzzle, id, color, id + 1) + 1 < cost(puzzle, id, above, id + 1)
  }
}

// Once the nodes before `end` are colored, this is how many of their children have been left with a
// color that doesn't suit them. It counts the root too, and only nodes whose ids are `from` or
// more.
spec fn debt(puzzle: Puzzle, colors: [Int], end: Int, from: Int) -> Int {
  decreases max(puzzle.fixed.size - from, 0)

  if not (0 <= from < puzzle.fixed.size) { return 0 }
  is_reached = (puzzle.parents[from] else -1) < end
  debt(puzzle, colors, end, from + 1)
    + if is_reached { misfit(puzzle, from, puzzle.color_above(colors, from)) } else { 0 }
}

proof fn debt_grows_by_cost(puzzle: Puzzle, colors: [Int], id: Int, from: Int) {
  require 0 <= id < colors.size, 0 <= from
  decreases max(puzzle.fixed.size - from, 0)
  claim debt(puzzle, colors, id + 1, from)
    == debt(puzzle, colors, id, from) + cost(puzzle, id, colors[id], from)

  if from < puzzle.fixed.size { debt_grows_by_cost(puzzle, colors, id, from + 1) }
}

// Counting its debt, a rival is never ahead, and it falls behind if it skips our change at `spot`.
// Once every node is colored, no debt is left.
proof fn is_never_ahead(puzzle: Puzzle, ours: [Int], rival: [Int], spot: Int, end: Int) {
  require puzzle.allows(ours), puzzle.allows(rival), 0 <= end <= ours.size
  require every id in 0..ours.size { is_wise(puzzle, ours, id) }
  decreases end

  spec lead = if 0 <= spot < end and puzzle.skips_change(ours, rival, spot) { 1 } else { 0 }
  claim puzzle.changes(ours, end) + debt(puzzle, ours, end, end) + lead
    <= puzzle.changes(rival, end) + debt(puzzle, rival, end, end)

  if end > 0 {
    id = end - 1
    is_never_ahead(puzzle, ours, rival, spot, id)

    // Coloring this node adds its own change and its children's cost, and pays off its misfit. A
    // wise color adds the least that any can, and skipping a wise change adds more.
    debt_grows_by_cost(puzzle, ours, id, end)
    debt_grows_by_cost(puzzle, rival, id, end)
  }
}

proof fn is_cheapest(puzzle: Puzzle, ours: [Int], rival: [Int], spot: Int) {
  require puzzle.allows(ours), puzzle.allows(rival)
  require every id in 0..ours.size { is_wise(puzzle, ours, id) }
  claim puzzle.changes(ours, ours.size) <= puzzle.changes(rival, rival.size)
  claim if puzzle.skips_change(ours, rival, spot) {
    puzzle.changes(ours, ours.size) < puzzle.changes(rival, rival.size)
  }

  is_never_ahead(puzzle, ours, rival, spot, ours.size)
}
