// Colors a tree so that as few nodes as possible differ from their parents, where some nodes'
// colors are fixed. This is the small parsimony problem, and the method is Hartigan's.
//
// Whatever is below a node, a parent's color either suits it or costs exactly one more change,
// since the node can always switch to its own best color. So one pass up the tree counts how many
// of each node's children each color doesn't suit, and one pass down changes color only where
// keeping the parent's would take more changes.
part proofs/coloring

// A number below a puzzle's `color_count`.
pub type Color = Size

// Both lists are by place, so each node comes after its parent. `fixed` has the color that a node
// must get, or none if any will do.
pub data Puzzle { parents: [Size?], fixed: List<Color?>, color_count: Size }
  where color_count > 0 and fixed.size == parents.size and every place in 0..fixed.size {
    (parents[place] else -1) < place and (fixed[place] else 0) < color_count
  }

pub spec fn Puzzle.allows(self, colors: [Int]) -> Bool {
  colors.size == @fixed.size and every place in 0..colors.size {
    0 <= colors[place] < @color_count and (@fixed[place] is none or @fixed[place] == colors[place])
  }
}

// The root is compared with color 0.
pub spec fn Puzzle.color_above(self, colors: [Int], place: Int) -> Int {
  if @parents.get(place) is some(some(parent)) { colors.get(parent) else 0 } else { 0 }
}

// How many of the first `end` nodes differ from their parents.
pub spec fn Puzzle.changes(self, colors: [Int], end: Int) -> Int {
  if not (0 < end <= colors.size) { return 0 }
  @changes(colors, end - 1) + if colors[end - 1] == @color_above(colors, end - 1) { 0 } else { 1 }
}

// Our coloring changes at this node, where the rival has the same color above it and keeps that.
pub spec fn Puzzle.skips_change(self, ours: [Int], rival: [Int], place: Int) -> Bool {
  above = @color_above(ours, place)
  ours.get(place) != above and @color_above(rival, place) == above and rival.get(place) == above
}

// A node that has to change takes the lowest of its best colors.
pub fn Puzzle.solve(self) -> List<Int> {
  claim @allows(result)
  claim every rival: List<Int> {
    if @allows(rival) { @changes(result, result.size) <= @changes(rival, rival.size) }
  } by {
    is_cheapest(self, result, rival, 0)
  }

  // On a tie, a node keeps its parent's color.
  claim every place in 0..result.size {
    every rival: List<Int> {
      if @allows(rival) and @skips_change(result, rival, place) {
        @changes(result, result.size) < @changes(rival, rival.size)
      }
    }
  } by {
    is_cheapest(self, result, rival, place)
  }

  costs = @costs()
  var colors = List<Int>()
  for place, above in @parents {
    invariant colors.size == place

    // This is all that the proof needs to know about the coloring.
    invariant every done in 0..place { is_wise(self, colors, done) }

    inherited = if above is some(parent) { colors[parent] } else { 0 }
    best = @best_color(place, costs[place])
    colors.push(
      if @should_inherit(place, inherited, best, costs[place]) { inherited } else { best }
    )
  }

  colors
}

// For each free node and each color, returns how many of the node's children that color doesn't
// suit. Only the differences between colors matter, so this counts down from 0 for those that do.
// A fixed node has no choice to make, and its row is empty.
fn Puzzle.costs(self) -> List<List<Int>> {
  claim result.size == @fixed.size
  claim every place, row in result { is_cost_row(self, place, row, place + 1) }

  var costs = @fixed.map(fixed => List.filled(if fixed is none { @color_count } else { 0 }, 0))
  for place in reverse 0..@fixed.size {
    invariant every other, row in costs { is_cost_row(self, other, row, max(place, other + 1)) }

    parent = @parents[place] else continue
    if @fixed[parent] is not none { continue }
    if @fixed[place] is some(color) {
      costs[parent][color] -= 1
    } else {
      costs.edit_two(parent, place, (row, below) => favor_cheapest(edit row, below))
    }
  }

  costs
}

// The colors that suit a free node are those that cost the least below it.
fn favor_cheapest(edit row: List<Int>, below: [Int]) {
  require row.size == below.size
  claim row.size == below.size
  claim every color in 0..row.size {
    row[color] == (old row)[color] - if below.all(cost => below[color] <= cost) { 1 } else { 0 }
  }

  least = below.min()
  for color, cost in below {
    if cost == least { row[color] -= 1 }
  }
}

fn Puzzle.best_color(self, place: Size, costs: [Int]) -> Color {
  require place < @fixed.size, @fixed[place] is not none or costs.size == @color_count
  claim result < @color_count
  claim if @fixed[place] is some(color) {
    result == color
  } else {
    every cost in costs { costs[result] <= cost }
  }

  @fixed[place] else (costs.find_min_by(cost => cost) else panic("there's always a color"))
}

// Switching to the best color is a change too, so it has to save more than one among the children.
fn Puzzle.should_inherit(self, place: Size, inherited: Int, best: Color, costs: [Int]) -> Bool {
  if @fixed[place] is none { costs[inherited] <= costs[best] + 1 } else { inherited == best }
}
