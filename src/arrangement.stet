// Where one test's files should sit in the tree. Each distinct answer is a color, each platform's
// color is fixed, and a node needs an entry just where its color differs from its parent's.
part proofs/arrangement

import ./coloring { Color, Puzzle }
import ./inheritance { Answer, Digest, Entries, answer_above, answer_at, holds_file }
import ./tree { NodeId, Tree }

// Returns the entries that a test should have once `file` is accepted for some platforms.
pub fn accept(tree: Tree, entries: Entries, chosen: [NodeId], file: Digest) -> Entries {
  // The chosen platforms get the file, and every other one gets what it did before.
  claim every id, node in tree.nodes {
    if node.kind is :platform {
      if chosen.has(id) {
        answer_at(tree, result, id) == :file(file)
      } else {
        answer_at(tree, result, id) == answer_at(tree, entries, id)
      }
    }
  }

  claim is_smallest(tree, result)
  claim inherits_on_ties(tree, result)
  claim is_within(tree, result)

  // No file comes from nowhere.
  claim every digest: Digest {
    if holds_file(result, digest) { digest == file or holds_file(entries, digest) }
  }

  current = inheritance.resolve(tree, entries)
  wanted = List.filled_by(current.size, id => if chosen.has(id) {
    Answer.file(file)
  } else {
    copy current[id].answer
  })

  arrange(tree, wanted)
}

// A new node takes nothing from the others, and inherits from its parent.
pub proof fn growing_changes_no_answer(tree: Tree, grown: Tree) {
  require grown.nodes.size == tree.nodes.size + 1, tree.nodes.is_prefix_of(grown.nodes)
  claim every entries: Entries {
    every id in 0..tree.nodes.size {
      answer_at(grown, entries, id) == answer_at(tree, entries, id)
    }
  }

  claim every entries: Entries {
    if is_within(tree, entries) and grown.nodes[tree.nodes.size].parent is some(parent) {
      answer_at(grown, entries, tree.nodes.size) == answer_at(tree, entries, parent)
    }
  }
}

// So no test has to be rearranged when the tree grows.
pub proof fn growing_needs_no_rearranging(tree: Tree, grown: Tree, entries: Entries) {
  require grown.nodes.size == tree.nodes.size + 1, tree.nodes.is_prefix_of(grown.nodes)
  require is_smallest(tree, entries), is_within(tree, entries)
  claim is_smallest(grown, entries)
  claim if inherits_on_ties(tree, entries) { inherits_on_ties(grown, entries) }

  growing_changes_no_answer(tree, grown)
}

// An entry past the end of the tree would take effect once a node was added there.
pub spec fn is_within(tree: Tree, entries: Entries) -> Bool {
  every id, _ in entries { id < tree.nodes.size }
}

// No other entries, wherever they sit and whatever they hold, give every platform the same answers
// and are fewer.
pub spec fn is_smallest(tree: Tree, entries: Entries) -> Bool {
  every rival: Entries {
    if looks_the_same(tree, entries, rival) { entries.size <= rival.size }
  }
}

// A node has an entry only where inheriting what's above it would take more entries, however the
// rest were arranged.
pub spec fn inherits_on_ties(tree: Tree, entries: Entries) -> Bool {
  every id in 0..tree.nodes.size {
    every rival: Entries {
      if looks_the_same(tree, entries, rival) and does_without(tree, entries, rival, id) {
        entries.size < rival.size
      }
    }
  }
}

// The rival hands this node the same answer from above, and lacks the entry that sits on it.
pub spec fn does_without(tree: Tree, entries: Entries, rival: Entries, id: Int) -> Bool {
  entries.has(id)
    and not rival.has(id)
    and answer_above(tree, rival, id) == answer_above(tree, entries, id)
}

pub spec fn looks_the_same(tree: Tree, these: Entries, those: Entries) -> Bool {
  every id, node in tree.nodes {
    if node.kind is :platform { answer_at(tree, these, id) == answer_at(tree, those, id) }
  }
}

// Returns the fewest entries that give each platform its answer. `wanted` has an answer for each
// node, and those of groups are ignored.
fn arrange(tree: Tree, wanted: [Answer]) -> Entries {
  require wanted.size == tree.nodes.size
  claim every id, node in tree.nodes {
    if node.kind is :platform { answer_at(tree, result, id) == wanted[id] }
  }

  claim is_smallest(tree, result)
  claim inherits_on_ties(tree, result)
  claim is_within(tree, result)
  claim every _, answer in result { answer == :no_file or wanted.has(answer) }

  (palette, fixed) = number_answers(tree, wanted)
  puzzle = Puzzle { tree, fixed, color_count: palette.size }
  colors = puzzle.solve()
  var entries = Entries()
  for id, node in tree.nodes {
    invariant entries.size == puzzle.changes(colors, id)
    invariant every other: NodeId {
      entries.get(other)
        == if other < id { entry_for(puzzle, palette, colors, other) } else { none }
    }

    inherited = if node.parent is some(parent) { colors[parent] } else { 0 }
    if colors[id] != inherited { entries[id] = palette[colors[id]] }
  }

  prove every id in 0..tree.nodes.size { answer_at(tree, entries, id) == palette[colors[id]] } by {
    entries_give_colors(puzzle, palette, colors, entries, id)
  }

  prove every rival: Entries {
    if looks_the_same(tree, entries, rival) { entries.size <= rival.size }
  } by {
    rival_is_a_coloring(puzzle, palette, rival)
  }

  prove every id in 0..tree.nodes.size {
    every rival: Entries {
      if looks_the_same(tree, entries, rival) and does_without(tree, entries, rival, id) {
        entries.size < rival.size
      }
    }
  } by {
    rival_is_a_coloring(puzzle, palette, rival)
    rival_skips_change(puzzle, palette, colors, entries, rival, id)
  }

  entries
}

// Returns the distinct answers, and each platform's position among them. `no_file` comes first,
// since it's what the root inherits. A group that needs an entry prefers the earlier answers.
fn number_answers(tree: Tree, wanted: [Answer]) -> (List<Answer>, List<Color?>) {
  require wanted.size == tree.nodes.size
  claim is_palette(result.0) and result.1.size == wanted.size
  claim every answer in result.0 { answer == :no_file or wanted.has(answer) }
  claim every id, fixed in result.1 {
    match tree.nodes[id].kind {
      :platform => fixed is some(color) and result.0.get(color) == wanted[id]
      :group => fixed is none
    }
  }

  var palette: List<Answer> = [:no_file], fixed = List<Color?>()
  for id, node in tree.nodes {
    if node.kind is :group {
      fixed.push(none)
    } else if palette.find(wanted[id]) is some(color) {
      fixed.push(color)
    } else {
      fixed.push(palette.size)
      palette.push(wanted[id])
    }
  }

  (palette, fixed)
}
