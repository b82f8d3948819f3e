// Where one test's files should sit in the tree. Each distinct answer is a color, each platform's
// color is fixed, and a node needs an entry just where its color differs from its parent's.
part proofs/arrangement

import ./coloring { Color, Puzzle }
import ./inheritance { Answer, Digest, Entries, answer_above, Resolution, answer_at, holds_file }
import ./tree { NodeId, Tree, TreeChange }

// Returns the entries that a test should have once `file` is accepted for some platforms.
pub fn accept(tree: Tree, entries: Entries, chosen: [NodeId], file: Digest) -> Entries {
  // The chosen platforms get the file, and every other one gets what it did before.
  claim every id, node in tree.nodes {
    if node.kind is :platform {
      if chosen.has(id) {
        answer_at(tree, result, id) == :file(file)
      } else {
        answer_at(tree, result, id) == answer_at(tree, entries, id)
      }
    }
  }

  claim is_smallest(tree, result)
  claim inherits_on_ties(tree, result)
  claim is_within(tree, result)

  // No file comes from nowhere.
  claim every digest: Digest {
    if holds_file(result, digest) { digest == file or holds_file(entries, digest) }
  }

  var wanted = Wanted.current(tree, entries)
  wanted.answers.push(:file(file))
  for done, id in chosen {
    invariant wanted.picks.size == tree.outline.ids.size
    invariant every place, other in tree.outline.ids {
      wanted.at(place)
        == if chosen[..done].has(other) { :file(file) } else { answer_at(tree, entries, other) }
    }

    wanted.picks[tree.place(id)] = wanted.answers.size - 1
  }

  arrange(tree, wanted)
}

// Returns the entries that a test should have if no platform's answer changes.
pub fn rearrange(tree: Tree, entries: Entries) -> Entries {
  claim looks_the_same(tree, result, entries)
  claim is_smallest(tree, result)
  claim inherits_on_ties(tree, result)
  claim is_within(tree, result)
  claim every digest: Digest {
    if holds_file(result, digest) { holds_file(entries, digest) }
  }

  arrange(tree, Wanted.current(tree, entries))
}

// Returns the entries that a test should have once nodes have been removed or moved.
pub fn carry_over(change: TreeChange, entries: Entries) -> Entries {
  proved require every id, _ in change.after.nodes { change.before.nodes.has(id) }

  // Every platform that remains gets what it did before.
  claim every id, node in change.after.nodes {
    if node.kind is :platform {
      answer_at(change.after, result, id) == answer_at(change.before, entries, id)
    }
  }

  claim is_smallest(change.after, result)
  claim inherits_on_ties(change.after, result)
  claim is_within(change.after, result)
  claim every digest: Digest {
    if holds_file(result, digest) { holds_file(entries, digest) }
  }

  Wanted { answers, picks } = take Wanted.current(change.before, entries)
  carried = change.origins.map(origin => copy picks[origin else panic("no node is new")])
  arrange(change.after, Wanted { answers, picks: carried })
}

// An answer for each place in a tree, as its position in `answers`. Those of groups are ignored.
data Wanted { answers: List<Answer>, picks: List<Size> }

fn Wanted.current(tree: Tree, entries: Entries) -> Wanted {
  claim result.picks.size == tree.outline.ids.size
  claim every place, id in tree.outline.ids { result.at(place) == answer_at(tree, entries, id) }
  claim every answer in result.answers {
    if answer is :file(digest) { holds_file(entries, digest) }
  }

  Resolution { found, picks } = take inheritance.resolve(tree, entries)
  Wanted { answers: found.map(resolved => copy resolved.answer), picks }
}

spec fn Wanted.at(self, place: Int) -> Answer? { @answers.get(try @picks.get(place)) }

// An entry that sat on no node would take effect once a node was given its id.
pub spec fn is_within(tree: Tree, entries: Entries) -> Bool {
  every id, _ in entries { tree.nodes.has(id) }
}

// No other entries, wherever they sit and whatever they hold, give every platform the same answers
// and are fewer.
pub spec fn is_smallest(tree: Tree, entries: Entries) -> Bool {
  every rival: Entries {
    if looks_the_same(tree, entries, rival) { entries.size <= rival.size }
  }
}

// A node has an entry only where inheriting what's above it would take more entries, however the
// rest were arranged.
pub spec fn inherits_on_ties(tree: Tree, entries: Entries) -> Bool {
  every id, _ in tree.nodes {
    every rival: Entries {
      if looks_the_same(tree, entries, rival) and does_without(tree, entries, rival, id) {
        entries.size < rival.size
      }
    }
  }
}

// The rival hands this node the same answer from above, and lacks the entry that sits on it.
pub spec fn does_without(tree: Tree, entries: Entries, rival: Entries, id: NodeId) -> Bool {
  entries.has(id)
    and not rival.has(id)
    and answer_above(tree, rival, id) == answer_above(tree, entries, id)
}

pub spec fn looks_the_same(tree: Tree, these: Entries, those: Entries) -> Bool {
  every id, node in tree.nodes {
    if node.kind is :platform { answer_at(tree, these, id) == answer_at(tree, those, id) }
  }
}

// Returns the fewest entries that give each platform its answer.
fn arrange(tree: Tree, wanted: Wanted) -> Entries {
  claim every id, node in tree.nodes {
    if node.kind is :platform { answer_at(tree, result, id) == wanted.at(tree.rank(id)) }
  }

  claim is_smallest(tree, result)
  claim inherits_on_ties(tree, result)
  claim is_within(tree, result)
  claim every _, answer in result { answer == :no_file or wanted.answers.has(answer) }

  (palette, fixed) = number_answers(tree, wanted)
  puzzle = Puzzle { parents: tree.outline.parents, fixed, color_count: palette.size }
  colors = puzzle.solve()
  var entries = Entries()
  for place, parent in tree.outline.parents {
    invariant entries.size == puzzle.changes(colors, place)
    invariant every id: NodeId {
      entries.get(id)
        == if tree.outline.places.get(id) is some(other) and other < place {
          entry_for(puzzle, palette, colors, other)
        } else {
          none
        }
    }

    inherited = if parent is some(above) { colors[above] } else { 0 }
    if colors[place] != inherited { entries[tree.outline.ids[place]] = palette[colors[place]] }
  }

  prove every place, id in tree.outline.ids {
    answer_at(tree, entries, id) == palette[colors[place]]
  } by {
    entries_give_colors(tree, puzzle, palette, colors, entries, place)
  }

  prove every rival: Entries {
    if looks_the_same(tree, entries, rival) { entries.size <= rival.size }
  } by {
    rival_is_a_coloring(tree, puzzle, palette, rival)
  }

  prove every id, _ in tree.nodes {
    every rival: Entries {
      if looks_the_same(tree, entries, rival) and does_without(tree, entries, rival, id) {
        entries.size < rival.size
      }
    }
  } by {
    rival_is_a_coloring(tree, puzzle, palette, rival)
    rival_skips_change(tree, puzzle, palette, colors, entries, rival, tree.rank(id))
  }

  entries
}

// Returns the distinct answers, and for each platform's place, its position among them. `no_file`
// comes first, since it's what the root inherits. A group that needs an entry prefers the earlier
// answers, so the rest are in the order in which their platforms were added.
fn number_answers(tree: Tree, wanted: Wanted) -> (List<Answer>, List<Color?>) {
  claim is_palette(result.0) and result.1.size == tree.outline.ids.size
  claim every answer in result.0 { answer == :no_file or wanted.answers.has(answer) }
  claim every place, fixed in result.1 {
    match fixed {
      some(color) => tree.platforms.has(place) and is_color_of(result.0, color, wanted.at(place))
      none => not tree.platforms.has(place)
    }
  }

  var palette: List<Answer> = [:no_file]
  var color_of_pick = List<Color?>.filled(wanted.answers.size, none)
  var fixed = List<Color?>.filled(tree.outline.ids.size, none)
  for done, place in tree.platforms {
    invariant every pick, known in color_of_pick {
      if known is some(color) { is_color_of(palette, color, wanted.answers[pick]) }
    }

    invariant every other, known in fixed {
      match known {
        some(color) => tree.platforms.has(other) and is_color_of(palette, color, wanted.at(other))
        none => not tree.platforms[..done].has(other)
      }
    }

    pick = wanted.picks[place]
    if color_of_pick[pick] is none {
      palette.push_unique(wanted.answers[pick])
      color_of_pick[pick] = palette.find(wanted.answers[pick])
    }

    fixed[place] = color_of_pick[pick]
  }

  (palette, fixed)
}
