// Holds those who are in the middle of a jump, as a sweep takes them from row to row.
//
// They're kept by how many more rows they can go. A low jump has a layer for each number of rows,
// which needs no branches. For a high jump, that would be dozens of layers in every row, even for
// one hop over a hurdle. So it has a group for each row that someone jumped from, and drops a group
// once later ones have all its tiles. It also keeps a log, so as not to make a jump twice.
part jumpers_proofs

import ./block { Block }
import ./grid { word_bits }
import ./jump_log { JumpLog }
import ./strips { Row }

// How many rows a jump can rise. It drifts at most as many columns, so it fits in a strip.
pub type JumpHeight = Int where 1 <= it <= word_bits

// Up to this height, it's quicker to do a jump's spare work than to avoid it.
const highest_low_jump = 8

pub type Jumpers { pub readonly height: JumpHeight, kind: Kind }
  claim match @kind {
    :low(layers) => @height <= highest_low_jump and layers.are_nested(@height)
    :high(groups, _) => groups.are_in_order(@height)
  }

type Kind = low(Layers) | high(Groups, JumpLog)

// Layer n has all who can go more than n rows.
data Layers { tiles: [Block; highest_low_jump] }

// There are `count` groups, and those with the most rows left come first.
data Groups { tiles: [Block; word_bits], rows_left: [Int; word_bits], count: Int }

pub inline fn Jumpers.nobody(height: JumpHeight, level_height: Int) -> Jumpers {
  claim result.height == height and result.log().is_empty()
  claim every tile: Int {
    every rows: Int { not result.has(tile, rows) }
  }

  if height <= highest_low_jump {
    return Jumpers { height, kind: :low(Layers { tiles: [Block.empty(); highest_low_jump] }) }
  }

  groups = Groups { tiles: [Block.empty(); word_bits], rows_left: [0; word_bits], count: 0 }
  Jumpers { height, kind: :high(groups, JumpLog.new(level_height)) }
}

// Returns those of a row's tiles that still have to be jumped from. The caller must then do so.
pub inline fn Jumpers.launch(edit self, row: Row, ready: Block) -> Block {
  claim @are_same_players(old self) and @log().has_launched((old self).log(), row, ready, result)

  match edit @kind {
    :low(_) => ready
    :high(_, log) => log.add(row, ready)
  }
}

// The step from one row into the next. Those who are `leaving` begin their jumps with it. Everyone
// has to be in `from` before they drift, and in `into` after.
pub data Step { leaving: Block, from: Block, into: Block }

inline fn Step.taken_by(self, group: Block) -> Block {
  claim every tile: Int { result.has(tile) == @takes(group, tile) }

  group.within(@from).widened().within(@into)
}

// Takes everyone into the next row, and returns the tiles that they come to.
pub inline fn Jumpers.fly_on(edit self, step: Step) -> Block {
  claim @have_taken(step, old self, result) and @log() == (old self).log()

  match edit @kind {
    :low(layers) => {
      spec before = layers
      arriving = layers.fly_on(step, @height)
      proof flew_low(step, old self, before, layers, arriving)
      arriving
    }
    :high(groups, log) => {
      spec before = groups
      arriving = groups.fly_on(step, @height)
      proof flew_high(step, old self, before, groups, log, arriving)
      arriving
    }
  }
}

inline fn Layers.fly_on(edit self, step: Step, height: JumpHeight) -> Block {
  proved require height <= highest_low_jump
  claim (old self).lead_to(result, 0, step)
  claim @have_shifted(old self, step, height - 1)

  arriving = step.taken_by(@tiles[0].union(step.leaving))
  for n in 1..height {
    invariant @have_shifted(old self, step, n - 1)

    @tiles[n - 1] = step.taken_by(@tiles[n].union(step.leaving))
  }

  arriving
}

inline fn Groups.fly_on(edit self, step: Step, height: JumpHeight) -> Block {
  spec queue = Queue { step, height, groups: old self }
  proved require @are_in_order(height)
  claim @are_in_order(height) and queue.has_moved(old @count + 1, self, result)

  // Those who are leaving go first, so each group is read before the one ahead of it is stored.
  var arriving = Block.empty(), group = copy step.leaving, rows: Int = height
  for at in 0..replace(edit @count, 0) + 1 {
    invariant @count <= at and @are_in_order(height) and queue.has_moved(at, self, arriving)
    invariant if at < queue.size() {
      group == queue.group(at) and rows == queue.rows(at) and @all_have(rows)
    }

    invariant every k in at..word_bits {
      @tiles[k] == (old @tiles)[k] and @rows_left[k] == (old @rows_left)[k]
    }

    spec before = self
    spec ahead = arriving
    (moved, rows_after) = (step.taken_by(group).outside(arriving), rows - 1)
    (group, rows) = (@tiles[at], @rows_left[at])
    arriving = arriving.union(moved)
    @add(moved, rows_after)
    proof moves_group(queue, at, before, self, ahead, moved, arriving)
  }

  arriving
}

// Adds a group, unless it has no tile or no row left.
inline fn Groups.add(edit self, group: Block, rows: Int) {
  claim @have_gained(old self, group, rows)

  (@tiles[@count], @rows_left[@count]) = (group, rows)
  @count += Int(rows > 0 and not group.is_empty())
}
