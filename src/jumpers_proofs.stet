// What jumpers.stet's claims mean, and why both kinds of jump take a step alike.
part of jumpers

// Someone at this tile can go on for that many rows.
pub spec fn Jumpers.has(self, tile: Int, rows: Int) -> Bool {
  opaque

  0 < rows < @height and match @kind {
    :low(layers) => layers.tiles[rows - 1].has(tile)
    :high(groups, _) => groups.has(tile, rows)
  }
}

pub spec fn Jumpers.are_same_players(self, other: Jumpers) -> Bool {
  @height == other.height and every tile: Int {
    every rows: Int { @has(tile, rows) == other.has(tile, rows) }
  }
}

// A low jump logs nothing.
pub spec fn Jumpers.log(self) -> JumpLog {
  opaque

  if @kind is :high(_, log) { log } else { jump_log.blank() }
}

// Someone takes the step to this tile, and can then go on for that many rows.
pub spec fn Step.brings(self, jumpers: Jumpers, tile: Int, rows: Int) -> Bool {
  rows < jumpers.height
    and @into.has(tile)
    and (@starts(jumpers, tile - 1, rows)
      or @starts(jumpers, tile, rows)
      or @starts(jumpers, tile + 1, rows))
}

pub spec fn Step.starts(self, jumpers: Jumpers, tile: Int, rows: Int) -> Bool {
  @from.has(tile) and (@leaving.has(tile) or jumpers.has(tile, rows + 1))
}

pub spec fn Jumpers.have_taken(self, step: Step, before: Jumpers, arriving: Block) -> Bool {
  @height == before.height
    and (every tile: Int { arriving.has(tile) == step.brings(before, tile, 0) })
    and every tile: Int {
      every rows in 1..=word_bits { @has(tile, rows) == step.brings(before, tile, rows) }
    }
}

// Anyone could stop sooner.
pub proof fn can_stop_sooner(jumpers: Jumpers) {
  claim every tile: Int {
    every rows: Int {
      every fewer in 1..rows {
        if jumpers.has(tile, rows) { jumpers.has(tile, fewer) }
      }
    }
  }
}

// The step takes one of the group to this tile.
spec fn Step.takes(self, group: Block, tile: Int) -> Bool {
  @into.has(tile)
    and ((@from.has(tile - 1) and group.has(tile - 1))
      or (@from.has(tile) and group.has(tile))
      or (@from.has(tile + 1) and group.has(tile + 1)))
}

// Low jumps.

spec fn Layers.are_nested(self, height: Int) -> Bool {
  opaque

  every n in 0..highest_low_jump {
    every tile: Int {
      if @tiles[n].has(tile) {
        n < height - 1 and every fewer in 0..n { @tiles[fewer].has(tile) }
      }
    }
  }
}

// The step takes layer n, and those who are leaving, to just these tiles.
spec fn Layers.lead_to(self, tiles: Block, n: Int, step: Step) -> Bool {
  0 <= n < highest_low_jump and every tile: Int {
    tiles.has(tile) == (step.takes(@tiles[n], tile) or step.takes(step.leaving, tile))
  }
}

// That many layers have been made from the ones after them, and the rest are as they were.
spec fn Layers.have_shifted(self, before: Layers, step: Step, count: Int) -> Bool {
  every n in 0..highest_low_jump {
    if n < count { before.lead_to(@tiles[n], n + 1, step) } else { @tiles[n] == before.tiles[n] }
  }
}

// High jumps.

spec fn Groups.has(self, tile: Int, rows: Int) -> Bool {
  opaque

  any at in 0..min(@count, word_bits) { rows <= @rows_left[at] and @tiles[at].has(tile) }
}

spec fn Groups.are_in_order(self, height: Int) -> Bool {
  0 <= @count <= word_bits and every at in 0..@count {
    0 < @rows_left[at] < height and every ahead in 0..at { @rows_left[ahead] > @rows_left[at] }
  }
}

spec fn Groups.all_have(self, rows: Int) -> Bool {
  every at in 0..min(@count, word_bits) { @rows_left[at] >= rows }
}

spec fn Groups.have_gained(self, before: Groups, group: Block, rows: Int) -> Bool {
  end = before.count
  0 <= end < word_bits
    and @count == (if rows > 0 and any tile: Int { group.has(tile) } { end + 1 } else { end })
    and @tiles[end] == group
    and @rows_left[end] == rows
    and every at in 0..word_bits {
      if at != end {
        @tiles[at] == before.tiles[at] and @rows_left[at] == before.rows_left[at]
      }
    }
}

// The groups in the order that they take a step, with those who are leaving first.
spec data Queue { step: Step, height: Int, groups: Groups }

spec fn Queue.size(self) -> Int { @groups.count + 1 }

spec fn Queue.group(self, at: Int) -> Block {
  if 0 < at <= word_bits { @groups.tiles[at - 1] } else { @step.leaving }
}

spec fn Queue.rows(self, at: Int) -> Int {
  if 0 < at <= word_bits { @groups.rows_left[at - 1] } else { @height }
}

// One of the first `count` groups comes to this tile, and can then go on for that many rows.
spec fn Queue.brings(self, count: Int, tile: Int, rows: Int) -> Bool {
  opaque

  any at in 0..count { rows < @rows(at) and @step.takes(@group(at), tile) }
}

spec fn Queue.has_moved(self, count: Int, moved: Groups, arriving: Block) -> Bool {
  (every tile: Int { arriving.has(tile) == @brings(count, tile, 0) }) and every tile: Int {
    every rows in 1..=word_bits { moved.has(tile, rows) == @brings(count, tile, rows) }
  }
}

// A group needn't keep a tile that one ahead of it has, since that one has more rows left.
proof fn moves_group(
  queue: Queue,
  at: Int,
  before: Groups,
  after: Groups,
  ahead: Block,
  moved: Block,
  arriving: Block,
) {
  spec rows_after = queue.rows(at) - 1

  require queue.groups.are_in_order(queue.height), 1 <= queue.height <= word_bits
  require 0 <= at < queue.size(), queue.has_moved(at, before, ahead)
  require after.have_gained(before, moved, rows_after)
  require every tile: Int {
    moved.has(tile) == (queue.step.takes(queue.group(at), tile) and not ahead.has(tile))
  }

  require every tile: Int { arriving.has(tile) == (ahead.has(tile) or moved.has(tile)) }

  claim queue.has_moved(at + 1, after, arriving)

  // Whoever has arrived already can go at least as far as this group.
  prove every tile: Int {
    every rows in 1..=rows_after {
      if queue.brings(at, tile, 0) { queue.brings(at, tile, rows) }
    }
  }

  prove every tile: Int {
    every rows in 1..=word_bits {
      after.has(tile, rows) == (before.has(tile, rows) or (rows <= rows_after and moved.has(tile)))
    }
  }
}

proof fn flew_low(step: Step, before: Jumpers, layers: Layers, after: Layers, arriving: Block) {
  require before.kind == :low(layers), layers.lead_to(arriving, 0, step)
  require after.have_shifted(layers, step, before.height - 1)
  claim after.are_nested(before.height)
  claim Jumpers { ..before, kind: :low(after) }.have_taken(step, before, arriving)
}

proof fn flew_high(
  step: Step,
  before: Jumpers,
  groups: Groups,
  after: Groups,
  log: JumpLog,
  arriving: Block,
) {
  spec queue = Queue { step, height: before.height, groups }

  require before.kind == :high(groups, log), after.are_in_order(before.height)
  require queue.has_moved(queue.size(), after, arriving)

  claim Jumpers { ..before, kind: :high(after, log) }.have_taken(step, before, arriving)

  prove every tile: Int {
    every rows in 0..=word_bits {
      queue.brings(queue.size(), tile, rows) == step.brings(before, tile, rows)
    }
  } by {
    prove if rows < queue.rows(0) and step.takes(queue.group(0), tile) {
      queue.brings(queue.size(), tile, rows)
    }

    prove every at in 0..groups.count {
      if rows < groups.rows_left[at] and step.takes(groups.tiles[at], tile) {
        queue.brings(queue.size(), tile, rows)
      }
    }
  }
}
