// What agenda.stet's claims mean: which chores an agenda or a sweep is holding.
part of agenda

spec fn Pending.has(self, row: Int, duty: Duty) -> Bool {
  match duty {
    :walk => has_bit(@walks, row) and has_bit(@falls, row)
    :make(:fall) => has_bit(@falls, row)
    :make(:jump) => has_bit(@jumps, row)
  }
}

pub spec fn Agenda.has_patch(self, strip: Int, depth: Int) -> Bool {
  0 <= strip < @strip_count and 0 <= depth < @patches_per_strip
}

pub spec fn Agenda.has(self, chore: Chore) -> Bool {
  opaque

  depth = chore.row / patch_rows
  chore.row >= 0
    and @has_patch(chore.strip, depth)
    and @patches.get(chore.strip * @patches_per_strip + depth) is some(patch)
    and patch.pending.has(chore.row % patch_rows, chore.duty)
}

spec fn taken(move: Move, pending: RowSet, unwalked: RowSet) -> Pending {
  if move is :fall {
    Pending { falls: pending, walks: unwalked }
  } else {
    Pending { jumps: pending }
  }
}

pub spec fn Move.other(self) -> Move {
  if self is :fall { :jump } else { :fall }
}

pub spec fn Sweep.is_of(self, agenda: Agenda) -> Bool {
  @stride == agenda.stride and agenda.has_patch(@strip, @depth)
}

pub spec fn Sweep.row_number(self) -> Int { @depth * patch_rows + @row }

pub spec fn Sweep.has(self, chore: Chore) -> Bool {
  opaque

  row = chore.row - @depth * patch_rows
  if chore.strip == @strip {
    taken(@move, @pending, @unwalked).has(row, chore.duty)
      or (chore.duty == :make(@move.other()) and has_bit(@for_other, row))
  } else {
    has_strip(@stride, chore.strip)
      and ((chore.strip == @strip - 1 and has_bit(@for_left, row))
        or (chore.strip == @strip + 1 and has_bit(@for_right, row)))
  }
}

// The chore is one that the visit to the current row is told of.
pub spec fn Sweep.is_at(self, chore: Chore) -> Bool {
  chore.strip == @strip
    and chore.row == @row_number()
    and taken(@move, @pending, @unwalked).has(@row, chore.duty)
    and (chore.duty == :make(@move) or (chore.duty is :walk and @move is :fall))
}

// The chore is still to be done after a visit, or is one that the visit gives rise to.
pub spec fn Sweep.leaves(self, chore: Chore, done: Visit) -> Bool {
  (@has(chore) and not @is_at(chore))
    or (chore.row == @row_number()
      and has_strip(@stride, chore.strip)
      and ((chore.strip == @strip and chore.duty == :make(@move.other()) and done.needs_other_move)
        or (chore.strip == @strip - 1 and has_bit(done.changed, 0))
        or (chore.strip == @strip + 1 and has_bit(done.changed, block.size - 1))))
}
