// What crowd.stet's claims mean, and why its passes add up to one step of the rules.
part of crowd

pub spec fn Crowd.has(self, player: Player) -> Bool {
  column = player.spot.column
  player.spot.row == @row
    and 0 <= column < word_bits * @words.size
    and 0 <= player.keys < set_count
    and has_bit(@words[column / word_bits][player.keys], column % word_bits)
}

pub spec fn Crowd.spans(self, level: Level) -> Bool { @words.size == level.grid.stride() }

pub spec fn Crowd.all_fit(self, level: Level) -> Bool {
  every player: Player {
    if @has(player) { player.fits(level) }
  }
}

// Going backward, a step is taken from its end to its start.
pub spec fn steps_by(level: Level, way: Way, from: Player, to: Player, rows_down: Int) -> Bool {
  if way is :forward {
    steps(level, from, to, rows_down)
  } else {
    steps(level, to, from, rows_down)
  }
}

// The player is in the first `count` words of a row.
spec fn is_within(player: Player, count: Int) -> Bool {
  0 <= player.spot.column < word_bits * count
}

spec fn shifted(player: Player, rows: Int, columns: Int) -> Player {
  Player { ..player, spot: player.spot.moved(rows, columns) }
}

spec fn Crowd.has_toggled(self, level: Level, player: Player) -> Bool {
  lock = lock_at(level, player.spot)
  lock.is_key
    and 0 <= player.keys < set_count
    and @has(Player { ..player, keys: flipped(player.keys, lock.letter) })
}

spec fn Crowd.has_near(self, player: Player) -> Bool {
  @has(shifted(player, 0, -1)) or @has(player) or @has(shifted(player, 0, 1))
}

spec fn Crowd.is_widened(self, before: Crowd) -> Bool {
  every player: Player {
    @has(player) == (is_within(player, before.words.size) and before.has_near(player))
  }
}

spec fn Crowd.has_entered(self, before: Crowd, level: Level) -> Bool {
  every player: Player {
    @has(player)
      == (player.fits(level) and any earlier: Player {
        before.has(earlier) and player == earlier.entering(level, earlier.spot)
      })
  }
}

spec fn Crowd.has_left(self, before: Crowd, level: Level) -> Bool {
  every player: Player {
    @has(player)
      == (0 <= player.keys < set_count and before.has(player.entering(level, player.spot)))
  }
}

proof fn steps_forward(
  level: Level,
  first: Crowd,
  moved: Crowd,
  halfway: Crowd,
  drifted: Crowd,
  last: Crowd,
  rows_down: Int,
) {
  require first.all_fit(level), halfway.spans(level)
  require moved.row == first.row + rows_down, moved.words == first.words
  require halfway.has_entered(moved, level),
    drifted.is_widened(halfway),
    last.has_entered(drifted, level)
  claim every to: Player {
    last.has(to) == any from: Player { first.has(from) and steps(level, from, to, rows_down) }
  }

  prove every from: Player {
    every to: Player {
      if first.has(from) and steps(level, from, to, rows_down) { last.has(to) }
    }
  } by {
    middle = from.entering(level, from.spot.moved(rows_down, 0))
    prove moved.has(shifted(from, rows_down, 0))
    prove halfway.has(middle)
    prove drifted.has(Player { ..middle, spot: to.spot })
  }

  prove every middle: Player {
    if halfway.has(middle) {
      any from: Player {
        first.has(from) and middle == from.entering(level, from.spot.moved(rows_down, 0))
      }
    }
  } by {
    prove every player: Player {
      moved.has(player) == first.has(shifted(player, -rows_down, 0))
    }
  }

  prove every from: Player {
    every drifter: Player {
      middle = from.entering(level, from.spot.moved(rows_down, 0))
      to = drifter.entering(level, drifter.spot)
      if from.fits(level)
          and middle.fits(level)
          and to.fits(level)
          and drifter.keys == middle.keys
          and rules.is_drift(middle.spot, drifter.spot, 0) {
        steps(level, from, to, rows_down)
      }
    }
  }

  prove every drifter: Player {
    to = drifter.entering(level, drifter.spot)
    if drifted.has(drifter) and to.fits(level) {
      any from: Player { first.has(from) and steps(level, from, to, rows_down) }
    }
  }
}

proof fn steps_backward(
  level: Level,
  last: Crowd,
  drifted: Crowd,
  widened: Crowd,
  halfway: Crowd,
  moved: Crowd,
  first: Crowd,
  rows_down: Int,
) {
  require last.all_fit(level), drifted.spans(level)
  require drifted.has_left(last, level), widened.is_widened(drifted), moved.has_left(halfway, level)
  require every player: Player {
    halfway.has(player) == (widened.has(player) and player.fits(level))
  }

  require every player: Player {
    first.has(player) == (moved.has(shifted(player, rows_down, 0)) and player.fits(level))
  }

  claim every from: Player {
    first.has(from) == any to: Player { last.has(to) and steps(level, from, to, rows_down) }
  }

  prove every from: Player {
    every to: Player {
      if last.has(to) and steps(level, from, to, rows_down) { first.has(from) }
    }
  } by {
    middle = from.entering(level, from.spot.moved(rows_down, 0))
    prove drifted.has(Player { ..middle, spot: to.spot })
    prove halfway.has(middle)
  }

  prove every from: Player {
    if first.has(from) {
      any to: Player { last.has(to) and steps(level, from, to, rows_down) }
    }
  } by {
    middle = from.entering(level, from.spot.moved(rows_down, 0))
    prove halfway.has(middle)
    prove every drift in -1..=1 {
      to = middle.entering(level, middle.spot.moved(0, drift))
      if drifted.has(shifted(middle, 0, drift)) {
        last.has(to) and steps(level, from, to, rows_down)
      }
    }
  }
}
