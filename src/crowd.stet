// The players in one row, with every set of keys at once, and one step of a move for them all.
part crowd_proofs

import ./block
import ./course { Way }
import ./grid { Tile, word_bits }
import ./key_rules { Player, lock_at, steps }
import ./level { Level }
import ./rules
import ./locks { KeySet, LockWord, flipped, letter_count, set_count, toggled }

// One word of a row, for each set of keys.
pub type Lanes = [u64; set_count]

pub inline fn lanes_of(word: fn(KeySet) -> u64) -> Lanes {
  claim every keys in 0..set_count { result[keys] == word(keys) }

  var lanes = [u64(0); set_count]
  for keys in 0..set_count { lanes[keys] = word(keys) }
  lanes
}

pub data Crowd { row: Int, words: List<Lanes> }

inline fn Crowd.first_of(self, at: Int) -> Tile { Tile { row: @row, column: at * word_bits } }

pub inline fn Crowd.is_empty(self) -> Bool {
  claim if result {
    every player: Player { not @has(player) }
  }

  @words.all(lanes => lanes.all(word => word == 0))
}

pub inline fn Crowd.add(edit self, other: Crowd) {
  proved require other.row == @row and other.words.size == @words.size
  claim every player: Player {
    @has(player) == ((old self).has(player) or other.has(player))
  }

  for at in 0..@words.size {
    invariant every player: Player {
      @has(player) == ((old self).has(player) or (is_within(player, at) and other.has(player)))
    }

    (own, more) = (@words[at], other.words[at])
    @words[at] = lanes_of(keys => own[keys] | more[keys])
  }
}

pub inline fn Crowd.remove(edit self, other: Crowd) {
  proved require other.row == @row and other.words.size == @words.size
  claim every player: Player {
    @has(player) == ((old self).has(player) and not other.has(player))
  }

  for at in 0..@words.size {
    (own, others) = (@words[at], other.words[at])
    @words[at] = lanes_of(keys => own[keys] & ~others[keys])
  }
}

// Everyone goes `rows_down`, and then may drift, and picks up the key in each tile on the way.
// Going backward, it leaves those who could have got here that way.
pub inline fn Crowd.step(edit self, level: Level, way: Way, rows_down: Int) {
  proved require @spans(level) and @all_fit(level)
  claim @spans(level)
  claim every to: Player {
    @has(to) == any from: Player {
      (old self).has(from) and steps_by(level, way, from, to, rows_down)
    }
  }

  if way is :forward {
    @row += rows_down
    spec moved = self
    @enter(level)
    spec halfway = self
    @widen()
    spec drifted = self
    @enter(level)
    proof steps_forward(level, old self, moved, halfway, drifted, self, rows_down)
  } else {
    @leave(level)
    spec drifted = self
    @widen()
    spec widened = self
    @keep_fitting(level)
    spec halfway = self
    @leave(level)
    spec moved = self
    @row -= rows_down
    @keep_fitting(level)
    proof steps_backward(level, old self, drifted, widened, halfway, moved, self, rows_down)
  }
}

// Puts down the key in each player's tile, or not, since they may have had it already.
inline fn Crowd.leave(edit self, level: Level) {
  proved require @spans(level) and @all_fit(level)
  claim @has_left(old self, level)

  @toggle_keys(level)
}

inline fn Crowd.enter(edit self, level: Level) {
  proved require @spans(level)
  claim @has_entered(old self, level)

  @toggle_keys(level)
  @keep_fitting(level)
}

// Whoever is in a key's tile is now there both with that key and without it. Going forward, that
// picks it up, once those without it are left out. Going backward, it puts it down.
inline fn Crowd.toggle_keys(edit self, level: Level) {
  proved require @spans(level)
  claim every player: Player {
    @has(player) == ((old self).has(player) or (old self).has_toggled(level, player))
  }

  for at in 0..@words.size {
    invariant every player: Player {
      @has(player)
        == ((old self).has(player)
          or (is_within(player, at) and (old self).has_toggled(level, player)))
    }

    word = level.locks.word_with(level.grid, @first_of(at))
    if word.keys != 0 { @words[at] = with_toggled(@words[at], word) }
  }
}

inline fn with_toggled(lanes: Lanes, word: LockWord) -> Lanes {
  claim every keys in 0..set_count {
    every bit in 0..word_bits {
      lock = word.lock(bit)
      has_bit(result[keys], bit)
        == (has_bit(lanes[keys], bit)
          or (lock.is_key and has_bit(lanes[flipped(keys, lock.letter)], bit)))
    }
  }

  lanes_of(keys => {
    var others: u64 = 0
    for letter in 0..letter_count {
      others |= lanes[toggled(keys, letter)] & word.lettered(letter)
    }

    lanes[keys] | (others & word.keys)
  })
}

// Leaves out anyone who's in a wall, or in a door or a key whose letter they don't hold.
inline fn Crowd.keep_fitting(edit self, level: Level) {
  proved require @spans(level)
  claim every player: Player {
    @has(player) == ((old self).has(player) and player.fits(level))
  }

  for at in 0..@words.size {
    invariant every player: Player {
      @has(player) == ((old self).has(player) and (not is_within(player, at) or player.fits(level)))
    }

    open = level.grid.word_with(level.open, @first_of(at))
    word = level.locks.word_with(level.grid, @first_of(at))
    lanes = @words[at]
    @words[at] = lanes_of(keys => lanes[keys] & open & ~word.barred(keys))
  }
}

// Keeps just those who have a floor, or just those who don't.
pub inline fn Crowd.keep_standing(edit self, level: Level, is_wanted: Bool) {
  proved require @spans(level)
  claim every player: Player {
    @has(player) == ((old self).has(player) and player.has_floor(level) == is_wanted)
  }

  flip = if is_wanted { 0 } else { u64.max_value() }
  for at in 0..@words.size {
    invariant every player: Player {
      @has(player)
        == ((old self).has(player)
          and (not is_within(player, at) or player.has_floor(level) == is_wanted))
    }

    below = Tile { row: @row + 1, column: at * word_bits }
    solid = level.grid.word_with(level.solid, below)
    word = level.locks.word_with(level.grid, below)
    lanes = @words[at]
    @words[at] = lanes_of(keys => lanes[keys] & ((solid | word.shut_doors(keys)) ^ flip))
  }
}

// Adds those who are one step to the left or right.
inline fn Crowd.widen(edit self) {
  claim @is_widened(old self)

  var before = [u64(0); set_count]
  for at in 0..@words.size {
    invariant every keys in 0..set_count {
      before[keys] == if at > 0 { (old @words)[at - 1][keys] } else { 0 }
    }

    invariant every player: Player {
      if is_within(player, at) { @has(player) == (old self).has_near(player) }
    }

    lanes = @words[at]
    after = if at + 1 < @words.size { @words[at + 1] } else { [u64(0); set_count] }
    @words[at] = lanes_of(keys => block.widened_word(before[keys], lanes[keys], after[keys]))
    before = lanes
  }
}
