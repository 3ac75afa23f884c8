// The players in one row, with every set of keys at once, and one step of a move for them all.
import ./block
import ./course { Way }
import ./grid { Tile, word_bits }
import ./level { Level }
import ./locks { KeySet, Letter, LockWord, letter_count, set_count, toggled }

// One word of a row, for each set of keys.
pub type Lanes = [u64; set_count]

pub inline fn lanes_of(word: fn(KeySet) -> u64) -> Lanes {
  var lanes = [u64(0); set_count]
  for keys in 0..set_count { lanes[keys] = word(keys) }
  lanes
}

pub data Crowd { row: Int, words: List<Lanes> }

inline fn Crowd.first_of(self, at: Int) -> Tile { Tile { row: @row, column: at * word_bits } }

pub inline fn Crowd.is_empty(self) -> Bool { @words.all(lanes => lanes.all(word => word == 0)) }

pub inline fn Crowd.add(edit self, other: Crowd) {
  for at in 0..@words.size {
    (own, more) = (@words[at], other.words[at])
    @words[at] = lanes_of(keys => own[keys] | more[keys])
  }
}

pub inline fn Crowd.remove(edit self, other: Crowd) {
  for at in 0..@words.size {
    (own, others) = (@words[at], other.words[at])
    @words[at] = lanes_of(keys => own[keys] & ~others[keys])
  }
}

// Everyone goes `rows_down`, and then may drift, and picks up the key in each tile on the way.
// Going backward, it leaves those who could have got here that way.
pub inline fn Crowd.step(edit self, level: Level, way: Way, rows_down: Int) {
  if way is :forward {
    @row += rows_down
    @enter(level)
    @widen()
    @enter(level)
  } else {
    @toggle_keys(level)
    @widen()
    @keep_possible(level)
    @toggle_keys(level)
    @row -= rows_down
    @keep_possible(level)
  }
}

inline fn Crowd.enter(edit self, level: Level) {
  @toggle_keys(level)
  @keep_possible(level)
}

// Whoever is in a key's tile is now there both with that key and without it. Going forward, that
// picks it up, once those without it are left out. Going backward, it puts it down.
inline fn Crowd.toggle_keys(edit self, level: Level) {
  for at in 0..@words.size {
    word = level.locks.word_with(level.grid, @first_of(at))
    if word.keys != 0 { @words[at] = with_toggled(@words[at], word) }
  }
}

inline fn with_toggled(lanes: Lanes, word: LockWord) -> Lanes {
  lanes_of(keys => {
    var others: u64 = 0
    for letter in 0..letter_count {
      others |= lanes[toggled(keys, letter)] & word.lettered(letter)
    }

    lanes[keys] | (others & word.keys)
  })
}

// Leaves out anyone who's in a wall, or in a door or a key whose letter they don't hold.
inline fn Crowd.keep_possible(edit self, level: Level) {
  for at in 0..@words.size {
    open = level.grid.word_with(level.open, @first_of(at))
    word = level.locks.word_with(level.grid, @first_of(at))
    lanes = @words[at]
    @words[at] = lanes_of(keys => lanes[keys] & open & ~word.barred(keys))
  }
}

// Keeps just those who have a floor, or just those who don't.
pub inline fn Crowd.keep_standing(edit self, level: Level, is_wanted: Bool) {
  flip = if is_wanted { 0 } else { u64.max_value() }
  for at in 0..@words.size {
    below = Tile { row: @row + 1, column: at * word_bits }
    solid = level.grid.word_with(level.solid, below)
    word = level.locks.word_with(level.grid, below)
    lanes = @words[at]
    @words[at] = lanes_of(keys => lanes[keys] & ((solid | word.shut_doors(keys)) ^ flip))
  }
}

// Adds those who are one step to the left or right.
inline fn Crowd.widen(edit self) {
  var before = [u64(0); set_count]
  for at in 0..@words.size {
    lanes = @words[at]
    after = if at + 1 < @words.size { @words[at + 1] } else { [u64(0); set_count] }
    @words[at] = lanes_of(keys => block.widened_word(before[keys], lanes[keys], after[keys]))
    before = lanes
  }
}
