// Floods a level by the rules of movement, which README.md gives.
//
// Sweeping every row until nothing changes would take a sweep for each turn of a winding level. So
// a flood keeps a list of the words that have gained tiles, and only moves on from those tiles.
import ./grid { Bitmap, word_bits }
import ./ledge
import ./level { Level }

// How many rows a jump can rise. It drifts at most as many columns, so it fits in a Window.
pub type JumpHeight = Int where 1 <= it <= word_bits

// Returns every tile that the player can get to from the start, standing or in the air.
pub fn from_start(level: Level, jump_height: JumpHeight) -> Bitmap {
  stride = level.grid.stride()
  var flood = Flood.new(level)
  flood.enter_word(level, level.grid.word_of(level.start), level.start.bit())
  while flood.next() is some((at, tiles)) {
    standing = Window.of(at, tiles & level.ledges[at])
    if not standing.is_empty() {
      flood.enter(level, standing.drifted(level))
      var jumping = standing
      for _ in 0..jump_height {
        jumping = jumping.moved(-stride).within(level.open).drifted(level)
        if jumping.is_empty() { break }
        flood.enter(level, jumping)
      }
    }

    falling = Window.of(at, tiles & ~level.ledges[at])
    flood.enter(level, falling.moved(stride).drifted(level))
  }

  take flood.reached
}

// Returns every tile from which a player who isn't in the middle of a jump can get to an exit. It
// makes each move backward, so the drift is undone first, and then the rise or the fall.
pub fn to_exits(level: Level, jump_height: JumpHeight) -> Bitmap {
  stride = level.grid.stride()
  var flood = Flood.new(level)
  for at, exits in level.exits { flood.enter_word(level, at, exits) }
  while flood.next() is some((at, tiles)) {
    beside = Window.of(at, tiles).drifted(level)
    flood.enter(level, beside.within(level.ledges))
    flood.enter(level, beside.moved(-stride).within(level.open).outside(level.ledges))

    var jumping = beside
    for _ in 0..jump_height {
      below = jumping.moved(stride).within(level.open)
      if below.is_empty() { break }
      flood.enter(level, below.within(level.ledges))
      jumping = below.drifted(level)
    }
  }

  take flood.reached
}

// `reached` has either all of a ledge or none of it. A word that has tiles which are reached and
// not yet explored is in `waiting`.
type Flood { reached: Bitmap, explored: Bitmap, waiting: Deque<Int> }

fn Flood.new(level: Level) -> Flood {
  Flood {
    reached: level.grid.empty_bitmap(),
    explored: level.grid.empty_bitmap(),
    waiting: Deque(),
  }
}

// Returns a word's index, and its tiles that haven't been explored, which the caller has to do.
inline fn Flood.next(edit self) -> (Int, u64)? {
  while @waiting.pop_front() is some(at) {
    tiles = @reached[at] & ~@explored[at]
    @explored[at] = @reached[at]
    if tiles != 0 { return (at, tiles) }
  }

  none
}

inline fn Flood.enter(edit self, level: Level, window: Window) {
  @enter_word(level, window.at - 1, window.left)
  @enter_word(level, window.at, window.middle)
  @enter_word(level, window.at + 1, window.right)
}

inline fn Flood.enter_word(edit self, level: Level, at: Int, tiles: u64) {
  fresh = tiles & ~@reached[at]
  if fresh == 0 { return }

  @reached[at] |= fresh
  if fresh & level.ledges[at] == 0 { return @waiting.push_back(at) }

  (first, last) = ledge.flood(level.ledges, edit @reached, at, fresh)
  for word in first..=last { @waiting.push_back(word) }
}

// Some tiles in the word `at`, and in the words on each side of it.
type Window { at: Int, left: u64, middle: u64, right: u64 }

inline fn Window.of(at: Int, tiles: u64) -> Window {
  Window { at, left: 0, middle: tiles, right: 0 }
}

inline fn Window.is_empty(self) -> Bool { @left | @middle | @right == 0 }

// Moves the tiles down a row if it's given the grid's stride, or up if that's negated.
inline fn Window.moved(self, words: Int) -> Window { Window { ..self, at: @at + words } }

inline fn Window.within(self, bitmap: [u64]) -> Window {
  Window {
    at: @at,
    left: @left & bitmap[@at - 1],
    middle: @middle & bitmap[@at],
    right: @right & bitmap[@at + 1],
  }
}

inline fn Window.outside(self, bitmap: [u64]) -> Window {
  Window {
    at: @at,
    left: @left & ~bitmap[@at - 1],
    middle: @middle & ~bitmap[@at],
    right: @right & ~bitmap[@at + 1],
  }
}

// Adds the open tiles that are one step to the left or right.
inline fn Window.drifted(self, level: Level) -> Window {
  Window {
    at: @at,
    left: widened(0, @left, @middle),
    middle: widened(@left, @middle, @right),
    right: widened(@middle, @right, 0),
  }.within(level.open)
}

// Returns the tiles of a word that are set or beside one that is, given the words on each side.
inline fn widened(before: u64, word: u64, after: u64) -> u64 {
  word | (word <<% 1) | (word >> 1) | (before >> 63) | (after <<% 63)
}
