// What locks.stet's claims mean, a tile at a time.
part of locks

spec fn weight_of(letter: Int) -> Int {
  if letter == 0 { 1 } else if letter == 1 { 2 } else if letter == 2 { 4 } else { 8 }
}

pub spec fn is_held(keys: Int, letter: Int) -> Bool {
  rest = if letter == 0 {
    keys
  } else if letter == 1 {
    keys / 2
  } else if letter == 2 {
    keys / 4
  } else {
    keys / 8
  }

  rest % 2 == 1
}

pub spec fn flipped(keys: Int, letter: Int) -> Int {
  if is_held(keys, letter) { keys - weight_of(letter) } else { keys + weight_of(letter) }
}

pub spec fn count_of(keys: Int) -> Int {
  Int(is_held(keys, 0)) + Int(is_held(keys, 1)) + Int(is_held(keys, 2)) + Int(is_held(keys, 3))
}

// What a tile has in the way of keys and doors.
pub spec data Lock { is_key: Bool, is_door: Bool, letter: Int }

pub spec fn no_lock() -> Lock { Lock { is_key: false, is_door: false, letter: 0 } }

pub spec fn Lock.is_shut(self, keys: Int) -> Bool { @is_door and not is_held(keys, @letter) }

pub spec fn Lock.bars(self, keys: Int) -> Bool {
  (@is_key or @is_door) and not is_held(keys, @letter)
}

pub spec fn LockWord.lock(self, bit: Int) -> Lock {
  Lock {
    is_key: has_bit(@keys, bit),
    is_door: has_bit(@doors, bit),
    letter: Int(has_bit(@ones, bit)) + 2 * Int(has_bit(@twos, bit)),
  }
}

spec fn lock_in(words: [LockWord], grid: Grid, spot: Spot) -> Lock {
  opaque

  claim 0 <= result.letter < letter_count

  if not 0 <= spot.column < word_bits * grid.stride() { return no_lock() }
  word = words.get(word_at(grid.stride(), spot)) else return no_lock()
  word.lock(spot.column % word_bits)
}

pub spec fn Locks.at(self, grid: Grid, spot: Spot) -> Lock { lock_in(@words, grid, spot) }

pub spec fn lock_at(placed: Placed<LockWord>, spot: Spot) -> Lock {
  placed.bits.lock(spot.column - placed.first.column)
}

// One of the words gives the tile that lock, or none of them covers it and it has no lock.
pub spec fn is_among(lock: Lock, words: [Placed<LockWord>], spot: Spot) -> Bool {
  (any placed in words { placed.covers(spot) and lock_at(placed, spot) == lock })
    or (lock == no_lock() and every placed in words { not placed.covers(spot) })
}

pub spec fn has_key_in(words: [Placed<LockWord>], letter: Int) -> Bool {
  any placed in words {
    any bit in 0..word_bits {
      placed.bits.lock(bit).is_key and placed.bits.lock(bit).letter == letter
    }
  }
}

// One set has fewer keys or, if they have as many, it comes first alphabetically.
pub spec fn is_simpler(one: Int, other: Int) -> Bool {
  count_of(one) < count_of(other)
    or (count_of(one) == count_of(other) and any letter in 0..letter_count {
      is_held(one, letter)
        and not is_held(other, letter)
        and every earlier in 0..letter { is_held(one, earlier) == is_held(other, earlier) }
    })
}
