// Makes up levels: a start at the left, an exit at the right, and random sections between them.
//
// A sound section can be crossed with a jump of three rows, from anywhere that the player can stand
// in it, and all its gems can be reached. A flawed one has the kind of slip that a designer makes.
import random
import ./symbols { air, exit, gem, platform, start, wall }

const jump = 3
const sky = 7      // At least this many rows are above the ground,
const bedrock = 5  // and this many are at or below it.
const end_width = 4

pub type Width = Int where it >= 2 * end_width
pub type Height = Int where it >= sky + bedrock
pub type Percent = Int where 0 <= it <= 100
pub data Plan { width: Width, height: Height, flaw_percent: Percent }

table Section | width: Int {
  slope       | 9
  cliff       | 7
  pit         | 9
  chasm       | 19
  tower       | 9
  hut         | 11
}

// Returns the level's text. The same seed and plan always give the same level.
pub fn level(seed: i128, plan: Plan) -> List<u8> {
  var row = List.filled(plan.width, air)
  row.push('\n')
  var site = Site {
    plan,
    rng: random.new(seed),
    text: row.repeat(plan.height),
    left: 0,
    ground: (sky + plan.height - bedrock + 1) / 2,
  }

  site.lay_ground((0, end_width))
  site.put(site.ground - 1, 1, start)
  site.left = end_width
  loop {
    room = plan.width - end_width - site.left
    section = site.rng.choice(Section.all.filter(each => each.width <= room)) else break
    site.build(section)
    site.left += section.width
  }

  site.lay_ground((0, plan.width - site.left))
  site.put(site.ground - 1, plan.width - site.left - 2, exit)
  take site.text
}

// Rows or columns, from the first up to but not including the second.
type Span = (Int, Int)

// `ground` is the row of the topmost wall where the next section begins, at column `left`. The
// methods count columns from there.
type Site { plan: Plan, rng: random.Rng, text: List<u8>, left: Int, ground: Int }

fn Site.build(edit self, section: Section) {
  is_flawed = @rng.below(100) < @plan.flaw_percent
  @lay_ground((0, section.width))
  match section {
    :slope => @build_slope()
    :cliff => @build_cliff()
    :pit => @build_pit(is_flawed)
    :chasm => @build_chasm(is_flawed)
    :tower => @build_tower(is_flawed)
    :hut => @build_hut(is_flawed)
  }
}

fn Site.build_slope(edit self) {
  for column in [2, 5] { @move_ground((column, Section.slope.width), most_rows: 2) }
  @put(@ground - 1, 6, gem)
}

// Platforms lead up a cliff that rises. One that drops can't be climbed again, and needn't be.
fn Site.build_cliff(edit self) {
  foot = @ground
  @move_ground((4, Section.cliff.width), most_rows: 3 * jump)
  @hang_ladder((2, 4), foot, top: @ground)
}

// The flaw is a pit that's one row too deep.
fn Site.build_pit(edit self, is_flawed: Bool) {
  width = 2 + @rng.below(4)
  depth = if is_flawed { jump + 1 } else { 1 + @rng.below(jump) }
  @paint((@ground, @ground + depth), (2, 2 + width), air)
  @put(if @rng.below(2) == 0 { @ground - jump } else { @ground + depth - 1 }, 2 + width / 2, gem)
}

// Stepping stones cross it, and a ladder leads out. The flaw is that there's no ladder.
fn Site.build_chasm(edit self, is_flawed: Bool) {
  floor = @plan.height - 1
  @paint((@ground, floor), (2, 17), air)
  for column in [5, 11] {
    stone = @ground - @rng.below(2) - 1
    @paint((stone, stone + 1), (column, column + 3), wall)
    if @rng.below(2) == 0 { @put(stone - 2, column + 1, gem) }
  }

  if not is_flawed { @hang_ladder((15, 17), floor, top: @ground) }
}

// Platforms zigzag up to a gem. The flaw is that it hangs one row too high.
fn Site.build_tower(edit self, is_flawed: Bool) {
  var top = @ground, column = 2
  for _ in 0..=@rng.below((@ground - jump - 2) / 2) {
    top -= 2
    column = 6 - column
    @paint((top, top + 1), (column, column + 3), platform)
  }

  @put(top - 1 - if is_flawed { jump + 1 } else { jump }, column + 1, gem)
}

// The flaw is that it has no door.
fn Site.build_hut(edit self, is_flawed: Bool) {
  @paint((@ground - jump, @ground), (2, 9), wall)
  @paint((@ground - jump + 1, @ground), (3, 8), air)
  @put(@ground - 1, 5, gem)
  if not is_flawed {
    @put(@ground - 1, if @rng.below(2) == 0 { 2 } else { 8 }, air)
  }
}

// Puts a platform on every second row above the floor, up to the top.
fn Site.hang_ladder(edit self, columns: Span, floor: Int, top: Int) {
  var row = floor - 2
  while row > top {
    @paint((row, row + 1), columns, platform)
    row -= 2
  }
}

fn Site.move_ground(edit self, columns: Span, most_rows: Int) {
  highest = max(@ground - most_rows, sky)
  lowest = min(@ground + most_rows, @plan.height - bedrock)
  @paint((@ground, max(@ground, lowest)), columns, air)
  @ground = highest + @rng.below(lowest - highest + 1)
  @lay_ground(columns)
}

fn Site.lay_ground(edit self, columns: Span) { @paint((@ground, @plan.height), columns, wall) }

fn Site.put(edit self, row: Int, column: Int, symbol: u8) {
  @paint((row, row + 1), (column, column + 1), symbol)
}

fn Site.paint(edit self, rows: Span, columns: Span, symbol: u8) {
  for row in rows.0..rows.1 {
    at = row * (@plan.width + 1) + @left
    @text[at + columns.0..at + columns.1].fill(symbol)
  }
}
