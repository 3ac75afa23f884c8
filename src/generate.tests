import ./findings { Findings, Floods }
import ./level as levels { Level }
import ./plain_search { World }
import ./sample_levels

fn parsed(seed: u32, plan: Plan) -> Level { sample_levels.parse(level(seed, plan)) }

test "a level with no flaws has the size that was asked for, and passes" (
  seed: u32,
  extra_width: u8,
  extra_height: u8,
) {
  plan = Plan {
    width: 8 + 4 * Int(extra_width),
    height: 12 + Int(extra_height) / 8,
    flaw_percent: 0,
  }

  made = parsed(seed, plan)
  expect (made.grid.width, made.grid.height) == (plan.width, plan.height)
  expect Findings.of(made, Floods.of(made, jump)).passes()
}

test "flaws make both traps and unreachable gems, and leave a way to the exit" {
  made = parsed(u32(each(0..10)), Plan { width: 1000, height: each(12, 40), flaw_percent: 100 })
  findings = Findings.of(made, Floods.of(made, jump))
  expect findings.reaches_exit
  expect not findings.listing.traps.is_empty()
  expect not findings.listing.unreachable_gems.is_empty()
}

test "a made-up level's gems and traps match the plain search" {
  set_time_limit(120s)
  seed = u32(each(0..8))
  plan = Plan { width: 200, height: 16, flaw_percent: 50 }
  made = parsed(seed, plan)
  floods = Floods.of(made, jump)
  findings = Findings.of(made, floods)
  world = World.new(level(seed, plan).utf8_lossy(), jump)
  expect made.grid.tiles(floods.traps).map(tile => (tile.row, tile.column)) == world.traps()
  expect findings.listing.unreachable_gems.map(tile => (tile.row, tile.column))
    == world.unreachable_gems()
}
