// Why a round for each number of keys finds just the players that the rules give.
//
// A move keeps its keys or gains some. So once a round's sets of keys have been flooded, their
// moves lead only to players who are found already, or who belong to a later round.
part of key_flood

pub spec fn are_all_fit(level: Level, found: Players) -> Bool {
  every player: Player {
    if found.has(player) { player.fits(level) }
  }
}

spec data Plan { game: Game, way: Way }

spec fn Search.plan(self) -> Plan {
  Plan { game: Game { level: @level, jump_height: @jump_height }, way: @way }
}

spec fn Plan.leads(self, from: Player, to: Player) -> Bool {
  if @way is :forward { @game.is_move(from, to) } else { @game.is_move(to, from) }
}

spec fn Plan.gets(self, from: Player, to: Player) -> Bool {
  if @way is :forward { @game.can_get(from, to) } else { @game.can_get(to, from) }
}

spec fn Plan.round_of(self, count: Int) -> Int {
  if @way is :forward { count } else { letter_count - count }
}

// Nobody is lost, and everyone new can be got to from someone who was there before.
spec fn Plan.extends(self, before: Players, after: Players) -> Bool {
  after.grid == @game.level.grid
    and are_all_fit(@game.level, after)
    and (every player: Player {
      if before.has(player) { after.has(player) }
    })
    and every to: Player {
      if after.has(to) {
        any from: Player { before.has(from) and @gets(from, to) }
      }
    }
}

// Every move has been made for the players of that many rounds.
spec fn Plan.has_moved_on(self, found: Players, rounds: Int) -> Bool {
  every from: Player {
    every to: Player {
      if found.has(from) and @round_of(count_of(from.keys)) < rounds and @leads(from, to) {
        found.has(to)
      }
    }
  }
}

// Every move that keeps to those keys has been made.
spec fn Plan.is_flooded(self, found: Players, keys: Int) -> Bool {
  every from: Player {
    every to: Player {
      if found.has(from) and from.keys == keys and to.keys == keys and @leads(from, to) {
        found.has(to)
      }
    }
  }
}

// The moves that are left for those with `count` keys all lead to a later round.
spec fn Plan.only_leaves(self, found: Players, count: Int) -> Bool {
  every from: Player {
    every to: Player {
      if found.has(from) and count_of(from.keys) == count and @leads(from, to) {
        found.has(to) or @round_of(count_of(to.keys)) > @round_of(count)
      }
    }
  }
}

// One move has been made for those with `count` keys, in that many rows.
spec fn Plan.has_moved(self, before: Players, after: Players, count: Int, rows: Int) -> Bool {
  after.grid == before.grid and every to: Player {
    after.has(to)
      == (before.has(to) or any from: Player {
        before.has(from)
          and from.spot.row < rows
          and count_of(from.keys) == count
          and @leads(from, to)
      })
  }
}

proof fn begins(plan: Plan, found: Players) {
  require found.grid == plan.game.level.grid, are_all_fit(plan.game.level, found)
  claim plan.extends(found, found)

  prove every player: Player { plan.gets(player, player) } by {
    key_rules.can_stay(plan.game, player)
  }
}

proof fn extends_further(plan: Plan, first: Players, middle: Players, last: Players) {
  require plan.extends(first, middle), plan.extends(middle, last)
  claim plan.extends(first, last)

  prove every a: Player {
    every b: Player {
      every c: Player {
        if plan.gets(a, b) and plan.gets(b, c) { plan.gets(a, c) }
      }
    }
  } by {
    key_rules.joins(plan.game, a, b, c)
  }
}

proof fn leads_on(plan: Plan, from: Player, to: Player) {
  require plan.leads(from, to)
  claim from.keys == to.keys
    or plan.round_of(count_of(to.keys)) > plan.round_of(count_of(from.keys))
  claim to.fits(plan.game.level) and plan.gets(from, to)

  (first, last) = if plan.way is :forward { (from, to) } else { (to, from) }
  key_rules.move_keeps_keys(plan.game, first, last)
  key_rules.can_stay(plan.game, first)
  key_rules.adds_move(plan.game, first, first, last)
}

proof fn leaves_round(plan: Plan, found: Players, count: Int) {
  require every keys in 0..set_count {
    if count_of(keys) == count { plan.is_flooded(found, keys) }
  }

  claim plan.only_leaves(found, count)

  prove every from: Player {
    every to: Player {
      if found.has(from) and count_of(from.keys) == count and plan.leads(from, to) {
        found.has(to) or plan.round_of(count_of(to.keys)) > plan.round_of(count)
      }
    }
  } by {
    leads_on(plan, from, to)
  }
}

proof fn ends_round(plan: Plan, before: Players, after: Players, count: Int) {
  require before.grid == plan.game.level.grid, are_all_fit(plan.game.level, before)
  require plan.has_moved_on(before, plan.round_of(count)), plan.only_leaves(before, count)
  require plan.has_moved(before, after, count, before.grid.height)
  claim plan.extends(before, after) and plan.has_moved_on(after, plan.round_of(count) + 1)

  prove every from: Player {
    every to: Player {
      if plan.leads(from, to) { to.fits(plan.game.level) and plan.gets(from, to) }
    }
  } by {
    leads_on(plan, from, to)
  }
}

proof fn is_complete(plan: Plan, seeds: Players, found: Players) {
  require plan.extends(seeds, found), plan.has_moved_on(found, letter_count + 1)
  claim every to: Player {
    found.has(to) == any from: Player { seeds.has(from) and plan.gets(from, to) }
  }

  is_forward = plan.way is :forward
  prove every from: Player {
    every to: Player {
      every run: key_rules.Run {
        if plan.game.is_run(run.players, from, to) and found.has(from) == is_forward {
          found.has(to) == is_forward
        }
      }
    }
  } by {
    prove every at in 0..run.players.size { found.has(run.players[at]) == is_forward }
  }
}

proof fn keeps_to_map(course: Course) {
  require course.world.grid.holds(course.world.open)
  require every spot: Spot {
    if course.world.has(course.seeds, spot) { course.world.is_open(spot) }
  }

  claim every spot: Spot {
    if course.is_due(spot) { course.world.is_open(spot) }
  }
}

proof fn floods_one_set(plan: Plan, course: Course, keys: Int, before: Players, after: Players) {
  spec world = course.world

  require plan.game.looks_like(world, keys), course.way == plan.way
  require plan.extends(before, before), after.grid == before.grid
  require every spot: Spot {
    world.has(course.seeds, spot) == before.has(Player { spot, keys })
  }

  require every spot: Spot {
    if course.is_due(spot) { world.is_open(spot) }
  }

  require every player: Player {
    after.has(player)
      == (before.has(player) or (player.keys == keys and course.is_due(player.spot)))
  }

  claim plan.extends(before, after) and plan.is_flooded(after, keys)

  prove every from: Spot {
    every to: Spot {
      if world.can_get(from, to) {
        plan.game.can_get(Player { spot: from, keys }, Player { spot: to, keys })
      }
    }
  } by {
    key_rules.route_is_run(plan.game, world, keys, from, to)
  }

  prove every from: Player {
    every to: Player {
      if after.has(from) and from.keys == keys and to.keys == keys and plan.leads(from, to) {
        after.has(to)
      }
    }
  } by {
    rules.can_stay(world, from.spot)
    key_rules.moves_alike(plan.game, world, keys, from.spot, to.spot)
    if from != to { courses.spreads(course, from.spot, to.spot) }
  }
}

// That many steps of the gait lead from one to the other. Going forward, the first has to have the
// right footing. Going backward, that's the last, and isn't known until they land.
spec fn Plan.flies(self, gait: Gait, from: Player, to: Player, times: Int) -> Bool {
  if @way is :forward {
    from.has_floor(@game.level) == gait.is_from_floor
      and keeps_stepping(@game.level, from, to, gait.rows_down, times)
  } else {
    keeps_stepping(@game.level, to, from, gait.rows_down, times)
  }
}

spec fn Plan.lands(self, gait: Gait, player: Player) -> Bool {
  @way is :forward or player.has_floor(@game.level) == gait.is_from_floor
}

spec fn Plan.goes(self, gait: Gait, from: Player, to: Player, longest: Int) -> Bool {
  @lands(gait, to) and any times in 1..=longest { @flies(gait, from, to, times) }
}

spec fn Plan.are_under_way(self, gait: Gait, movers: Crowd, moving: Crowd, times: Int) -> Bool {
  every to: Player {
    moving.has(to) == any from: Player { movers.has(from) and @flies(gait, from, to, times) }
  }
}

spec fn Plan.has_made(
  self,
  gait: Gait,
  movers: Crowd,
  before: Players,
  after: Players,
  longest: Int,
) -> Bool {
  after.grid == before.grid and every to: Player {
    after.has(to)
      == (before.has(to)
        or any from: Player { movers.has(from) and @goes(gait, from, to, longest) })
  }
}

proof fn flies_on(plan: Plan, gait: Gait, from: Player, to: Player, times: Int) {
  require times >= 0
  claim plan.flies(gait, from, to, times + 1) == any last: Player {
    plan.flies(gait, from, last, times)
      and steps_by(plan.game.level, plan.way, last, to, gait.rows_down)
  }

  key_rules.steps_last(plan.game.level, from, to, gait.rows_down, times + 1)
}

proof fn go_on(plan: Plan, gait: Gait, movers: Crowd, before: Crowd, after: Crowd, times: Int) {
  require times >= 0, plan.are_under_way(gait, movers, before, times)
  require every to: Player {
    after.has(to) == any last: Player {
      before.has(last) and steps_by(plan.game.level, plan.way, last, to, gait.rows_down)
    }
  }

  claim plan.are_under_way(gait, movers, after, times + 1)

  prove every from: Player {
    every to: Player {
      plan.flies(gait, from, to, times + 1) == any last: Player {
        plan.flies(gait, from, last, times)
          and steps_by(plan.game.level, plan.way, last, to, gait.rows_down)
      }
    }
  } by {
    flies_on(plan, gait, from, to, times)
  }
}

proof fn land(
  plan: Plan,
  gait: Gait,
  movers: Crowd,
  moving: Crowd,
  first: Players,
  before: Players,
  after: Players,
  times: Int,
) {
  require times >= 0, plan.are_under_way(gait, movers, moving, times + 1)
  require plan.has_made(gait, movers, first, before, times), after.grid == before.grid
  require every to: Player {
    after.has(to) == (before.has(to) or (moving.has(to) and plan.lands(gait, to)))
  }

  claim plan.has_made(gait, movers, first, after, times + 1)
}

// If nobody can take that many steps, nobody can take more.
proof fn goes_no_further(plan: Plan, gait: Gait, from: Player, times: Int, more: Int) {
  require 0 <= times <= more, every to: Player { not plan.flies(gait, from, to, times) }
  claim every to: Player { not plan.flies(gait, from, to, more) }
  decreases more

  if more > times {
    goes_no_further(plan, gait, from, times, more - 1)
    prove every to: Player { not plan.flies(gait, from, to, more) } by {
      flies_on(plan, gait, from, to, more - 1)
    }
  }
}

proof fn stop_short(
  plan: Plan,
  gait: Gait,
  movers: Crowd,
  moving: Crowd,
  before: Players,
  after: Players,
  times: Int,
) {
  require 0 <= times < gait.longest, plan.has_made(gait, movers, before, after, times)
  require plan.are_under_way(gait, movers, moving, times + 1),
    every player: Player { not moving.has(player) }
  claim plan.has_made(gait, movers, before, after, gait.longest)

  prove every from: Player {
    every more in times + 1..=gait.longest {
      if movers.has(from) {
        every to: Player { not plan.flies(gait, from, to, more) }
      }
    }
  } by {
    goes_no_further(plan, gait, from, times + 1, more)
  }
}

proof fn are_the_moves(plan: Plan, walk: Gait, fall: Gait, jump: Gait) {
  spec level = plan.game.level

  require walk.is_from_floor, not fall.is_from_floor, jump.is_from_floor
  require walk.rows_down == 0, fall.rows_down == 1, jump.rows_down == -1

  claim every from: Player {
    every to: Player {
      plan.leads(from, to)
        == (plan.goes(walk, from, to, 1)
          or plan.goes(fall, from, to, 1)
          or plan.goes(jump, from, to, plan.game.jump_height))
    }
  } by {
    (first, last) = if plan.way is :forward { (from, to) } else { (to, from) }
    key_rules.steps_first(level, first, last, 0, 1)
    key_rules.steps_first(level, first, last, 1, 1)
  }
}
