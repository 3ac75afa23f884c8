// Lemmas about runs, and about the moves that keep to one set of keys.
part of key_rules

proof fn follows(game: Game, run: Run, from: Player, to: Player) {
  require game.is_run(run.players, from, to)
  claim game.can_get(from, to)
}

pub proof fn can_stay(game: Game, player: Player) {
  claim game.can_get(player, player)

  follows(game, Run { players: [player] }, player, player)
}

pub proof fn adds_move(game: Game, from: Player, last: Player, to: Player) {
  claim if game.can_get(from, last) and game.is_move(last, to) { game.can_get(from, to) }

  prove every run: Run {
    if game.is_run(run.players, from, last) and game.is_move(last, to) { game.can_get(from, to) }
  } by {
    follows(game, Run { players: run.players + [to] }, from, to)
  }
}

pub proof fn joins(game: Game, from: Player, middle: Player, to: Player) {
  claim if game.can_get(from, middle) and game.can_get(middle, to) { game.can_get(from, to) }

  prove every run: Run {
    if game.can_get(from, middle) and game.is_run(run.players, middle, to) {
      game.can_get(from, to)
    }
  } by {
    goes_along(game, from, run, middle, to, run.players.size - 1)
  }
}

proof fn goes_along(game: Game, from: Player, run: Run, middle: Player, to: Player, at: Int) {
  require game.can_get(from, middle),
    game.is_run(run.players, middle, to),
    0 <= at < run.players.size
  claim game.can_get(from, run.players[at])
  decreases at

  if at > 0 {
    goes_along(game, from, run, middle, to, at - 1)
    adds_move(game, from, run.players[at - 1], run.players[at])
  }
}

pub proof fn steps_first(level: Level, from: Player, to: Player, rows_down: Int, times: Int) {
  require times >= 1
  claim keeps_stepping(level, from, to, rows_down, times) == any next: Player {
    steps(level, from, next, rows_down) and keeps_stepping(level, next, to, rows_down, times - 1)
  }
}

// Steps can be taken apart from their end, as well as from their start.
pub proof fn steps_last(level: Level, from: Player, to: Player, rows_down: Int, times: Int) {
  require times >= 1
  claim keeps_stepping(level, from, to, rows_down, times) == any last: Player {
    keeps_stepping(level, from, last, rows_down, times - 1) and steps(level, last, to, rows_down)
  }

  decreases times

  steps_first(level, from, to, rows_down, times)
  if times > 1 {
    prove every next: Player {
      keeps_stepping(level, next, to, rows_down, times - 1) == any last: Player {
        keeps_stepping(level, next, last, rows_down, times - 2)
          and steps(level, last, to, rows_down)
      }
    } by {
      steps_last(level, next, to, rows_down, times - 1)
    }
  }
}

// The keys are the same, or there are more of them.
pub spec fn keeps_keys(from: Player, to: Player) -> Bool {
  from.keys == to.keys or count_of(from.keys) < count_of(to.keys)
}

proof fn entering_keeps_keys(level: Level, player: Player, spot: Spot) {
  require 0 <= player.keys < set_count
  claim keeps_keys(player, player.entering(level, spot))
}

proof fn step_keeps_keys(level: Level, from: Player, to: Player, rows_down: Int) {
  spec halfway = from.entering(level, from.spot.moved(rows_down, 0))

  require steps(level, from, to, rows_down)

  claim keeps_keys(from, halfway) and keeps_keys(halfway, to) and keeps_keys(from, to)

  entering_keeps_keys(level, halfway, to.spot)
}

proof fn steps_keep_keys(level: Level, from: Player, to: Player, rows_down: Int, times: Int) {
  claim if keeps_stepping(level, from, to, rows_down, times) {
    keeps_keys(from, to) and from.fits(level) == to.fits(level) and (times <= 0 or from.fits(level))
  }

  decreases times

  if times > 0 {
    prove every next: Player {
      if steps(level, from, next, rows_down)
          and keeps_stepping(level, next, to, rows_down, times - 1) {
        keeps_keys(from, to) and to.fits(level)
      }
    } by {
      step_keeps_keys(level, from, next, rows_down)
      steps_keep_keys(level, next, to, rows_down, times - 1)
    }
  }
}

pub proof fn move_keeps_keys(game: Game, from: Player, to: Player) {
  require game.is_move(from, to)
  claim keeps_keys(from, to) and from.fits(game.level) and to.fits(game.level)

  if steps(game.level, from, to, 0) { step_keeps_keys(game.level, from, to, 0) }
  if steps(game.level, from, to, 1) { step_keeps_keys(game.level, from, to, 1) }
  prove every rows in 1..=game.jump_height {
    if keeps_stepping(game.level, from, to, -1, rows) {
      keeps_keys(from, to) and from.fits(game.level) and to.fits(game.level)
    }
  } by {
    steps_keep_keys(game.level, from, to, -1, rows)
  }
}

// The world's walls and floors are those that a player with just these keys meets. A key that they
// lack is neither open nor solid.
pub spec fn Game.looks_like(self, world: World, keys: Int) -> Bool {
  world.jump_height == @jump_height and every spot: Spot {
    player = Player { spot, keys }
    world.is_open(spot) == player.fits(@level)
      and world.is_standing(spot) == (player.fits(@level) and player.has_floor(@level))
  }
}

proof fn steps_alike(game: Game, world: World, keys: Int, from: Spot, to: Spot, rows_down: Int) {
  require game.looks_like(world, keys)
  claim steps(game.level, Player { spot: from, keys }, Player { spot: to, keys }, rows_down)
    == (world.is_open(from)
      and world.is_open(from.moved(rows_down, 0))
      and world.is_open(to)
      and is_drift(from, to, rows_down))

  if steps(game.level, Player { spot: from, keys }, Player { spot: to, keys }, rows_down) {
    step_keeps_keys(game.level, Player { spot: from, keys }, Player { spot: to, keys }, rows_down)
  }
}

proof fn rises_alike(game: Game, world: World, keys: Int, from: Spot, to: Spot, rows: Int) {
  spec (first, last) = (Player { spot: from, keys }, Player { spot: to, keys })

  require game.looks_like(world, keys), world.is_open(from)

  claim keeps_stepping(game.level, first, last, -1, rows) == world.can_rise(from, to, rows)

  decreases rows

  if rows > 0 {
    steps_first(game.level, first, last, -1, rows)
    prove every drift in -1..=1 {
      next = Player { spot: from.moved(-1, drift), keys }
      (steps(game.level, first, next, -1) and keeps_stepping(game.level, next, last, -1, rows - 1))
        == (world.rises(from, next.spot) and world.can_rise(next.spot, to, rows - 1))
    } by {
      steps_alike(game, world, keys, from, from.moved(-1, drift), -1)
      if world.is_open(from.moved(-1, drift)) {
        rises_alike(game, world, keys, from.moved(-1, drift), to, rows - 1)
      }
    }

    prove every next: Player {
      if steps(game.level, first, next, -1)
          and keeps_stepping(game.level, next, last, -1, rows - 1) {
        next == Player { spot: from.moved(-1, next.spot.column - from.column), keys }
      }
    } by {
      step_keeps_keys(game.level, first, next, -1)
      steps_keep_keys(game.level, next, last, -1, rows - 1)
    }
  }
}

// While the keys stay the same, the moves are those of rules.stet.
pub proof fn moves_alike(game: Game, world: World, keys: Int, from: Spot, to: Spot) {
  spec (first, last) = (Player { spot: from, keys }, Player { spot: to, keys })

  require game.looks_like(world, keys)

  claim world.is_move(from, to) == (game.is_move(first, last) and from != to)

  if game.is_move(first, last) { move_keeps_keys(game, first, last) }
  steps_alike(game, world, keys, from, to, 0)
  steps_alike(game, world, keys, from, to, 1)
  if world.is_open(from) {
    prove every rows in 1..=game.jump_height {
      keeps_stepping(game.level, first, last, -1, rows) == world.can_rise(from, to, rows)
    } by {
      rises_alike(game, world, keys, from, to, rows)
    }
  }
}

pub proof fn route_is_run(game: Game, world: World, keys: Int, from: Spot, to: Spot) {
  spec (first, last) = (Player { spot: from, keys }, Player { spot: to, keys })

  require game.looks_like(world, keys)

  claim if world.can_get(from, to) { game.can_get(first, last) }

  prove every route: rules.Route {
    if world.is_route(route.spots, from, to) { game.can_get(first, last) }
  } by {
    players = route.spots.map(spot => Player { spot, keys })
    prove every at in 1..players.size { game.is_move(players[at - 1], players[at]) } by {
      moves_alike(game, world, keys, route.spots[at - 1], route.spots[at])
    }

    follows(game, Run { players }, first, last)
  }
}

pub spec fn has_no_locks(level: Level) -> Bool {
  every spot: Spot { lock_at(level, spot) == no_lock() }
}

proof fn gains_no_keys(level: Level, from: Player, to: Player, rows_down: Int, times: Int) {
  require has_no_locks(level)
  claim if keeps_stepping(level, from, to, rows_down, times) { to.keys == from.keys }
  decreases times

  if times > 0 {
    gains_no_keys(level, from.after_step(level, rows_down, -1), to, rows_down, times - 1)
    gains_no_keys(level, from.after_step(level, rows_down, 0), to, rows_down, times - 1)
    gains_no_keys(level, from.after_step(level, rows_down, 1), to, rows_down, times - 1)
  }
}

proof fn run_is_route(game: Game, run: Run, from: Player, to: Player, at: Int) {
  spec world = rules.world_of(game.level, game.jump_height)

  require has_no_locks(game.level), game.looks_like(world, 0)
  require game.is_run(run.players, from, to), from.keys == 0, 0 <= at < run.players.size

  claim run.players[at].keys == 0 and world.can_get(from.spot, run.players[at].spot)

  decreases at

  if at == 0 {
    rules.can_stay(world, from.spot)
  } else {
    (last, next) = (run.players[at - 1], run.players[at])
    run_is_route(game, run, from, to, at - 1)
    prove every rows in 1..=game.jump_height {
      if keeps_stepping(game.level, last, next, -1, rows) { next.keys == 0 }
    } by {
      gains_no_keys(game.level, last, next, -1, rows)
    }

    prove game.is_move(last, next)
    prove next.keys == 0
    moves_alike(game, world, 0, last.spot, next.spot)
    if last != next { rules.adds_last_move(world, from.spot, last.spot, next.spot) }
  }
}

// A level with no keys or doors is judged just as rules.stet would judge it.
pub proof fn needs_no_keys(game: Game) {
  spec (level, jump_height) = (game.level, game.jump_height)
  spec world = rules.world_of(level, jump_height)

  require has_no_locks(level)

  claim game.can_escape(game.start()) == rules.can_escape(level, jump_height, level.start.spot())
  claim every spot: Spot {
    game.is_reachable(spot) == rules.is_reachable(level, jump_height, spot)
  }

  claim every spot: Spot {
    game.is_trap(spot) == rules.is_trap(level, jump_height, spot)
  }

  prove game.looks_like(world, 0)
  prove every from: Spot {
    every to: Player {
      game.can_get(Player { spot: from, keys: 0 }, to)
        == (to.keys == 0 and world.can_get(from, to.spot))
    }
  } by {
    first = Player { spot: from, keys: 0 }
    route_is_run(game, world, 0, from, to.spot)
    prove every run: Run {
      if game.is_run(run.players, first, to) { to.keys == 0 and world.can_get(from, to.spot) }
    } by {
      run_is_route(game, run, first, to, run.players.size - 1)
    }
  }

  prove every spot: Spot {
    game.can_escape(Player { spot, keys: 0 }) == rules.can_escape(level, jump_height, spot)
  }

  prove every spot: Spot {
    game.can_reach(Player { spot, keys: 0 }) == rules.is_reachable(level, jump_height, spot)
  }

  prove every spot: Spot {
    game.is_stuck(Player { spot, keys: 0 }) == rules.is_trap(level, jump_height, spot)
  }
}
