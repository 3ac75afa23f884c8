// Lemmas about routes and jumps.
part of rules

proof fn follows(world: World, route: Route, from: Spot, to: Spot) {
  require world.is_route(route.spots, from, to)
  claim world.can_get(from, to)
}

pub proof fn can_stay(world: World, spot: Spot) {
  claim world.can_get(spot, spot)

  follows(world, Route { spots: [spot] }, spot, spot)
}

pub proof fn adds_last_move(world: World, from: Spot, last: Spot, to: Spot) {
  require world.can_get(from, last), world.is_move(last, to)
  claim world.can_get(from, to)

  prove every route: Route {
    if world.is_route(route.spots, from, last) { world.can_get(from, to) }
  } by {
    follows(world, Route { spots: route.spots + [to] }, from, to)
  }
}

pub proof fn adds_first_move(world: World, from: Spot, next: Spot, to: Spot) {
  require world.is_move(from, next), world.can_get(next, to)
  claim world.can_get(from, to)

  prove every route: Route {
    if world.is_route(route.spots, next, to) { world.can_get(from, to) }
  } by {
    follows(world, Route { spots: [from] + route.spots }, from, to)
  }
}

// With `is_in`, no move leads out of the bitmap. Without it, none leads in.
pub spec fn World.is_sealed(self, bitmap: [u64], is_in: Bool) -> Bool {
  every from: Spot {
    every to: Spot {
      if @is_move(from, to) and @has(bitmap, from) == is_in { @has(bitmap, to) == is_in }
    }
  }
}

// If no move crosses a bitmap's edge, no route does.
pub proof fn keeps_side(world: World, bitmap: [u64], is_in: Bool, from: Spot, to: Spot) {
  require world.is_sealed(bitmap, is_in), world.can_get(from, to)
  claim if world.has(bitmap, from) == is_in { world.has(bitmap, to) == is_in }

  prove every route: Route {
    if world.has(bitmap, from) == is_in and world.is_route(route.spots, from, to) {
      world.has(bitmap, to) == is_in
    }
  } by {
    prove every at in 0..route.spots.size { world.has(bitmap, route.spots[at]) == is_in }
  }
}

// A jump can be taken apart from its end, as well as from its start.
pub proof fn rises_last(world: World, from: Spot, to: Spot, rows: Int) {
  require rows >= 1
  claim world.can_rise(from, to, rows) == any drift in -1..=1 {
    world.can_rise(from, to.moved(1, drift), rows - 1) and world.rises(to.moved(1, drift), to)
  }

  decreases rows

  if rows > 1 {
    rises_last(world, from.moved(-1, -1), to, rows - 1)
    rises_last(world, from.moved(-1, 0), to, rows - 1)
    rises_last(world, from.moved(-1, 1), to, rows - 1)
  }
}

// The bitmap has only open tiles, and no move leads out of it.
pub spec fn World.is_region(self, among: [u64]) -> Bool {
  @is_sealed(among, true) and every spot: Spot {
    if @has(among, spot) { @is_open(spot) }
  }
}

// Turns all the other tiles into walls that can't be stood on.
pub spec fn World.within(self, among: [u64]) -> World { World { ..self, open: among } }

proof fn rises_within(world: World, among: [u64], from: Spot, to: Spot, rows: Int) {
  require world.is_region(among),
    world.has(among, from),
    world.is_standing(from),
    rows <= world.jump_height
  claim world.within(among).can_rise(from, to, rows) == world.can_rise(from, to, rows)
  decreases rows

  if rows > 0 {
    rises_last(world, from, to, rows)
    rises_last(world.within(among), from, to, rows)
    prove every drift in -1..=1 {
      last = to.moved(1, drift)
      (world.within(among).can_rise(from, last, rows - 1) and world.within(among).rises(last, to))
        == (world.can_rise(from, last, rows - 1) and world.rises(last, to))
    } by {
      last = to.moved(1, drift)
      rises_within(world, among, from, last, rows - 1)

      // The jump could have ended without its last drift.
      rises_last(world, from, last.moved(-1, 0), rows)
      if world.can_rise(from, last, rows - 1) and world.rises(last, to) {
        prove last == last.moved(-1, 0).moved(1, 0)
      }
    }
  }
}

proof fn moves_within(world: World, among: [u64], from: Spot, to: Spot) {
  require world.is_region(among)
  claim world.within(among).is_move(from, to)
    == (world.has(among, from) and world.is_move(from, to))

  if world.has(among, from) and world.is_standing(from) and from.row - to.row <= world.jump_height {
    rises_within(world, among, from, to, from.row - to.row)
  }
}

// A route that starts in a region stays in it, so the rest of the world makes no difference.
pub proof fn gets_within(world: World, among: [u64], from: Spot, to: Spot) {
  require world.is_region(among)
  claim (world.within(among).can_get(from, to) and world.has(among, to))
    == (world.has(among, from) and world.can_get(from, to))

  prove every a: Spot {
    every b: Spot {
      world.within(among).is_move(a, b) == (world.has(among, a) and world.is_move(a, b))
    }
  } by {
    moves_within(world, among, a, b)
  }

  prove every route: Route {
    if world.has(among, from) and world.is_route(route.spots, from, to) {
      world.within(among).can_get(from, to) and world.has(among, to)
    }
  } by {
    prove every at in 0..route.spots.size { world.has(among, route.spots[at]) }
  }

  prove every route: Route {
    if world.has(among, to) and world.within(among).is_route(route.spots, from, to) {
      world.can_get(from, to) and world.has(among, from)
    }
  }
}

// No move leads out of the tiles that can be reached.
pub proof fn reaches_region(level: Level, jump_height: Int, reached: [u64]) {
  spec world = world_of(level, jump_height)

  require every spot: Spot {
    world.has(reached, spot) == is_reachable(level, jump_height, spot)
  }

  claim world.is_region(reached) and world.has(reached, level.start.spot())

  can_stay(world, level.start.spot())
  prove every from: Spot {
    every to: Spot {
      if world.is_move(from, to) and world.has(reached, from) { world.has(reached, to) }
    }
  } by {
    if world.is_move(from, to) and world.has(reached, from) {
      adds_last_move(world, level.start.spot(), from, to)
    }
  }
}
