// Lemmas about routes and jumps.
part of rules

proof fn follows(world: World, route: Route, from: Spot, to: Spot) {
  require world.is_route(route.spots, from, to)
  claim world.can_get(from, to)
}

pub proof fn can_stay(world: World, spot: Spot) {
  claim world.can_get(spot, spot)

  follows(world, Route { spots: [spot] }, spot, spot)
}

pub proof fn adds_last_move(world: World, from: Spot, last: Spot, to: Spot) {
  require world.can_get(from, last), world.is_move(last, to)
  claim world.can_get(from, to)

  prove every route: Route {
    if world.is_route(route.spots, from, last) { world.can_get(from, to) }
  } by {
    follows(world, Route { spots: route.spots + [to] }, from, to)
  }
}

pub proof fn adds_first_move(world: World, from: Spot, next: Spot, to: Spot) {
  require world.is_move(from, next), world.can_get(next, to)
  claim world.can_get(from, to)

  prove every route: Route {
    if world.is_route(route.spots, next, to) { world.can_get(from, to) }
  } by {
    follows(world, Route { spots: [from] + route.spots }, from, to)
  }
}

// With `is_in`, no move leads out of the bitmap. Without it, none leads in.
pub spec fn World.is_sealed(self, bitmap: [u64], is_in: Bool) -> Bool {
  every from: Spot {
    every to: Spot {
      if @is_move(from, to) and @has(bitmap, from) == is_in { @has(bitmap, to) == is_in }
    }
  }
}

// If no move crosses a bitmap's edge, no route does.
pub proof fn keeps_side(world: World, bitmap: [u64], is_in: Bool, from: Spot, to: Spot) {
  require world.is_sealed(bitmap, is_in), world.can_get(from, to)
  claim if world.has(bitmap, from) == is_in { world.has(bitmap, to) == is_in }

  prove every route: Route {
    if world.has(bitmap, from) == is_in and world.is_route(route.spots, from, to) {
      world.has(bitmap, to) == is_in
    }
  } by {
    prove every at in 0..route.spots.size { world.has(bitmap, route.spots[at]) == is_in }
  }
}

// A jump can be taken apart from its end, as well as from its start.
pub proof fn rises_last(world: World, from: Spot, to: Spot, rows: Int) {
  require rows >= 1
  claim world.can_rise(from, to, rows) == any drift in -1..=1 {
    world.can_rise(from, to.moved(1, drift), rows - 1) and world.rises(to.moved(1, drift), to)
  }

  decreases rows

  if rows > 1 {
    rises_last(world, from.moved(-1, -1), to, rows - 1)
    rises_last(world, from.moved(-1, 0), to, rows - 1)
    rises_last(world, from.moved(-1, 1), to, rows - 1)
  }
}
