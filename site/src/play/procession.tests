import ../land/land { Land }
import ../rules/game { Game }
import ../rules/walk { Strike }

fn first_walk() -> Walk { Game(Land(6)).walk }

test "a stroll has every stop in hand in turn, for long enough to strike it" {
  walk = first_walk()
  var procession = Procession(walk), frames = Map<Int, Int>()
  expect procession.stop_in_hand(walk) is none and not procession.is_moving(walk)
  procession.halt_or_walk_on()
  while procession.stop_in_hand(walk) is some(stop) {
    frames.get_or_insert(stop, 0) += 1
    procession.advance(walk, 0.02)
  }

  procession.advance(walk, 1.0)
  expect procession.is_home(walk)
  expect frames.keys() == List.filled_by(walk.stops.size, stop => stop)
  expect frames.values().all(count => count >= 30)
}

test "they stop exactly at the landmark that they make for, going on or back" {
  walk = first_walk()
  var procession = Procession(walk)
  for stop in [9, 4] {
    procession.make_for(walk, stop)
    for _ in 0..100 { procession.advance(walk, 0.05) }
    expect procession.along == F64(walk.stops[stop].along) and not procession.is_moving(walk)
  }
}

type Order = next | back | visit(u8) | halt_or_walk_on | strike | wait(u8)

test "whatever the orders, the stop in hand is open or has just been struck" (orders: List<Order>) {
  var walk = first_walk(), procession = Procession {}
  for order in orders {
    match order {
      :next => procession.make_for_next(walk)
      :back => procession.make_for(walk, procession.previous_stop(walk))
      :visit(stop) => procession.make_for(walk, stop)
      :halt_or_walk_on => procession.halt_or_walk_on()
      :strike => {
        stop = procession.stop_in_hand(walk) else continue
        if walk.strike(Strike { stop }) { procession.follow_strike(walk) }
      }
      :wait(tenths) => procession.advance(walk, F64(tenths) / 10.0)
    }

    if procession.stop_in_hand(walk) is some(stop) {
      expect can_visit(walk, stop) or stop == walk.strikes.last()?.stop
    }
  }
}

test "whatever the orders, they aren't home until a second after a stop was last in hand" (
  orders: List<Order>,
) {
  walk = first_walk()
  var procession = Procession { along: end_of(walk) - 20.0, heading: :halted }, idle_tenths = 0
  for order in orders {
    match order {
      :next => procession.make_for_next(walk)
      :back => procession.make_for(walk, procession.previous_stop(walk))
      :visit(stop) => procession.make_for(walk, stop)
      :halt_or_walk_on => procession.halt_or_walk_on()
      :strike => continue
      :wait(_) => {}
    }

    for _ in 0..(if order is :wait(tenths) { Int(tenths) } else { 1 }) {
      idle_tenths = if procession.stop_in_hand(walk) is none { idle_tenths + 1 } else { 0 }
      procession.advance(walk, 0.1)
      if procession.is_home(walk) { expect idle_tenths >= 10 }
    }
  }
}

test "a strike on a stop that they're hurrying to counts as arriving there" {
  var walk = first_walk(), procession = Procession {}
  procession.make_for(walk, 20)
  expect walk.strike(Strike { stop: 20 })
  procession.follow_strike(walk)
  procession.halt_or_walk_on()
  expect procession.stop_in_hand(walk) == 20
}

test "after the last strike they go home, and can't be called back" {
  var walk = first_walk()
  for stop in 0..8 { expect walk.strike(Strike { stop }) }
  var procession = Procession(walk)
  procession.make_for(walk, 12)
  procession.halt_or_walk_on()
  procession.advance(walk, 60.0)
  expect procession.is_home(walk)
}

test "Next goes home after the last stop, and Back returns to it" {
  walk = first_walk()
  var procession = Procession {}
  for stop in 0..walk.stops.size {
    procession.make_for_next(walk)
    expect procession.stop_in_hand(walk) == stop and procession.previous_stop(walk) == stop - 1
  }

  procession.make_for_next(walk)
  expect procession.is_moving(walk) and not procession.is_home(walk)
  procession.advance(walk, 60.0)
  expect procession.is_home(walk) and not procession.is_moving(walk)
  expect procession.previous_stop(walk) == walk.stops.size - 1
}

test "a stop that the walk doesn't have is never in hand" {
  walk = first_walk()
  procession = Procession { heading: :bound_for(walk.stops.size) }
  expect procession.stop_in_hand(walk) is none and not procession.is_moving(walk)
}

test "the last strike sends them home, and the last buns don't" {
  var walk = first_walk(), procession = Procession { heading: :halted }
  for stop in 0..8 {
    expect walk.strike(Strike { stop, with_buns: stop < 2 })
    procession.follow_strike(walk)
    expect (procession.heading == :homeward) == (stop == 7)
  }
}
