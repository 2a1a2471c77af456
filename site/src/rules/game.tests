import random
import ./parishes { parish_at }
import ./players { careful_strikes, careless_strikes, count_astray, play_out, stony_strikes }

test "a game is eight walks, and takes no moves after them" {
  land = Land(6)
  var game = replay(land, play_out(land, walk => careful_strikes(land, walk)))
  expect game.is_over() and not game.is_lost() and game.past.size == 8
  expect game.border_in(0) == land.ancient_border
  for generation in 1..=8 {
    expect game.border_in(generation) == game.past[generation - 1].next_border()
  }

  expect not game.play(land, each(Move.pass_years, Move.strike(0, false)))
}

test "a parish that remembers only two spots is shared out among its neighbours" {
  land = Land(6)
  game = replay(land, [:strike(0, true), :strike(9, true), :pass_years, :pass_years])
  expect game.is_over() and game.is_lost() and game.past.size == 1
  expect land.holdings.all(it => parish_at(game.walk.border, it.at) != :home)
}

test "any saved moves give a game in which every stop is standing" (moves: List<Move>) {
  game = replay(Land(3), moves)
  expect game.walk.stops.all(stop => stop.landmark.stands_in(game.walk.generation))
}

test "every remembered spot can be struck again on the next walk" {
  land = Land(each(1..=6))
  game = replay(land, play_out(land, walk => careless_strikes(walk)))
  for walk in game.past[1..] {
    expect walk.border.all(corner => walk.stops.any(stop => stop.landmark.at == corner))
  }
}

fn astray_in_the_end(land: Land, choose: fn(Walk) -> List<Strike>) -> Int {
  count_astray(land, replay(land, play_out(land, choose)).walk.border)
}

test "care does far better than striking blindly, or than trusting only in stones" {
  set_time_limit(2m)
  land = Land(each(5..=8))
  careful = astray_in_the_end(land, walk => careful_strikes(land, walk))
  expect careful + 10 < astray_in_the_end(land, walk => careless_strikes(walk))
  expect careful < astray_in_the_end(land, walk => stony_strikes(walk))
}

test "a saved move that isn't allowed is passed over, and those after it still count" {
  land = Land(6)
  game = replay(land, [
    :strike(4, true),
    :strike(2, false),
    :strike(8, true),
    :strike(9, true),
    :strike(9, false),
    :strike(500, false),
    :pass_years,
    :strike(1, true),
  ])
  expect game.past[0].strikes.map(it => (it.stop, it.with_buns))
    == [(4, true), (8, true), (9, false)]
  expect game.walk.strikes == [Strike { stop: 1, with_buns: true }]
}

test "strikes that are taken back leave the whole game as if they had never been made" (seed: u32) {
  set_time_limit(2m)
  var rng = random.new(seed)
  land = Land(1 + rng.below(20))

  // `kept` has the moves of a player who never slips, and `struck` counts those of this walk.
  var played = Game(land), kept = List<Move>()
  while not played.is_over() {
    var struck = 0
    for _ in 0..16 {
      if rng.chance(0.3) {
        expect played.play(land, :take_back) == (struck > 0)
        if struck > 0 {
          _ = kept.pop()
          struck -= 1
        }
      } else {
        move = Move.strike(played.walk.first_open_stop() + rng.between(-1, 4), rng.chance(0.3))
        if played.play(land, move) {
          kept.push(move)
          struck += 1
        }
      }
    }

    expect played.play(land, :pass_years)
    kept.push(:pass_years)
  }

  expect not played.play(land, :take_back) and played == replay(land, kept)
}

test "a saved move that was passed over is neither taken back, nor let in by taking back" {
  land = Land(6)
  expect replay(land, [:take_back, :strike(4, false), :strike(2, false), :take_back]) == Game(land)
}

test "taking back a stone's strike leaves the stone standing, but out of the next border" {
  land = Land(6)
  var game = replay(land, [:strike(0, false), :set_stone(700, 60, true)])
  with_stone = game.walk
  expect game.play(land, :take_back)
  expect game.walk.strikes_left() == 7 and game.walk.buns_left() == 2
  expect game.walk.stones == with_stone.stones and game.walk.stops == with_stone.stops
  expect not game.play(land, :set_stone(900, 440, false))
  expect game.walk.next_border() == [Point { x: 283, y: 136 }]
  expect game.play(land, :strike(4, true)) and game.walk == with_stone
}
