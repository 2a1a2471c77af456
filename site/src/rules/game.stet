// Two centuries of walks, each on the border that the one before remembered.
import json { Json }
import random
import ../land/land { Land }
import ./children { draw_children }
import ./geometry { Point, fewest_corners }
import ./landmarks { Landmark, last_generation }
import ./route
import ./walk {
  Strike, Walk, are_set_by, has_right_stops, has_taken_back, is_set_and_struck, may_set_stone,
  may_strike, set_stone, surviving_spots,
}

// All that a player can do. A game is saved as a list of these.
pub type Move =
  | strike(stop: Int, with_buns: Bool)
  | pass_years
  | set_stone(x: Int, y: Int, with_buns: Bool)
  | take_back

pub Move is Json

// `past` has the walks that are over, and `walk` is this generation's. Once the game is over,
// nobody goes on that walk, and it only holds the final border.
pub type Game { pub readonly past: List<Walk>, pub readonly walk: Walk }
  claim @past.size == @walk.generation and @walk.generation <= last_generation
  claim every index, earlier in @past { earlier.generation == index }
  // Each generation walks the outline that the previous one remembered.
  claim every i in 1..@past.size { @past[i].border == surviving_spots(@past[i - 1]) }
  claim if @past.last() is some(previous) { @walk.border == surviving_spots(previous) }
  // A parish that has been shared out is never walked again.
  claim every earlier in @past { earlier.border.size >= 3 }
  // No stone that an earlier generation knew has since been moved or taken away.
  claim every earlier in @past { earlier.stones.all(stone => @walk.stones.has(stone)) }

pub fn Game.new(land: Land) -> Game {
  claim result.past.is_empty() and result.walk.border == land.ancient_border
  claim result.walk.strikes.is_empty() and has_right_stops(result.walk, land.landmarks)
  claim result.walk.stones.is_empty()

  Game { past: [], walk: set_out(land, 0, land.ancient_border, []) }
}

fn set_out(
  land: Land,
  generation: Int,
  take border: List<Point>,
  take stones: List<Landmark>,
) -> Walk {
  proved require are_set_by(stones, generation - 1)
  claim result.generation == generation and result.border == border and result.strikes.is_empty()
  claim has_right_stops(result, land.landmarks) and result.stones == stones

  var rng = random.stream(land.number, generation + 1)
  children = draw_children(edit rng, route.length(border).to_int_clamped(0, 100_000))
  Walk(generation, border, land.landmarks, children, stones: stones)
}

// With too few corners there's no border to walk, and the neighbours share out the parish.
pub fn Game.is_lost(self) -> Bool { @walk.border.size < fewest_corners }

pub fn Game.is_over(self) -> Bool {
  claim result == (@past.size == 8 or @walk.border.size < 3)

  @walk.generation == last_generation or @is_lost()
}

// Returns false if the move isn't allowed.
pub fn Game.play(edit self, land: Land, move: Move) -> Bool {
  claim if not result { identical(self, old self) }
  claim if old @is_over() { not result }
  claim if has_right_stops(old @walk, land.landmarks) { has_right_stops(@walk, land.landmarks) }
  claim if move == :pass_years and not old @is_over() {
    result
      and @past == old @past + [old @walk]
      and @walk.strikes.is_empty()
      and has_right_stops(@walk, land.landmarks)
  }

  // A strike is accepted whenever the walk allows it, and changes neither its stops nor its
  // children.
  claim if move is :strike(stop, with_buns) and not old @is_over() {
    result == may_strike(old @walk, Strike { stop, with_buns })
  }

  claim if move is :strike(stop, with_buns) and result {
    @walk.strikes == old @walk.strikes + [Strike { stop, with_buns }]
  }

  claim if move is :strike(_, _) { @walk.stops == old @walk.stops }
  claim if move != :pass_years {
    @past == old @past and @walk.border == old @walk.border and @walk.children == old @walk.children
  }

  // A stone is set just where it's allowed, and no move ever shifts one or takes one away.
  claim if move is :set_stone(x, y, with_buns) and not old @is_over() {
    result == may_set_stone(land, old @walk, Point { x, y }, with_buns)
  }

  claim if move is :set_stone(x, y, with_buns) and result {
    is_set_and_struck(old @walk, @walk, Point { x, y }, with_buns)
  } else {
    @walk.stones == old @walk.stones
  }

  // Only this walk's latest strike can be taken back, and it always can.
  claim if move == :take_back and not old @is_over() { result == not old @walk.strikes.is_empty() }
  claim if move == :take_back and result { has_taken_back(old @walk, @walk) }

  if @is_over() { return false }
  match move {
    :strike(stop, with_buns) => @walk.strike(Strike { stop, with_buns })
    :set_stone(x, y, with_buns) => set_stone(land, edit @walk, Point { x, y }, with_buns)
    :take_back => @walk.take_back()
    :pass_years => {
      next = set_out(land, @walk.generation + 1, @walk.next_border(), @walk.stones)
      @past.push(replace(edit @walk, next))
      true
    }
  }
}

// Saved moves may have been edited, so any that isn't allowed is passed over.
pub fn replay(land: Land, moves: [Move]) -> Game {
  claim result.border_in(0) == land.ancient_border
  claim has_right_stops(result.walk, land.landmarks)
  claim every walk in result.past { has_right_stops(walk, land.landmarks) }

  var game = Game(land)
  for move in moves { _ = game.play(land, move) }
  game
}

// The border in a generation. That's the present one for any generation that hasn't been reached.
pub fn Game.border_in(self, generation: Int) -> [Point] {
  claim if generation == 0 { result == (@past.first() else @walk).border }
  claim if 1 <= generation <= @past.size { result == surviving_spots(@past[generation - 1]) }
  claim if generation >= @past.size { result == @walk.border }

  if 0 <= generation < @past.size { @past[generation].border } else { @walk.border }
}
