// The stone whose place is being chosen. It's no part of the game until the session sets it.
import ../rules/geometry { Point, map_height, map_width }
import ../rules/walk { try_stone }
import ./current

// How far an arrow moves a stone, unless it's being placed finely.
pub const coarse_step = 10

// It has no place until the player picks one, or presses an arrow, which puts it at `start`.
data HeldStone { start: Point, place: Point? = none, is_fine: Bool = false }

var held: HeldStone? = none

pub live is_choosing = @held is not none
pub live place = @held?.place
pub live is_fine = @held?.is_fine == true

// The walk as it would be with the stone. That's none unless it could be set where it's held.
pub live trial = if @place is some(at) { try_stone(current.land, current.walk, at) } else { none }

pub fn begin(start: Point) { @held = HeldStone { start } }
pub fn end() { @held = none }

pub fn move_to(x: Int, y: Int) {
  if edit @held is some(stone) {
    stone.place = Point { x: x.clamp(0, map_width), y: y.clamp(0, map_height) }
  }
}

pub fn toggle_fine() {
  if edit @held is some(stone) { stone.is_fine = not stone.is_fine }
}

pub fn nudge(east: Int, south: Int, finely: Bool = false) {
  stone = @held else return
  at = stone.place else return move_to(stone.start.x, stone.start.y)
  step = if finely or stone.is_fine { 1 } else { coarse_step }
  move_to(at.x + east * step, at.y + south * step)
}
