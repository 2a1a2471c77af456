// Which parish a well, a field or a cottage is in.
import ./geometry { Point, encloses, is_inside, map_height, map_width }

// The player's parish, and the four neighbours that share whatever lies outside it.
pub type Parish = home | north_west | north_east | south_east | south_west

pub type HoldingKind = cottage | well | field

// A holding is never split. A field that the border crosses goes with its middle, which is `at`.
pub data Holding { key number: Int, kind: HoldingKind, name: Text, at: Point }

pub data Transfer { holding: Holding, from: Parish, to: Parish }

// The neighbours meet along two crooked lines, which bend at this interval.
pub const bend_spacing = 50
const bends = [0, 14, 6, -16, -24, -6, 18, 26, 8, -10, -4]

fn sway(distance: Int) -> Int {
  claim result.abs() <= 30

  bend = distance.floor_div(bend_spacing)
  (before, after) = (bends[bend.floor_mod(bends.size)], bends[(bend + 1).floor_mod(bends.size)])
  before + (after - before) * distance.floor_mod(bend_spacing) / bend_spacing
}

// The x at which the western neighbours give way to the eastern ones.
pub fn east_begins(y: Int) -> Int { map_width / 2 + sway(y) }

// The y at which the northern neighbours give way to the southern ones.
pub fn south_begins(x: Int) -> Int { map_height / 2 + sway(x) }

// Each parish's land, described without regard to the others.
spec fn has_land_at(parish: Parish, border: [Point], at: Point) -> Bool {
  is_outside = not is_inside(border, at)
  match parish {
    :home => is_inside(border, at)
    :north_west => is_outside and at.y < south_begins(at.x) and at.x < east_begins(at.y)
    :north_east => is_outside and at.y < south_begins(at.x) and at.x >= east_begins(at.y)
    :south_east => is_outside and at.y >= south_begins(at.x) and at.x >= east_begins(at.y)
    :south_west => is_outside and at.y >= south_begins(at.x) and at.x < east_begins(at.y)
  }
}

pub fn parish_at(border: [Point], at: Point) -> Parish {
  // Whatever the border, this parish has the place and no other does.
  claim every parish: Parish { has_land_at(parish, border, at) == (parish == result) }

  // No neighbour gets land that's well over on another's side of the map.
  claim if result is :north_west | :south_west { at.x < 530 }
  claim if result is :north_east | :south_east { at.x >= 470 }
  claim if result is :north_west | :north_east { at.y < 430 }
  claim if result is :south_west | :south_east { at.y >= 370 }

  if encloses(border, at) { return :home }
  match (at.y >= south_begins(at.x), at.x >= east_begins(at.y)) {
    (false, false) => :north_west
    (false, true) => :north_east
    (true, true) => :south_east
    (true, false) => :south_west
  }
}

// The holdings that change parishes when one border gives way to another.
pub fn transfers(holdings: [Holding], before: [Point], after: [Point]) -> List<Transfer> {
  claim result.map(transfer => transfer.holding)
    == holdings.filter(holding => parish_at(before, holding.at) != parish_at(after, holding.at))
  claim every transfer in result {
    has_land_at(transfer.from, before, transfer.holding.at)
      and has_land_at(transfer.to, after, transfer.holding.at)
  }

  // Nothing that the player does can move a cottage from one neighbour to another.
  claim every transfer in result { (transfer.from == :home) != (transfer.to == :home) }

  var found = List<Transfer>()
  for holding in holdings {
    (from, to) = (parish_at(before, holding.at), parish_at(after, holding.at))
    if from != to { found.push(Transfer { holding, from, to }) }
  }

  found
}
