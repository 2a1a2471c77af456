import ../land/sites { is_on_map }
import ../rules/game { replay }
import ../rules/players { careless_strikes, play_out }
import ../rules/route
import ../rules/walk { stone_at }

const phone = scales_for(390, 800)

fn share_hidden(area: Area, covers: [Area]) -> F64 {
  var hidden = 0.0
  for cover in covers { hidden += overlap(area, cover) }
  hidden / (area.width * area.height)
}

test "on every walk, each number can be read, and leaves most of every other landmark in view" {
  set_time_limit(2m)
  (land, scales) = (Land(each(1..=30)), each(Scales {}, phone))
  for walk in replay(land, play_out(land, walk => careless_strikes(walk))).past {
    stops = walk.stops.map(stop => stop.landmark)
    layout = Layout(land, walk.generation, [], stops, scales)
    badges = stops.map(it => badge_area(Vector.of(it.at) + layout.badge(it), scales))
    for index, it in stops {
      others = badges[..index] + badges[index + 1..]
      expect share_hidden(badges[index], others) < 0.1
      expect share_hidden(symbol_area(it.kind, Vector.of(it.at), scales.marker), others) < 0.4
    }
  }
}

test "where there's room, a number goes under its landmark" {
  land = Land(6)
  oak = try land.landmarks.first_where(it => it.name == "Martlet Oak")
  expect Layout(land, 0, [], [oak], Scales {}).badge(oak) == Vector { y: 11.0 }
}

test "wherever a tree or a ford comes up by a stone, both are in view, with their numbers" {
  set_time_limit(2m)
  (land, scales) = (Land(each(1..=6)), each(Scales {}, phone))
  first_walk = replay(land, []).walk
  for newcomer in land.landmarks.filter(it => it.since == 3 and is_on_map(it.at)) {
    for (east, south) in [(0, 0), (12, 0), (-23, 0), (0, 23), (0, -23), (-15, 15), (9, -9)] {
      stone =
        stone_at(land, first_walk, Point { x: newcomer.at.x + east, y: newcomer.at.y + south })
      layout = Layout(land, 3, [stone], [stone, newcomer], scales)
      parts = [stone, newcomer].flat_map(it => {
        [layout.symbol_claim(it).area, badge_area(layout.foot(it) + layout.badge(it), scales)]
      })

      for index, part in parts {
        expect share_hidden(part, parts[..index] + parts[index + 1..]) < 0.2
      }

      expect layout.aside(newcomer.id) == Vector {}
    }
  }
}

test "the flag keeps clear of every holding, but for one that its foot is at" {
  set_time_limit(2m)
  (land, scales) = (Land(each(1..=30)), each(Scales {}, phone))
  for walk in replay(land, play_out(land, walk => careless_strikes(walk))).past {
    foot = route.position(walk.border, -16.0)
    layout = Layout(land, walk.generation, [], walk.stops.map(stop => stop.landmark), scales)
    areas = layout.flag(land, foot).areas(foot)
    for holding in land.holdings.filter(it => (Vector.of(it.at) - foot).length() > 24.0) {
      expect share_hidden(around(Vector.of(holding.at), 28.0, 26.0), areas) < 0.02
    }
  }
}

test "on a phone, the number of a stone that's being tried doesn't hide the oak below it" {
  land = Land(6)
  first_walk = replay(land, []).walk
  layout = Layout(land, 0, [], first_walk.stops.map(stop => stop.landmark), phone)
  stone = stone_at(land, first_walk, Point { x: 700, y: 60 })
  badge = badge_area(Vector.of(stone.at) + layout.badge(stone), phone)
  expect overlap(badge, layout.symbol_claim(first_walk.stops[4].landmark).area) == 0.0
}

// A thorn comes up beside this stone in 1840.
test "a stone is drawn in its place if its new neighbour's drawing barely touches it" {
  land = Land(6)
  stone = Landmark { ..stone_at(land, replay(land, []).walk, Point { x: 110, y: 480 }), since: 7 }
  expect land.landmarks.any(it => it.since == 8 and distance(it.at, stone.at) < 24.0)
  expect Layout(land, 8, [stone], [], Scales {}).asides.is_empty()
}
