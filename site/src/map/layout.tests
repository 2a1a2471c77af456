import ../rules/game { replay }
import ../rules/players { careless_strikes, play_out }

const phone = scales_for(390, 800)

fn share_hidden(area: Area, covers: [Area]) -> F64 {
  var hidden = 0.0
  for cover in covers { hidden += overlap(area, cover) }
  hidden / (area.width * area.height)
}

test "on every walk, each number can be read, and leaves most of every other landmark in view" {
  set_time_limit(2m)
  (land, scales) = (Land(each(1..=30)), each(Scales {}, phone))
  for walk in replay(land, play_out(land, walk => careless_strikes(walk))).past {
    stops = walk.stops.map(stop => stop.landmark)
    layout = Layout(land, stops, scales)
    badges = stops.map(it => badge_area(Vector.of(it.at) + layout.badge(it.id), scales))
    for index, it in stops {
      others = badges[..index] + badges[index + 1..]
      expect share_hidden(badges[index], others) < 0.1
      expect share_hidden(symbol_area(it.kind, Vector.of(it.at), scales.marker), others) < 0.4
    }
  }
}

test "where there's room, a number goes under its landmark" {
  land = Land(6)
  oak = try land.landmarks.first_where(it => it.name == "Martlet Oak")
  expect Layout(land, [oak], Scales {}).badge(oak.id) == Vector { y: 11.0 }
}
