// A parish's countryside, with all that nature will do to it in two centuries. The same number
// always gives the same land, whatever the player does there.
import random { Rng }
import ../rules/geometry { Point }
import ../rules/landmarks { Landmark, LandmarkKind }
import ../rules/parishes { Holding, HoldingKind, Parish }
import ../rules/route { closest_approach, distance }
import ./brook
import ./names
import ./outline
import ./patchwork { Patchwork }
import ./sites { Site }

pub const holding_count = 40

pub data Land {
  number: Int,
  parish_names: List<Text>,
  ancient_border: List<Point>,
  landmarks: List<Landmark>,
  holdings: List<Holding>,
  patchwork: Patchwork,
}

pub fn Land.new(number: Int) -> Land {
  var rng = random.new(number)
  parish_names = names.draw_parish_names(edit rng)
  shape = outline.draw_outline(edit rng)
  fields = patchwork.draw_patchwork(edit rng)

  var taken = brook.draw_bends(edit rng, shape)
  water = brook_banks(taken)
  sites.plant_border(edit rng, edit taken, shape)

  built = water + village(fields.crossroads)
  holdings = draw_holdings(edit rng, fields, shape.border, built + taken.map(site => site.at))
  sites.plant_countryside(edit rng, edit taken, shape, built + holdings.map(it => it.at))

  landmarks = draw_landmarks(edit rng, taken)
  Land {
    number,
    parish_names,
    ancient_border: shape.border,
    landmarks,
    holdings,
    patchwork: fields,
  }
}

pub fn Land.name_of(self, parish: Parish) -> Str { @parish_names[Int(parish)] }

// The bends of the brook in one generation, from end to end.
pub fn Land.brook(self, generation: Int) -> List<Point> {
  @landmarks.filter(it => it.kind == :ford and it.stands_in(generation)).map(ford => ford.at)
}

// The bends and the points halfway between them, which together mark out where the brook runs.
fn brook_banks(bends: [Site]) -> List<Point> {
  var banks = bends.map(bend => bend.at)
  for index in 1..bends.size {
    (a, b) = (bends[index - 1].at, bends[index].at)
    banks.push(Point { x: (a.x + b.x) / 2, y: (a.y + b.y) / 2 })
  }

  banks
}

// The ground that's kept for the church and the parish's name.
fn village(crossroads: Point) -> List<Point> {
  [(0, -15), (-70, 35), (0, 35), (70, 35)].map(((x, y)) => {
    Point { x: crossroads.x + x, y: crossroads.y + y }
  })
}

// Holdings go on the free plots nearest to the border, on both sides, where they have most to fear.
// None is so near that it's hard to see which side it's on.
fn draw_holdings(
  edit rng: Rng,
  fields: Patchwork,
  border: [Point],
  taken: [Point],
) -> List<Holding> {
  var ranked = List<(Int, Point)>()
  for plot in fields.plots {
    gap = closest_approach(border, plot.middle).gap.to_int_clamped(0, 1000)
    is_free = taken.all(other => distance(other, plot.middle) > 33.0)
    if is_free and gap >= 18 and sites.is_on_map(plot.middle) {
      outside_penalty = if geometry.encloses(border, plot.middle) { 0 } else { 45 }
      ranked.push((gap + outside_penalty + rng.below(70), plot.middle))
    }
  }

  ranked.sort_by(it => it.0)
  ranked.truncate(holding_count)
  name_holdings(edit rng, ranked.map(it => it.1).sorted_by(at => closest_along(border, at)))
}

fn closest_along(border: [Point], at: Point) -> Int {
  closest_approach(border, at).along.to_int_clamped()
}

fn name_holdings(edit rng: Rng, places: [Point]) -> List<Holding> {
  var labels = List<(HoldingKind, Text)>()
  for (kind, count) in [(HoldingKind.cottage, 23), (HoldingKind.well, 6), (HoldingKind.field, 11)] {
    for name in rng.sample(names.holding_names(kind), count) { labels.push((kind, name)) }
  }

  rng.shuffle(edit labels)
  List.filled_by(places.size, index => {
    Holding { number: index + 1, kind: labels[index].0, name: labels[index].1, at: places[index] }
  })
}

fn draw_landmarks(edit rng: Rng, all_sites: [Site]) -> List<Landmark> {
  var landmarks = List<Landmark>()
  for kind in LandmarkKind.all {
    epithets = rng.sample(names.epithets, names.epithets.size)
    for index, site in all_sites.filter(it => it.kind == kind) {
      epithet = epithets[index % epithets.size]
      landmarks.append(sites.draw_history(edit rng, site, epithet, landmarks.size))
    }
  }

  landmarks
}
