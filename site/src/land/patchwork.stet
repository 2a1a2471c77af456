// The hedged plots that cover the map, and the lanes that run between them.
import random { Rng }
import ../rules/geometry { Point, map_height, map_width }
import ../rules/route { Vector }

const columns = 18
const rows = 15
const plot_size = 62.0

pub type Crop = pasture | corn | fallow

pub data Plot { corners: List<Point>, middle: Point, crop: Crop }
pub data Patchwork { plots: List<Plot>, lanes: List<List<Point>>, crossroads: Point }

pub fn draw_patchwork(edit rng: Rng) -> Patchwork {
  posts = draw_posts(edit rng)
  var plots = List<Plot>()
  for row in 0..rows {
    for column in 0..columns {
      (above, below) = (posts[row], posts[row + 1])
      corners: List<Point> = [above[column], above[column + 1], below[column + 1], below[column]]
      middle = Point { x: corners.sum(it => it.x) / 4, y: corners.sum(it => it.y) / 4 }
      plots.push(Plot { corners, middle, crop: Crop.all[rng.below(Crop.all.size)] })
    }
  }

  Patchwork {
    plots,
    lanes: [posts[rows / 2], posts.map(row => row[columns / 2])],
    crossroads: posts[rows / 2][columns / 2],
  }
}

// The corners of the plots, row by row. They're a grid that has been bent and then shaken.
fn draw_posts(edit rng: Rng) -> List<List<Point>> {
  phase = rng.float() * 6.0
  var posts = List<List<Point>>()
  for row in 0..=rows {
    y = F64(map_height) / 2.0 + plot_size * (F64(row) - F64(rows) / 2.0)
    var line = List<Point>()
    for column in 0..=columns {
      x = F64(map_width) / 2.0 + plot_size * (F64(column) - F64(columns) / 2.0)
      bend = Vector { x: (y / 130.0 + phase).sin(), y: (x / 150.0 + 2.0 * phase).sin() } * 26.0
      shake = Vector { x: rng.float() - 0.5, y: rng.float() - 0.5 } * 22.0
      line.push((Vector { x, y } + bend + shake).rounded())
    }

    posts.push(line)
  }

  posts
}
