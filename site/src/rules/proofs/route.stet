part of route

// No rounding can put a gap between a corner and the leg that leaves it.
proof fn leg_touches_its_start(border: [Point], index: Int) {
  require 0 <= index < border.size
  claim approach_on(border, index, border[index]).gap == 0.0

  (start, step) = leg(border, index)
  prove identical(start, Vector.of(border[index]))
  end = border[(index + 1) % border.size]
  is_in_range(border[index].x)
  is_in_range(border[index].y)
  is_in_range(end.x)
  is_in_range(end.y)
  prove start.x.abs() <= 1e19 and start.y.abs() <= 1e19
  prove identical(step, Vector.of(end) - start)
  prove step.x.abs() <= 1e20 and step.y.abs() <= 1e20
  offset = start - start
  prove offset.x == 0.0 and offset.y == 0.0
  share = closest_share(step, offset)
  prove step.x * offset.x == 0.0 and step.y * offset.y == 0.0
  prove step.x * offset.x + step.y * offset.y == 0.0
  prove step.x * step.x + step.y * step.y >= 0.0
  prove share == 0.0
  prove step.x * share == 0.0 and step.y * share == 0.0
  prove start.x + step.x * share == start.x and start.y + step.y * share == start.y
  left = start + step * share - start
  prove left.x == 0.0 and left.y == 0.0
  prove left.x * left.x + left.y * left.y == 0.0
  prove left.length() == 0.0
}

proof fn is_in_range(n: Int) {
  require -0x8000_0000_0000_0000 <= n <= 0x7fff_ffff_ffff_ffff
  claim F64(n).abs() <= 1e19
}
