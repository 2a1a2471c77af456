part of route

// No rounding can put a gap between a corner and the leg that leaves it.
proof fn leg_touches_its_start(border: [Point], index: Int) {
  require 0 <= index < border.size
  claim approach_on(border, index, border[index]).gap == 0.0

  (start, step) = leg(border, index)

  // Nothing overflows, so the leg is closest to the corner at its very start.
  is_in_range(border[index].x)
  is_in_range(border[index].y)
  prove step.x.abs() <= 1e20 and step.y.abs() <= 1e20
  offset = start - start
  share = closest_share(step, offset)
  prove step.x * offset.x + step.y * offset.y == 0.0
  prove step.x * step.x + step.y * step.y >= 0.0
  prove share == 0.0
}

proof fn is_in_range(n: Int) {
  require -0x8000_0000_0000_0000 <= n <= 0x7fff_ffff_ffff_ffff
  claim F64(n).abs() <= 1e19
}
