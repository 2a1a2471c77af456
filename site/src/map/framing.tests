import extra/zoomable/zoom { Zoom }

// At four times, the frame is 250 by 200. In the middle, that's from 375,300 to 625,500.
fn middle_after(x: F64, y: F64) -> (Int, Int) {
  after = showing(Zoom(scale: 4.0), Area { x, y, width: 40.0, height: 20.0 })
  expect after.scale == 4.0
  ((after.x * 1000.0).round().to_int_clamped(), (after.y * 800.0).round().to_int_clamped())
}

test "an area that's only just in view leaves the map still" {
  expect middle_after(each(376.0, 584.0), each(301.0, 479.0)) == (500, 400)
}

test "one that's only just cut off, on any side, is brought to the middle" {
  expect middle_after(374.0, 400.0) == (394, 410) and middle_after(586.0, 400.0) == (606, 410)
  expect middle_after(500.0, 299.0) == (520, 309) and middle_after(500.0, 481.0) == (520, 491)
}

test "the frame never goes past the map's edge" {
  expect middle_after(5.0, 5.0) == (125, 100) and middle_after(955.0, 775.0) == (875, 700)
}
