// Moving the zoomed map to show something.
import extra/zoomable/zoom { Zoom }
import ../rules/geometry { map_height, map_width }

// A part of the map, in its own units.
pub data Area { x: F64, y: F64, width: F64, height: F64 }

// Puts an area in the middle of the frame, as far as the map's edges allow, unless it's all in
// view.
pub fn showing(now: Zoom, area: Area) -> Zoom {
  // A Zoom counts in fractions of the map. The frame has the map's shape, so it reaches as far from
  // its middle each way.
  reach = 0.5 / now.scale
  (width, height) = (area.width / F64(map_width), area.height / F64(map_height))
  (x, y) = (area.x / F64(map_width) + width / 2.0, area.y / F64(map_height) + height / 2.0)
  if (x - now.x).abs() + width / 2.0 <= reach and (y - now.y).abs() + height / 2.0 <= reach {
    return now
  }

  Zoom(scale: now.scale, x: x.clamp(reach, 1.0 - reach), y: y.clamp(reach, 1.0 - reach))
}
