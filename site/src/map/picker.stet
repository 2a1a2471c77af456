// The layer over the map on which a stone's place is picked. It takes every press meanwhile.
import ../play/placing
import ../play/preview
import ../rules/geometry { map_height, map_width }
import ./paths
import ./symbols { LandmarkSymbol }

pub view Picker() {
  var is_dragging = false

  fn follow(event: PointerEvent) {
    scale = F64(map_width) / event.width
    (x, y) = ((event.x * scale).round(), (event.y * scale).round())
    placing.move_to(x.to_int_clamped(), y.to_int_clamped())
  }

  <svg
    class="picker"
    viewBox="0 0 {map_width} {map_height}"
    role="application"
    aria-label="The stone's place, which the arrow keys move"
    tabindex="0"
    autofocus
    on.pointerdown={
      @is_dragging = event.button == 0
      if @is_dragging { follow(event) }
    }
    on.pointermove={if @is_dragging { follow(event) }}
    on.pointerup={@is_dragging = false}
    on.pointercancel={@is_dragging = false}
  >
    if placing.place is some(at) {
      // An allowed stone is among the stops too, but a neighbour's number could hide it there.
      is_refused = preview.stop_in_hand is none
      <g class="sights" class.refused={is_refused} transform={paths.moved_to(at)}>
        <g class="enlarged">
          <g class="held"><LandmarkSymbol kind={:stone} is_set={true}/></g>
          if is_refused { <path d="M-7-7 7 7M7-7-7 7"/> }
          <path d="M-44 0h18M26 0h18M0-52v18M0 26v18"/>
        </g>
      </g>
    }
  </svg>
}
