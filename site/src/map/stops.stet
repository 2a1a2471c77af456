// What the map shows during a walk: the landmarks within reach, and the line between the strikes.
import ../play/chronicle
import ../play/current
import ../play/preview
import ../play/procession { can_visit }
import ../play/session
import ../rules/parishes { transfers }
import ../rules/route
import ../rules/walk { Stop, Strike }
import ./layout { Layout }
import ./paths
import ./symbols { LandmarkSymbol }

const arrow_spacing = 170.0

// The keyboard reaches a stop by the panel's Back and Next, so these are only for the pointer.
pub view Stops(layout: Layout) {
  var hovered: Int? = none
  live stops = preview.walk.stops
  live south_to_north =
    List.filled_by(@stops.size, index => index).sorted_by(index => -@stops[index].landmark.at.y)

  <Waymarks/>
  <Pencil/>

  // A press goes to whatever is on top. So all the halos lie under all the landmarks, and each
  // landmark's number lies over its neighbour to the south.
  for index, stop in @stops key stop.landmark.id {
    <Halo index={index} stop={stop} layout={layout} is_hovered={@hovered == index}/>
  }
  for index in @south_to_north key @stops[index].landmark.id {
    <StopMarker
      index={index}
      stop={@stops[index]}
      layout={layout}
      on.pointerenter={@hovered = index}
      on.pointerleave={@hovered = none}
    />
  }
  <Stakes/>
}

// Arrows show which way the walk goes.
view Waymarks() {
  live border = current.walk.border
  live arrow_count = (route.length(@border) / arrow_spacing).to_int_clamped(0, 100)

  for index in 0..@arrow_count {
    along = (F64(index) + 0.5) * arrow_spacing
    at = route.position(@border, along)
    step = route.position(@border, along + 5.0) - route.position(@border, along - 5.0)
    <path
      class="arrow"
      d="M-5-6 6 0-5 6Z"
      transform="translate({paths.pair(at)}) rotate({step.y.atan2(step.x).to_degrees()})"
    />
  }
}

// Shows where the walk begins.
pub view StartFlag(layout: Layout) {
  live foot = route.position(current.walk.border, -16.0)
  live flag = layout.flag(current.land, @foot)
  live (tip, bottom) = @flag.cloth()

  <path
    class="pennant"
    d="M0 0L{paths.pair(@flag.top)} {paths.pair(@tip)} {paths.pair(@bottom)}"
    transform={paths.moved_by(@foot)}
  />
}

// The forecast's line, but for any part that follows the border.
view Pencil() {
  live spots = preview.forecast.spots
  live closing = preview.forecast.closing

  <path class="pencil" d={if @closing is none { paths.ring(@spots) } else { paths.line(@spots) }}/>
  if @closing is some(closing) { <path class="closing" d={paths.line(closing)}/> }
}

// The ground round a landmark, which is easier to press than the landmark is.
view Halo(index: Int, stop: Stop, layout: Layout, is_hovered: Bool) {
  <g
    role="presentation"
    transform={paths.moved_to(stop.landmark.at)}
    data-tip={stop.landmark.name}
    on.click={session.press_stop(index)}
  >
    <g transform={paths.moved_by(layout.aside(stop.landmark.id))}>
      <circle
        class="halo enlarged"
        class.open={can_visit(preview.walk, index)}
        class.hovered={is_hovered}
        class.in-hand={preview.stop_in_hand == index}
        cy="-7"
        r="23"
      />
    </g>
  </g>
}

view StopMarker(index: Int, stop: Stop, layout: Layout, ...g) {
  live order = current.walk.strikes.find_where(strike => strike.stop == index)
  live odds = preview.walk.spot(Strike { stop: index }).odds()
  live is_open = can_visit(preview.walk, index)

  <g
    role="presentation"
    class="stop"
    class.open={@is_open}
    class.struck={@order is not none}
    class.in-hand={preview.stop_in_hand == index}
    transform={paths.moved_to(stop.landmark.at)}
    data-stop={index}
    data-tip={stop.landmark.name}
    on.click={session.press_stop(index)}
    ...
  >
    <g transform={paths.moved_by(layout.aside(stop.landmark.id))}>
      <g class="enlarged">
        <LandmarkSymbol kind={stop.landmark.kind} is_set={stop.landmark.is_set}/>
        if @order is not none { <circle class="ripple" cy="-7" r="23"/> }
      </g>
      <g transform={paths.moved_by(layout.badge(stop.landmark))}>
        if @order is some(order) {
          <g class="enlarged">
            <circle class="seal" r="9.5"/>
            <text class="order" y="4.5">{order + 1}</text>
          </g>
        } else if @is_open {
          <g class="odds {rating(@odds)}" transform="scale({layout.scales.badge})">
            <rect x="-10.5" y="-7" width="21" height="14" rx="4"/>
            <text y="4.3">{@odds}</text>
          </g>
        }
      </g>
    </g>
  </g>
}

pub table rating(odds: Int) -> Literal {
  75..=100 => "good"
  50..=74  => "fair"
  else     => "poor"
}

// Marks the holdings that the forecast's line would send astray, or bring back.
view Stakes() {
  live land = current.land

  for transfer in transfers(@land.holdings, current.walk.border, preview.forecast.line)
      key transfer.holding.number {
    is_return = chronicle.is_return(@land, transfer)
    <g class="stake" class.returning={is_return} transform={paths.moved_to(transfer.holding.at)}>
      <circle class="alarm" r="21"/>
      <circle class="flag" cx="15" cy="-15" r="8"/>
      <path class="mark" d={if is_return { "M11-15l3 3 5-6" } else { "M15-19.5v5M15-11v.1" }}/>
    </g>
  }
}
