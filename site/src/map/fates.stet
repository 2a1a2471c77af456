// The spots of a past walk, as the next generation finds them.
import ../play/chronicle { fate_in_words }
import ../rules/walk { Walk }
import ./layout { Layout }
import ./paths
import ./symbols { LandmarkSymbol, RemainsSymbol }

pub view Fates(walk: Walk, layout: Layout) {
  live struck = walk.strikes.map(strike => walk.stops[strike.stop].landmark.at)

  <path class="struck-line" d={paths.ring(@struck)}/>
  for order, strike in walk.strikes {
    (landmark, fate) = (walk.spot(strike).landmark, walk.fate(strike))
    <g
      class="fate {fate.name}"
      transform={paths.moved_to(landmark.at)}
      data-tip="{landmark.name} {fate_in_words(walk, strike)}"
    >
      <g transform={paths.moved_by(layout.aside(landmark.id))}>
        <g class="enlarged" style.animation-delay="{order * 250}ms">
          if fate == :landmark_gone {
            <RemainsSymbol kind={landmark.kind}/>
          } else {
            <g class="standing"><LandmarkSymbol kind={landmark.kind} is_set={landmark.is_set}/></g>
          }
        </g>
        <g transform={paths.moved_by(layout.badge(landmark))}>
          <g class="enlarged" style.animation-delay="{order * 250}ms">
            <circle r="10"/>
            <text y="4.5">{order + 1}</text>
            if fate != :remembered { <path class="cross" d="M-10 10 10-10"/> }
          </g>
        </g>
      </g>
    </g>
  }
}
