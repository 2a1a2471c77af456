// What the final map adds: the land that changed hands, the borders on the way, and a number on
// each holding that moved.
import ../play/current
import ../play/hindsight
import ../rules/landmarks { year_of }
import ./paths

pub view Tithe() {
  live shown = hindsight.generation
  live outlines =
    paths.ring(current.land.ancient_border) + paths.ring(current.game.border_in(@shown))

  <defs>
    <pattern
      id="hatching"
      width="7"
      height="7"
      patternUnits="userSpaceOnUse"
      patternTransform="rotate(-45)"
    >
      <path class="hatch" d="M3.5 0v7"/>
    </pattern>
  </defs>

  // The even-odd rule fills what's inside just one of the two borders.
  <path class="changed-hands" fill="url(#hatching)" fill-rule="evenodd" d={@outlines}/>
  for generation in 1..min(@shown, current.walk.generation) {
    <path class="earlier" d={paths.ring(current.game.border_in(generation))}/>
  }
  for entry in hindsight.entries key entry.holding.number {
    <g
      class="tag"
      class.returned={not entry.is_astray()}
      transform={paths.moved_to(entry.holding.at)}
    >
      <g class="enlarged">
        <rect x="6" y="-28" width="24" height="17" rx="3"/>
        <text x="18" y="-15">{entry.holding.number}</text>
      </g>
    </g>
  }
}

// This goes above the map, since anywhere on it could have a holding or a stone.
pub view Cartouche() {
  <p class="cartouche">{year_of(hindsight.generation)}</p>
}
