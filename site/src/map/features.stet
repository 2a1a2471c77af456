// The holdings and landmarks on a map.
import ../land/land { Land }
import ../rules/geometry { Point }
import ../rules/landmarks { Landmark }
import ../rules/parishes { Holding, parish_at }
import ./layout { Layout }
import ./paths
import ./symbols { HoldingSymbol, LandmarkSymbol, RemainsSymbol }

// Each holding is coloured for the parish that it's in, and is ringed if that isn't its old one.
// They're one stop for Tab, and the up and down arrows then go round them.
pub view Holdings(land: Land, border: [Point]) {
  var current = 1

  fn go_round(event: KeyEvent) {
    step = match event.key {
      "ArrowDown" => 1
      "ArrowUp" => -1
      else => return
    }

    // Otherwise the page would scroll, or the final map would pan.
    event.prevent_default()
    event.stop_propagation()
    @current = (@current - 1 + step).floor_mod(land.holdings.size) + 1
    Window.focus("holding-{@current}")
  }

  <defs>
    <pattern
      id="furrows"
      width="6"
      height="6"
      patternUnits="userSpaceOnUse"
      patternTransform="rotate(24)"
    >
      <path class="furrow" d="M3 0v6"/>
    </pattern>
  </defs>
  for holding in land.holdings {
    parish = parish_at(border, holding.at)
    old_parish = parish_at(land.ancient_border, holding.at)
    label = "{holding.name}, a {holding.kind.name} in {land.name_of(parish)}"
    <g
      id="holding-{holding.number}"
      role="img"
      aria-label={label}
      tabindex={if holding.number == @current { 0 } else { none }}
      on.keydown={go_round(event)}
      class="holding in-{parish.name}"
      class.astray={parish != old_parish}
      data-tip={label}
    >
      if holding.kind == :field {
        <path class="tilth" d={field_shape(land, holding)}/>
        <path fill="url(#furrows)" d={field_shape(land, holding)}/>
      }
      <g transform={paths.moved_to(holding.at)}>
        if parish != old_parish { <circle class="ring" r="20"/> }
        <HoldingSymbol kind={holding.kind}/>
      </g>
    </g>
  }
}

// A field fills its plot, apart from a margin by the hedges.
fn field_shape(land: Land, field: Holding) -> Text {
  plot = land.patchwork.plots.first_where(it => it.middle == field.at)
    else panic("every holding is in the middle of a plot")
  paths.ring(plot.corners.map(corner => {
    Point { x: (4 * corner.x + field.at.x) / 5, y: (4 * corner.y + field.at.y) / 5 }
  }))
}

// The landmarks as faint scenery, but for those in `except`, which something else draws.
pub view Scenery(land: Land, generation: Int, except: [Int]) {
  <g class="scenery">
    for landmark in land.landmarks if not except.has(landmark.id) {
      if landmark.stands_in(generation) and landmark.kind != :ford {
        <g transform="{paths.moved_to(landmark.at)} scale(0.7)">
          <LandmarkSymbol kind={landmark.kind}/>
        </g>
      } else if landmark.until == generation and landmark.kind != :ford {
        <g transform={paths.moved_to(landmark.at)}><RemainsSymbol kind={landmark.kind}/></g>
      }
    }
  </g>
}

// The vestry's stones are the player's own work, so they never fade into the scenery. One that's
// drawn aside has a line to its true place, even if something else draws the stone.
pub view SetStones(stones: [Landmark], generation: Int, except: [Int], layout: Layout) {
  for stone in stones if stone.stands_in(generation) {
    if layout.asides.get(stone.id) is some(aside) {
      <g class="tether" transform={paths.moved_to(stone.at)}>
        <path d="M0 0L{paths.pair(aside)}"/>
        <circle r="4"/>
      </g>
    }
    if not except.has(stone.id) {
      <g class="set-stone" transform={paths.moved_to(stone.at)} data-tip={stone.name}>
        <g transform={paths.moved_by(layout.aside(stone.id))}>
          <g class="enlarged"><LandmarkSymbol kind={stone.kind} is_set={true}/></g>
        </g>
      </g>
    }
  }
}
