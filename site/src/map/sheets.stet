// The whole map, as it's drawn at each stage of a game.
import browser
import viewport
import extra/zoomable { Zoomable }
import extra/zoomable/zoom { Zoom }
import ../play/current
import ../play/hindsight
import ../play/placing
import ../play/preview
import ../play/session
import ../rules/geometry { Point, map_height, map_width }
import ../rules/landmarks { Landmark, year_of }
import ./countryside { Countryside }
import ./fates { Fates }
import ./features { Holdings, Scenery, SetStones }
import ./framing { Area, showing }
import ./ground { StoneGround }
import ./layout { Layout, scales_for }
import ./picker { Picker }
import ./stops { StartFlag, Stops }
import ./tithe { Cartouche, Tithe }
import ./walkers { Walkers }

const view_box = "0 0 {map_width} {map_height}"

live scales = scales_for(viewport.width, viewport.height)
live set_stones = current.walk.stones

fn arrange(generation: Int, numbered: [Landmark]) -> Layout {
  Layout(current.land, generation, @set_stones, numbered, @scales)
}

view Sheet(children: view(), ...div) {
  <div class="sheet" style.--marker-scale={@scales.marker} ...>children()</div>
}

// The children draw the landmarks that are named in `featured`.
view Map(generation: Int, featured: [Int], layout: Layout, children: view()) {
  // The last spot or two of a lost parish aren't drawn after the generation that remembered them.
  live border: List<Point> = if generation > current.walk.generation {
    []
  } else {
    current.game.border_in(generation)
  }

  <svg
    class="map"
    viewBox={view_box}
    role="group"
    aria-label="{current.land.name_of(:home)} in {year_of(generation)}"
  >
    <g aria-hidden="true">
      <Countryside land={current.land} generation={generation} border={@border}/>
      if placing.is_choosing {
        <StoneGround land={current.land} walk={current.walk}/>
      }
      <Scenery land={current.land} generation={generation} except={featured}/>

      // A border can begin right by a holding, so the flag goes under them too.
      if session.stage == :walking { <StartFlag layout={layout}/> }
    </g>
    <Holdings land={current.land} border={@border}/>
    <g aria-hidden="true">
      <SetStones stones={@set_stones} generation={generation} except={featured} layout={layout}/>
      children()
    </g>
  </svg>
}

pub view WalkMap() {
  // This leaves out a stone that's only being tried, so that the rest keeps still as it's moved.
  live stops = current.walk.stops.map(stop => stop.landmark)
  live generation = current.walk.generation
  live arranged = arrange(@generation, @stops)

  <Sheet>
    <Map
      generation={@generation}
      featured={preview.walk.stops.map(it => it.landmark.id)}
      layout={@arranged}
    >
      <Stops layout={@arranged}/>
    </Map>

    // The walkers have a layer of their own, so that the map isn't painted again at every frame.
    <svg class="map overlay" viewBox={view_box} aria-hidden="true"><Walkers/></svg>
    if placing.is_choosing { <Picker/> }
  </Sheet>
}

pub view ReckoningMap() {
  walk = current.game.past.last() else return
  struck = walk.strikes.map(strike => walk.spot(strike).landmark)
  arranged = arrange(walk.generation + 1, struck)

  <Sheet class="reckoning">
    <Map generation={walk.generation + 1} featured={struck.map(it => it.id)} layout={arranged}>
      <Fates walk={walk} layout={arranged}/>
    </Map>
  </Sheet>
}

pub view SurveyMap() {
  var framed = Zoom()
  live arranged = arrange(hindsight.generation, [])

  // A holding that the pointer has focused isn't `:focus-visible`.
  fn follow_keyboard() {
    holding =
      document.query_selector(".holding:focus-visible")?.as<SVGGraphicsElement>() else return
    box = holding.get_b_box()
    @framed = showing(@framed, Area { x: box.x, y: box.y, width: box.width, height: box.height })
  }

  <Sheet on.focusin={follow_keyboard()}>
    <Cartouche/>
    <Zoomable label="The tithe map" most={4.0} zoom={edit @framed}>
      <Map generation={hindsight.generation} featured={[]} layout={@arranged}><Tithe/></Map>
    </Zoomable>
  </Sheet>
}
