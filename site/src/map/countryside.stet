// The ground that a map is drawn on, and the colours of the parishes that share it.
import ../land/land { Land }
import ../land/patchwork { Crop }
import ../rules/geometry { Point, encloses, map_height, map_width }
import ../rules/parishes { Parish, bend_spacing, east_begins, south_begins }
import ./paths
import ./symbols { ChurchSymbol }

const frame = "M0,0H{map_width}V{map_height}H0Z"

// The two lines where the neighbours meet.
const north_to_south = List.filled_by(map_height / bend_spacing + 1, bend => {
  Point { x: east_begins(bend * bend_spacing), y: bend * bend_spacing }
})

const west_to_east = List.filled_by(map_width / bend_spacing + 1, bend => {
  Point { x: bend * bend_spacing, y: south_begins(bend * bend_spacing) }
})

pub view Countryside(land: Land, generation: Int, border: [Point]) {
  <Plots land={land}/>
  <Territories border={border}/>
  <g class="lanes">
    for index, lane in land.patchwork.lanes key index {
      <path class="verge" d={paths.curve(lane)}/>
    }
    for index, lane in land.patchwork.lanes key index {
      <path class="lane" d={paths.curve(lane)}/>
    }
  </g>
  <path class="old-bed" d={paths.curve(land.brook(max(generation - 1, 0)))}/>
  <path class="banks" d={paths.curve(land.brook(generation))}/>
  <path class="water" d={paths.curve(land.brook(generation))}/>
  if generation > 0 {
    <path class="ancient" d={paths.ring(land.ancient_border)}/>
  }
  <path class="border" pathLength="1" d={paths.ring(border)}/>
  <Names land={land} border={border}/>
}

view Plots(land: Land) {
  for crop in Crop.all {
    plots = land.patchwork.plots.filter(plot => plot.crop == crop)
    <path class="plots {crop.name}" d={plots.map(plot => paths.ring(plot.corners)).join("")}/>
  }
}

// Each neighbour's wash is the whole map, clipped to its side of each line and to what's outside
// the border.
view Territories(border: [Point]) {
  <defs>
    <clipPath id="inside"><path clip-rule="evenodd" d={paths.ring(border)}/></clipPath>
    <clipPath id="outside"><path clip-rule="evenodd" d={frame + paths.ring(border)}/></clipPath>
    <clipPath id="north"><path d="{paths.line(west_to_east)}V0H0Z"/></clipPath>
    <clipPath id="south"><path d="{paths.line(west_to_east)}V{map_height}H0Z"/></clipPath>
  </defs>
  <g clip-path="url(#outside)">
    <Wash parish={:north_west} is_north={true} edge={0}/>
    <Wash parish={:north_east} is_north={true} edge={map_width}/>
    <Wash parish={:south_east} is_north={false} edge={map_width}/>
    <Wash parish={:south_west} is_north={false} edge={0}/>
    <path class="march" d={paths.line(north_to_south) + paths.line(west_to_east)}/>
  </g>
  <path class="home-wash" clip-path="url(#inside)" d={paths.ring(border)}/>
}

view Wash(parish: Parish, is_north: Bool, edge: Int) {
  <path
    class="wash in-{parish.name}"
    clip-path={if is_north { "url(#north)" } else { "url(#south)" }}
    d="{paths.line(north_to_south)}H{edge}V0Z"
  />
}

view Names(land: Land, border: [Point]) {
  live village = land.patchwork.crossroads

  <text class="name in-north_west" x="24" y="40">{land.name_of(:north_west)}</text>
  <text class="name in-north_east" x="976" y="40" text-anchor="end">
    {land.name_of(:north_east)}
  </text>
  <text class="name in-south_east" x="976" y="776" text-anchor="end">
    {land.name_of(:south_east)}
  </text>
  <text class="name in-south_west" x="24" y="776">{land.name_of(:south_west)}</text>
  <g transform={paths.moved_to(@village)}>
    <ChurchSymbol/>
    if encloses(border, @village) {
      <text class="name in-home" y="34" text-anchor="middle">{land.name_of(:home)}</text>
    }
  </g>
}
