import widgets/tooltips
import ./land/land { Land }
import ./map/countryside { Countryside }
import ./map/features { Holdings, Scenery }
import ./rules/geometry { map_height, map_width }

live country = Land(6)

view Page() {
  <main class="light">
    <div class="sheet">
      <svg viewBox="0 0 {map_width} {map_height}" role="img" aria-label="The parish">
        <Countryside land={@country} generation={0} border={@country.ancient_border}/>
        <Scenery land={@country} generation={0} except={[]}/>
        <Holdings land={@country} border={@country.ancient_border}/>
      </svg>
    </div>
    <tooltips.Tooltips/>
  </main>
}
