import widgets/shortcuts { Command }
import widgets/tooltips
import ./map/countryside { Countryside }
import ./map/features { Holdings, Scenery }
import ./map/stops { Stops }
import ./map/walkers { Walkers }
import ./panel/walking { WalkPanel }
import ./play/session
import ./rules/geometry { map_height, map_width }

type Order = strike | strike_with_buns | halt_or_walk_on | next | back

const walking_commands = [
  Command { id: Order.strike, label: "Strike the landmark in hand", keys: "space" },
  Command { id: Order.strike_with_buns, label: "Strike it with buns", keys: "b" },
  Command { id: Order.halt_or_walk_on, label: "Halt, or walk on", keys: "h" },
  Command { id: Order.next, label: "Go to the next landmark", keys: "right" },
  Command { id: Order.back, label: "Go back a landmark", keys: "left" },
]

fn obey(order: Order) {
  match order {
    :strike => session.strike(false)
    :strike_with_buns => session.strike(true)
    :halt_or_walk_on => session.halt_or_walk_on()
    :next => session.go_to_next()
    :back => session.go_back()
  }
}

view Page() {
  var listener = shortcuts.Listener()

  <main
    class="light"
    on.keydown={
      if session.has_begun and @listener.press(event, walking_commands) is some(order) {
        obey(order)
      }
    }
  >
    <section class="desk" aria-label="The map"><WalkMap/></section>
    <section class="book" aria-label="The parish book">
      <header><h1>"Beating the Bounds"</h1></header>
      <WalkPanel/>
    </section>
    <tooltips.Tooltips/>
  </main>
}

view WalkMap() {
  live (country, walk) = (session.country, session.outing)

  <div class="sheet">
    <svg viewBox="0 0 {map_width} {map_height}" role="img" aria-label="The parish">
      <Countryside land={@country} generation={@walk.generation} border={@walk.border}/>
      <Scenery
        land={@country}
        generation={@walk.generation}
        except={@walk.stops.map(it => it.landmark.id)}
      />
      <Holdings land={@country} border={@walk.border}/>
      <Stops/>
    </svg>
    <svg class="overlay" viewBox="0 0 {map_width} {map_height}" aria-hidden="true"><Walkers/></svg>
  </div>
}
