import icons { Icon }
import widgets/dialog
import widgets/shortcuts { Command }
import widgets/tooltips
import ./dialogs/county { County }
import ./map/sheets { ReckoningMap, SurveyMap, WalkMap }
import ./map/timeline { Timeline }
import ./panel/reckoning { ReckoningPanel }
import ./panel/apportionment { SurveyPanel }
import ./panel/walking { WalkPanel }
import ./play/session
import ./play/sounds

type Order = strike | strike_with_buns | halt_or_walk_on | next | back

const walking_commands = [
  Command { id: Order.strike, label: "Strike the landmark in hand", keys: "space" },
  Command { id: Order.strike_with_buns, label: "Strike it with buns", keys: "b" },
  Command { id: Order.halt_or_walk_on, label: "Halt, or walk on", keys: "h" },
  Command { id: Order.next, label: "Go to the next landmark", keys: "right" },
  Command { id: Order.back, label: "Go back a landmark", keys: "left" },
]

fn obey(order: Order) {
  match order {
    :strike => session.strike(false)
    :strike_with_buns => session.strike(true)
    :halt_or_walk_on => session.halt_or_walk_on()
    :next => session.go_to_next()
    :back => session.go_back()
  }
}

view Page() {
  var listener = shortcuts.Listener()
  var is_choosing_parish = false

  fn choose_parish() {
    session.halt()
    @is_choosing_parish = true
  }

  <main
    class="light"
    on.keydown={
      if session.has_begun and @listener.press(event, walking_commands) is some(order) {
        obey(order)
      }
    }
  >
    <section class="desk" aria-label="The map">
      match session.stage {
        :walking => <WalkMap/>
        :reckoning => <ReckoningMap/>
        :surveying => <SurveyMap/>
      }
      <Timeline/>
    </section>
    <section class="book" aria-label="The parish book">
      <header>
        <h1>"Beating the Bounds"</h1>
        <Tool label="Parishes" on.press={choose_parish()}><Icon name={icons.map}/></Tool>
        <Tool
          label={if sounds.is_muted { "Turn sound on" } else { "Turn sound off" }}
          on.press={sounds.toggle()}
        >
          <Icon name={if sounds.is_muted { icons.volume_x } else { icons.volume_2 }}/>
        </Tool>
      </header>
      match session.stage {
        :walking => <WalkPanel/>
        :reckoning => <ReckoningPanel/>
        :surveying => <SurveyPanel on.move_on={choose_parish()}/>
      }
    </section>
    if @is_choosing_parish { <County on.close={@is_choosing_parish = false}/> }
    <dialog.ConfirmDialog/>
    <tooltips.Tooltips/>
  </main>
}

view Tool(label: Str, children: view(), on.press) {
  <button class="ghost icon" aria-label={label} data-tip={label} on.click={on.press()}>
    children()
  </button>
}
