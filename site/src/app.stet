import icons { Icon }
import widgets/dialog
import widgets/tooltips
import ./dialogs/county { County }
import ./dialogs/help { Help }
import ./map/sheets { ReckoningMap, SurveyMap, WalkMap }
import ./map/timeline { Timeline }
import ./panel/apportionment { SurveyPanel }
import ./panel/reckoning { ReckoningPanel }
import ./panel/save_notices { SaveNotices }
import ./panel/walking { WalkPanel }
import ./play/keys
import ./play/ledger { Ledger, goes_on_from }
import ./play/marching
import ./play/saves
import ./play/session
import ./play/sounds

// No control takes a move out of a saved game unless the player has said yes.
claim before Ledger.record(_, _, seen, moves, _) {
  goes_on_from(moves, seen) or dialog.confirm returned true
}

claim never uses Storage.set except [saves.store_unsaved, sounds.toggle]

type Topic = parishes | help

var open_dialog: Topic? = none

fn ask_about(topic: Topic) {
  marching.halt()
  @open_dialog = topic
}

view Page() {
  <main
    class="light"
    on.keydown={keys.press(event)}
    on.keyup={keys.notice_tab(event)}
    on.pointerdown={keys.stop_tabbing()}
  >
    <section class="desk" aria-label="The map">
      match session.stage {
        :walking => <WalkMap/>
        :reckoning => <ReckoningMap/>
        :surveying => <SurveyMap/>
      }
      <Timeline/>
    </section>
    <section class="book" aria-label="The parish book">
      <Masthead/>
      <SaveNotices/>
      match session.stage {
        :walking => <WalkPanel/>
        :reckoning => <ReckoningPanel/>
        :surveying => <SurveyPanel on.move_on={ask_about(:parishes)}/>
      }
    </section>
    if @open_dialog == :parishes { <County on.close={@open_dialog = none}/> }
    if @open_dialog == :help { <Help on.close={@open_dialog = none}/> }
    <dialog.ConfirmDialog/>
    <tooltips.Tooltips popup_class="label"/>
  </main>
}

view Masthead() {
  <header>
    <h1>"Beating the Bounds"</h1>
    <Tool label="Parishes" on.press={ask_about(:parishes)}><Icon name={icons.map}/></Tool>
    <Tool
      label={if sounds.is_muted { "Turn sound on" } else { "Turn sound off" }}
      on.press={sounds.toggle()}
    >
      <Icon name={if sounds.is_muted { icons.volume_x } else { icons.volume_2 }}/>
    </Tool>
    <Tool label="How to play" on.press={ask_about(:help)}><Icon name={icons.circle_help}/></Tool>
  </header>
}

view Tool(label: Str, children: view(), on.press) {
  <button class="ghost icon" aria-label={label} data-tip={label} on.click={on.press()}>
    children()
  </button>
}
