// The dialog for choosing a parish.
import icons { Icon }
import router
import widgets/dialog
import ../land/land { Land, holding_count }
import ../map/paths
import ../play/current
import ../play/ledger { county, highest_parish }
import ../play/saving
import ../play/session
import ../rules/game { replay }
import ../rules/geometry { map_height, map_width }
import ../rules/landmarks { year_of }

// After the county's come the other parishes that have been begun, latest first. Each card has to
// make its land and replay its game, so they're shown this many at a time.
const others_at_a_time = 6

pub view County(on.close) {
  var most_others = others_at_a_time
  live others = saving.records.begun().filter(number => not county.has(number)).reversed()

  fn visit_at_random() {
    router.push("?parish={1 + Random.below(highest_parish)}")
    on.close()
  }

  fn start_again() {
    if await session.start_again() { await on.close() }
  }

  <dialog.Dialog class="county" aria-label="Parishes" on.close={on.close()}>
    <header>
      <h2>"Choose a parish"</h2>
      <button class="ghost icon" aria-label="Close" on.click={on.close()}>
        <Icon name={icons.x}/>
      </button>
    </header>
    <ul>
      for number in county + @others[..min(@others.size, @most_others)] {
        <li><ParishCard number={number} on.choose={on.close()}/></li>
      }
    </ul>
    <footer>
      if @others.size > @most_others {
        <button on.click={@most_others += others_at_a_time}>"Older parishes"</button>
      }
      <button disabled={current.moves.is_empty()} on.click={await start_again()}>
        <Icon name={icons.rotate_ccw}/>"Start this one again"
      </button>
      <button on.click={visit_at_random()}><Icon name={icons.dices}/>"A parish at random"</button>
    </footer>
  </dialog.Dialog>
}

view ParishCard(number: Int, on.choose) {
  live land = Land(number)
  live progress = saving.records.progress(number)
  live played = replay(@land, @progress.moves)

  <a
    href="?parish={number}"
    aria-current={if number == current.parish { "page" }}
    on.click={on.choose()}
  >
    <svg viewBox="0 0 {map_width} {map_height}" aria-hidden="true">
      <path class="ancient-shape" d={paths.ring(@land.ancient_border)}/>
      <path class="present-shape" d={paths.ring(@played.walk.border)}/>
    </svg>
    <b>{@land.name_of(:home)}</b>
    if not @progress.moves.is_empty() and not @played.is_over() {
      <small>"Under way, in {year_of(@played.walk.generation)}"</small>
    } else if @progress.best is none {
      <small>"Not yet walked"</small>
    }
    if @progress.best is some(best) { <small>"Best: {best} of {holding_count}"</small> }
  </a>
}
