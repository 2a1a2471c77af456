// The generations, with how many holdings each has had in their old parishes.
import ../land/land { holding_count }
import ../play/current
import ../play/hindsight
import ../play/session
import ../rules/landmarks { last_generation, year_of }
import ../rules/survey { count_in_place }

pub view Timeline() {
  <div class="timeline">
    <p>"Of {holding_count} holdings, in their old parishes"</p>
    <ol>
      for generation in 0..=last_generation {
        if session.stage == :surveying {
          <li aria-current={if generation == hindsight.generation { "step" }}>
            <button
              class="plain"
              aria-label="Show {year_of(generation)}"
              on.click={hindsight.show(generation)}
            >
              <Tally generation={generation} is_known={true}/>
            </button>
          </li>
        } else {
          <li aria-current={if generation == current.walk.generation { "step" }}>
            <div>
              <Tally generation={generation} is_known={generation <= current.walk.generation}/>
            </div>
          </li>
        }
      }
    </ol>
  </div>
}

view Tally(generation: Int, is_known: Bool) {
  <span>{year_of(generation)}</span>
  if is_known {
    <b>{count_in_place(current.land, current.game.border_in(generation))}</b>
  } else {
    <i aria-hidden="true">"·"</i>
  }
}
