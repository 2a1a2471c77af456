// The panel that tells what became of a walk's spots, its children and the holdings.
import ../play/chronicle { fate_in_words, life_in_words, passages }
import ../play/current
import ../play/session
import ../rules/landmarks { year_of }
import ../rules/parishes { transfers }
import ../rules/walk { Walk }

pub view ReckoningPanel() {
  past = current.game.past.last() else return

  <div class="leaf" tabindex="0">
    <h2>
      "{year_of(past.generation + 1)}: {current.walk.border.size} of {past.strikes.size.with_noun("spot", "spots")} remembered"
    </h2>
    if current.game.is_lost() {
      <p class="lost">
        "That's too few to enclose any land, so the neighbours share out the parish."
      </p>
    }
    <Spots walk={past}/>
    <h3>"The holdings"</h3>
    <Changes walk={past}/>
    <h3>"The children"</h3>
    <p class="lives">
      for child in past.children {
        <span class.lost={not child.will_remember}>"{child.name} {life_in_words(child)}."</span>
        " "
      }
    </p>
  </div>
  <footer>
    <button class="primary big" autofocus on.click={session.close_reckoning()}>
      if current.game.is_over() { "See the final map" } else { "Gather the children" }
    </button>
  </footer>
}

view Spots(walk: Walk) {
  <ol class="spots">
    for order, strike in walk.strikes {
      <li class={walk.fate(strike).name} style.animation-delay="{order * 250}ms">
        <b>{walk.spot(strike).landmark.name}</b>
        " {fate_in_words(walk, strike)}"
      </li>
    }
  </ol>
}

view Changes(walk: Walk) {
  live changes = transfers(current.land.holdings, walk.border, current.walk.border)

  <ul class="changes">
    for passage in passages(current.land, @changes) {
      <li class.returned={passage.is_return}><b>"{passage.heading}: "</b>"{passage.holdings}."</li>
    }
    if @changes.is_empty() { <li>"Nothing has changed parishes."</li> }
  </ul>
}
