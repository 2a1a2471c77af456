// The panel beside the map during a walk.
import ../land/land { holding_count }
import ../map/stops { rating }
import ../play/chronicle { objection_in_words }
import ../play/current
import ../play/marching
import ../play/placing
import ../play/preview
import ../rules/geometry { fewest_corners }
import ../rules/landmarks { last_generation, year_of }
import ../rules/survey { count_in_place }
import ../rules/walk {
  Spot, furthest_from_border, most_stones, most_strikes, objections, stone_name,
}
import ./controls { Controls }
import ./lifespans { Lifespans }
import ./scene { Scene }

pub view WalkPanel() {
  <div class="leaf" class.opening={marching.phase == :gathering}>
    <Scene/>
    if placing.is_choosing {
      <Choosing/>
    } else if preview.spot is some(spot) {
      <h2>{spot.landmark.name}</h2>
      <Odds spot={spot}/>
      <LateStart/>
      <Children/>
      if current.walk.strikes.is_empty() { <Hint/> } else { <Forecast/> }
    } else if marching.phase is :homeward(_) {
      <Homecoming/>
    } else {
      <Gathering/>
    }
  </div>
  <footer>
    <Controls/>
  </footer>
}

view Gathering() {
  <h2>"Rogation week, {year_of(current.walk.generation)}"</h2>
  if current.walk.generation == 0 {
    <p>
      "{current.land.name_of(:home)} has no map, so its children are walked round the border to learn it. "
      <b>"Strike up to {most_strikes} landmarks"</b>
      " as you pass. The next generation will draw the border straight between those that it remembers."
    </p>
    <p>
      <span>
        "Keep every cottage, well and field in its own parish until {year_of(last_generation)}."
      </span>
      " You can also "
      <strong>"set {most_stones} stones"</strong>
      ", to make corners of your own."
    </p>
    <Lifespans/>
  } else {
    <p>
      "These children know nothing of the old spots. Whatever isn't struck again will be forgotten."
    </p>
    <Children/>
  }
}

view Choosing() {
  <header class="choosing">
    <h2>{stone_name(current.walk.generation)}</h2>
    <span role="status">
      if placing.place is some(at) { "at {at.x},{at.y}" }
    </span>
  </header>
  <div class="objections warning-text" role="status">
    if placing.place is some(at) {
      for index, objection in objections(current.land, current.walk, at) key index {
        <p>{objection_in_words(objection)}</p>
      }
    }
  </div>
  if preview.spot is some(spot) {
    <Odds spot={spot}/>
    <LateStart/>
    <Children/>
    <Forecast/>
  } else {
    <p>
      "A stone can go on the lit ground, up to {furthest_from_border} units from the border. "
      "Press or drag on the map, or use the arrows. Shift or Fine makes their steps small."
    </p>
    <p class="hint">"Nothing is spent until you strike it."</p>
  }
}

view Homecoming() {
  live struck = current.walk.strikes.size

  <h2>"The walk is done"</h2>
  <p>"You struck {@struck.with_noun("spot", "spots")}."</p>
  if @struck < fewest_corners {
    <p class="warning-text">
      "With fewer than {fewest_corners}, the neighbours will share out the parish."
      if marching.can_go_back { " You can still go back and strike more." }
    </p>
  } else {
    <Forecast/>
  }
}

// The last landmarks of a walk lie just behind its start, and are easily mistaken for the first.
view LateStart() {
  live passed = preview.stop_in_hand else 0

  if current.walk.strikes.is_empty() and @passed > preview.walk.stops.size / 2 {
    <p class="warning-text">
      "A first strike here gives up the {@passed} landmarks before it. The walk begins at the flag."
    </p>
  }
}

view Hint() {
  <p class="hint">
    "The number by each landmark is its chance of surviving. Press one to hurry there, and press it again to strike."
  </p>
}

view Forecast() {
  live count = count_in_place(current.land, preview.forecast.line)

  <p class="forecast">
    "If the pencilled line holds, "
    <b>"{@count} of {holding_count}"</b>
    " will be in their old parishes."
  </p>
}

view Odds(spot: Spot) {
  <dl class="sum">
    <div><dt>"still there"</dt><dd>"{spot.landmark.kind.odds}%"</dd></div>
    <div><dt>"recalled"</dt><dd>"{spot.recall_odds()}%"</dd></div>
    <div class={rating(spot.odds())}><dt>"survives"</dt><dd>"{spot.odds()}%"</dd></div>
  </dl>
}

view Children() {
  live along = preview.walk.stops.get(preview.stop_in_hand else -1)?.along else 0

  <ul class="children" aria-label="The children, and the chance that each will remember">
    for child in current.walk.children {
      pastime = if preview.is_away(child) { child.pastime_at(@along) } else { none }
      <li class="child-{child.prospect.name}" class.away={pastime is not none}>
        <b>{child.name}</b>
        <span>{pastime?.label else child.prospect.label}</span>
        <span class="chance">
          if pastime is none { "{child.prospect.odds}%" } else { "away" }
        </span>
      </li>
    }
  </ul>
}
