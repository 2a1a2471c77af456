// The panel beside the map during a walk.
import icons { Icon }
import ../map/stops { rating }
import ../play/session
import ../rules/walk { Spot, most_buns, most_strikes }

pub view WalkPanel() {
  <div class="leaf">
    if session.spot_in_hand is some(spot) { <Odds spot={spot}/> }
    <Party/>
  </div>
  <footer>
    <Purse/>
    <Controls/>
  </footer>
}

view Odds(spot: Spot) {
  <h2>{spot.landmark.name}</h2>
  <dl class="sum">
    <div><dt>"still there"</dt><dd>"{spot.landmark.kind.odds}%"</dd></div>
    <div><dt>"recalled"</dt><dd>"{spot.recall_odds()}%"</dd></div>
    <div class={rating(spot.odds())}><dt>"survives"</dt><dd>"{spot.odds()}%"</dd></div>
  </dl>
}

view Party() {
  live along = session.outing.stops.get(session.in_hand else -1)?.along else 0

  <ul class="party" aria-label="The children, and the chance that each will remember">
    for child in session.outing.children {
      pastime = if session.is_away(child) { child.pastime_at(@along) } else { none }
      <li class="child-{child.prospect.name}" class.away={pastime is not none}>
        <b>{child.name}</b>
        <span>{pastime?.label else child.prospect.label}</span>
        <span class="chance">
          if pastime is none { "{child.prospect.odds}%" } else { "away" }
        </span>
      </li>
    }
  </ul>
}

view Purse() {
  live (strikes, buns) = (session.outing.strikes_left(), session.outing.buns_left())

  <p class="purse">
    <span>
      for index in 0..most_strikes { <i class="wand" class.spent={index >= @strikes}></i> }
      <span role="status">"{@strikes.with_noun("strike", "strikes")} left"</span>
    </span>
    <span>
      for index in 0..most_buns { <i class="bun" class.spent={index >= @buns}></i> }
      {@buns.with_noun("bun", "buns")}
    </span>
  </p>
}

view Controls() {
  if not session.has_begun {
    <button class="primary big" autofocus on.click={session.halt_or_walk_on()}>"Set out"</button>
  } else {
    <div class="strikes">
      <button
        class="primary big"
        disabled={not session.can_strike(false)}
        on.click={session.strike(false)}
      >
        "Strike"
      </button>
      <button class="big" disabled={not session.can_strike(true)} on.click={session.strike(true)}>
        "With buns"
      </button>
    </div>
    <div class="paces">
      <button disabled={not session.can_go_back} on.click={session.go_back()}>
        <Icon name={icons.chevron_left}/>"Back"
      </button>
      <button disabled={session.is_homeward} on.click={session.halt_or_walk_on()}>
        if session.is_strolling {
          <Icon name={icons.pause}/>"Halt"
        } else {
          <Icon name={icons.play}/>"Walk on"
        }
      </button>
      <button disabled={session.is_homeward} on.click={session.go_to_next()}>
        "Next"<Icon name={icons.chevron_right}/>
      </button>
    </div>
  }
}
