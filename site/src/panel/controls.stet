// The buttons for a walk, and what's left to spend on it.
import icons { Icon }
import ../play/current
import ../play/marching
import ../play/placing
import ../play/preview
import ../play/session
import ../rules/landmarks { generation_years }
import ../rules/walk { Strike, most_buns, most_stones, most_strikes }

pub view Controls() {
  <div class="spending">
    <Purse/>
    if marching.phase is :among_the_stops | :homeward(_) { <TakeBack/> }
  </div>
  if marching.phase == :gathering {
    <div class="setting-out">
      <button
        class="primary big"
        autofocus={marching.is_waiting}
        on.click={marching.halt_or_walk_on()}
      >
        "Set out"
      </button>
      <StoneButton/>
    </div>
  } else {
    <Strikes/>
    if placing.is_choosing { <Nudges/> } else { <Paces/> }
  }
}

view Purse() {
  live (strikes, buns) = (current.walk.strikes_left(), current.walk.buns_left())
  live stones = current.walk.stones_left()

  <p class="purse">
    <span>
      for index in 0..most_strikes { <i class="wand" class.spent={index >= @strikes}></i> }
      <span role="status">"{@strikes.with_noun("strike", "strikes")} left"</span>
    </span>
    <span>
      for index in 0..most_buns { <i class="bun" class.spent={index >= @buns}></i> }
      {@buns.with_noun("bun", "buns")}
    </span>
    <span>
      for index in 0..most_stones { <i class="pillar" class.spent={index >= @stones}></i> }
      <span>{@stones.with_noun("stone", "stones")}</span>
    </span>
  </p>
}

// This is beside the purse that it refills, and in the corner that's furthest from Back.
view TakeBack() {
  <button
    class="take-back"
    aria-keyshortcuts="U"
    disabled={not session.can_take_back}
    on.click={session.take_back()}
  >
    <Icon name={icons.undo_2}/>"Take back"
  </button>
}

view Strikes() {
  if marching.phase is :homeward(has_arrived) {
    // While a strike could still be made, a key that was meant for another button mustn't press
    // this.
    <button
      class="primary big"
      autofocus={marching.is_waiting}
      disabled={not has_arrived}
      on.click={session.pass_years()}
    >
      "Let {generation_years} years pass"
    </button>
  } else {
    <div class="strikes">
      <StrikeButton label="Strike" key_name="Space" with_buns={false}/>
      <StrikeButton label="With buns" key_name="B" with_buns={true}/>
    </div>
  }
}

view StrikeButton(label: Str, key_name: Str, with_buns: Bool) {
  live is_allowed = preview.can_strike(with_buns)

  <button
    class="big"
    class.primary={not with_buns}
    aria-label={label}
    disabled={not @is_allowed}
    on.click={session.strike_or_set_stone(with_buns)}
  >
    <span>
      {label}
      if @is_allowed and preview.stop_in_hand is some(stop) {
        <span class="offer">" {preview.walk.spot(Strike { stop, with_buns }).odds()}%"</span>
      }
    </span>
    <small>{key_name}</small>
  </button>
}

view Paces() {
  live is_homeward = marching.phase is :homeward(_)

  <div class="paces">
    <button disabled={not marching.can_go_back} on.click={marching.go_back()}>
      <Icon name={icons.chevron_left}/>"Back"
    </button>
    <button disabled={@is_homeward} on.click={marching.halt_or_walk_on()}>
      if marching.is_strolling {
        <Icon name={icons.pause}/>"Halt"
      } else {
        <Icon name={icons.play}/>"Walk on"
      }
    </button>
    <button disabled={@is_homeward} on.click={marching.go_to_next()}>
      "Next"<Icon name={icons.chevron_right}/>
    </button>
    <StoneButton/>
  </div>
}

view StoneButton() {
  <button
    aria-keyshortcuts="S"
    disabled={not session.can_set_stone}
    on.click={session.choose_stone()}
  >
    "Set a stone"
  </button>
}

view Nudges() {
  <div class="paces nudges">
    <Nudge way="west" east={-1} south={0}><Icon name={icons.arrow_left}/></Nudge>
    <Nudge way="north" east={0} south={-1}><Icon name={icons.arrow_up}/></Nudge>
    <Nudge way="south" east={0} south={1}><Icon name={icons.arrow_down}/></Nudge>
    <Nudge way="east" east={1} south={0}><Icon name={icons.arrow_right}/></Nudge>
    <button aria-pressed={placing.is_fine} on.click={placing.toggle_fine()}>"Fine"</button>
    <button on.click={placing.end()}>"Cancel"</button>
  </div>
}

view Nudge(way: Str, east: Int, south: Int, children: view()) {
  <button aria-label="Move {way}" on.click={placing.nudge(east, south)}>children()</button>
}
