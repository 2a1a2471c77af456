// The keys that work during a walk.
import browser
import widgets/shortcuts { Command }
import ./marching
import ./placing
import ./session

pub type Order =
  | strike
  | strike_with_buns
  | halt_or_walk_on
  | next
  | back
  | take_back
  | set_stone
  | nudge(east: Int, south: Int)
  | cancel

// These need no landmark to strike.
const standing_commands: List<Command<Order>> = [
  Command { id: Order.take_back, label: "Take back the latest strike", keys: "u" },
  Command { id: Order.set_stone, label: "Set a stone", keys: "s" },
]

const strike_commands: List<Command<Order>> = [
  Command { id: Order.strike, label: "Strike the landmark", keys: "space" },
  Command { id: Order.strike_with_buns, label: "Strike it with buns", keys: "b" },
]

pub const commands = strike_commands
  + [
    Command { id: Order.halt_or_walk_on, label: "Halt, or walk on", keys: "h" },
    Command { id: Order.next, label: "Go to the next landmark", keys: "right" },
    Command { id: Order.back, label: "Go back a landmark", keys: "left" },
  ]
  + standing_commands

// These take over while a stone's place is being chosen.
const choosing_commands = strike_commands + [
  Command { id: Order.cancel, label: "Cancel", keys: "escape" },
  Command { id: Order.nudge(-1, 0), label: "Move west", keys: "left" },
  Command { id: Order.nudge(1, 0), label: "Move east", keys: "right" },
  Command { id: Order.nudge(0, -1), label: "Move north", keys: "up" },
  Command { id: Order.nudge(0, 1), label: "Move south", keys: "down" },
  Command { id: Order.nudge(-1, 0), label: "Move a little west", keys: "shift+left" },
  Command { id: Order.nudge(1, 0), label: "Move a little east", keys: "shift+right" },
  Command { id: Order.nudge(0, -1), label: "Move a little north", keys: "shift+up" },
  Command { id: Order.nudge(0, 1), label: "Move a little south", keys: "shift+down" },
]

fn commands_now() -> List<Command<Order>> {
  if placing.is_choosing { return choosing_commands }

  // Space is left to "Set out" and "Let 25 years pass" when they take the focus. On the way home, a
  // click may have left that on "Take back", which a doubled Space mustn't press.
  if marching.is_waiting { standing_commands } else { commands }
}

var listener = shortcuts.Listener()

// Whether the player has used Tab since they last used the pointer or one of the keys above.
var is_tabbing = false

pub fn release(event: KeyEvent) {
  if event.key == "Tab" { @is_tabbing = true }
}

pub fn stop_tabbing() { @is_tabbing = false }

fn is_on_a_button() -> Bool { document.query_selector("button:enabled:focus") is not none }

// This is apart from `press` so that the proofs of the page's claims needn't look inside the
// widget.
fn order_for(event: KeyEvent) -> Order? { @listener.press(event, commands_now()) }

pub fn press(event: KeyEvent) {
  if session.stage != :walking { return }

  // The browser would take a repeat for a press of whichever button has had the focus since.
  if event.key == " " and event.repeat { return event.prevent_default() }

  // Space is left to a button that the player has tabbed to, but not one that a click left focused.
  if event.key == " " and @is_tabbing and is_on_a_button() { return }
  order = order_for(event) else return
  stop_tabbing()

  // Only the arrows repeat.
  if event.repeat and order is not :next | :back | :nudge(_, _) { return }
  match order {
    :strike => session.strike_or_set_stone(false)
    :strike_with_buns => session.strike_or_set_stone(true)
    :halt_or_walk_on => marching.halt_or_walk_on()
    :next => marching.go_to_next()
    :back => marching.go_back()
    :take_back => session.take_back()
    :set_stone => session.choose_stone()
    :nudge(east, south) => placing.nudge(east, south, finely: event.shift)
    :cancel => placing.end()
  }
}
