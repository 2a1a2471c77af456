// The keys that work during a walk.
import browser
import widgets/shortcuts { Command }
import ./marching
import ./placing
import ./session

pub type Order =
  | strike
  | strike_with_buns
  | halt_or_walk_on
  | next
  | back
  | take_back
  | set_stone
  | nudge(east: Int, south: Int)
  | cancel

const space = Command { id: Order.strike, label: "Strike the landmark", keys: "space" }
const buns = Command { id: Order.strike_with_buns, label: "Strike it with buns", keys: "b" }

// While the walk is waiting for a button, B, H and the arrows do nothing.
const waiting_commands: List<Command<Order>> = [
  Command { id: Order.take_back, label: "Take back the latest strike", keys: "u" },
  Command { id: Order.set_stone, label: "Set a stone", keys: "s" },
]

const walking_commands: List<Command<Order>> = [
  buns,
  Command { id: Order.halt_or_walk_on, label: "Halt, or walk on", keys: "h" },
  Command { id: Order.next, label: "Go to the next landmark", keys: "right" },
  Command { id: Order.back, label: "Go back a landmark", keys: "left" },
] + waiting_commands

const choosing_commands: List<Command<Order>> = [
  buns,
  Command { id: Order.cancel, label: "Cancel", keys: "escape" },
  Command { id: Order.nudge(-1, 0), label: "Move west", keys: "left" },
  Command { id: Order.nudge(1, 0), label: "Move east", keys: "right" },
  Command { id: Order.nudge(0, -1), label: "Move north", keys: "up" },
  Command { id: Order.nudge(0, 1), label: "Move south", keys: "down" },
  Command { id: Order.nudge(-1, 0), label: "Move a little west", keys: "shift+left" },
  Command { id: Order.nudge(1, 0), label: "Move a little east", keys: "shift+right" },
  Command { id: Order.nudge(0, -1), label: "Move a little north", keys: "shift+up" },
  Command { id: Order.nudge(0, 1), label: "Move a little south", keys: "shift+down" },
]

pub const commands_in_help: List<Command<Order>> = [space] + walking_commands

// Space is left to the browser, which presses the button that has the focus, in just two cases:
//
// - The walk is waiting for "Set out" or "Let 25 years pass", which has taken the focus.
// - The player has tabbed to a button. One that a click left focused doesn't count, or a doubled
//   Space on the way home could press "Take back".
//
// Otherwise it's the key that strikes, even if there's nothing in hand.
fn does_space_strike() -> Bool { not marching.is_waiting and not has_tabbed_to_a_button() }

fn commands_now() -> List<Command<Order>> {
  others = if placing.is_choosing {
    choosing_commands
  } else if marching.is_waiting {
    waiting_commands
  } else {
    walking_commands
  }

  if does_space_strike() { [space] + others } else { others }
}

// Whether the player has used Tab since they last used the pointer or one of the commands above.
var is_tabbing = false

pub fn notice_tab(event: KeyEvent) {
  if event.key == "Tab" { @is_tabbing = true }
}

pub fn stop_tabbing() { @is_tabbing = false }

fn has_tabbed_to_a_button() -> Bool {
  @is_tabbing and document.query_selector("button:enabled:focus") is not none
}

var listener = shortcuts.Listener()

// Takes a key from the browser if it's one of the commands. This is apart from `press` so that the
// proofs of the page's claims needn't look inside the widget.
fn take_order(event: KeyEvent) -> Order? {
  order = try @listener.press(event, commands_now())
  stop_tabbing()
  order
}

pub fn press(event: KeyEvent) {
  if session.stage != :walking { return }
  if event.repeat { return repeat(event) }
  if take_order(event) is some(order) { obey(order, event.shift) }
}

// However long a key is held, it does nothing more unless it's an arrow.
fn repeat(event: KeyEvent) {
  // The browser would take this for a press of whichever button has had the focus since.
  if event.key == " " { return event.prevent_default() }
  order = take_order(event) else return
  if order is :next | :back | :nudge(_, _) { obey(order, event.shift) }
}

fn obey(order: Order, with_shift: Bool) {
  match order {
    :strike => session.strike_or_set_stone(false)
    :strike_with_buns => session.strike_or_set_stone(true)
    :halt_or_walk_on => marching.halt_or_walk_on()
    :next => marching.go_to_next()
    :back => marching.go_back()
    :take_back => session.take_back()
    :set_stone => session.choose_stone()
    :nudge(east, south) => placing.nudge(east, south, finely: with_shift)
    :cancel => placing.end()
  }
}
