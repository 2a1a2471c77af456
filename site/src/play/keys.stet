// The keys that work during a walk.
import widgets/shortcuts { Command }
import ./session

pub type Order = strike | strike_with_buns | halt_or_walk_on | next | back

pub const commands = [
  Command { id: Order.strike, label: "Strike the landmark", keys: "space" },
  Command { id: Order.strike_with_buns, label: "Strike it with buns", keys: "b" },
  Command { id: Order.halt_or_walk_on, label: "Halt, or walk on", keys: "h" },
  Command { id: Order.next, label: "Go to the next landmark", keys: "right" },
  Command { id: Order.back, label: "Go back a landmark", keys: "left" },
]

var listener = shortcuts.Listener()

// Whether the player has used Tab since they last used the pointer or one of the keys above.
var is_tabbing = false

pub fn release(event: KeyEvent) {
  if event.key == "Tab" { @is_tabbing = true }
}

pub fn stop_tabbing() { @is_tabbing = false }

// This is apart from `press` so that the proofs of the page's claims needn't look inside the
// widget.
fn order_for(event: KeyEvent) -> Order? { @listener.press(event, commands) }

pub fn press(event: KeyEvent) {
  // While there's nothing to strike with, Space is left to press the button that has the focus.
  if not session.has_begun or session.is_past_striking { return }

  // So it is for a button that the player has tabbed to, but not one that a click left focused.
  if event.key == " " and @is_tabbing and not event.target_is_self { return }
  order = order_for(event) else return
  stop_tabbing()
  match order {
    // A key that's held down would otherwise spend a strike on every landmark that went by.
    :strike | :strike_with_buns if event.repeat => {}
    :strike => session.strike(false)
    :strike_with_buns => session.strike(true)
    :halt_or_walk_on => session.halt_or_walk_on()
    :next => session.go_to_next()
    :back => session.go_back()
  }
}
