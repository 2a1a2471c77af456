// The keys that work during a walk.
import widgets/shortcuts { Command }
import ./session

pub type Order = strike | strike_with_buns | halt_or_walk_on | next | back

pub const commands = [
  Command { id: Order.strike, label: "Strike the landmark", keys: "space" },
  Command { id: Order.strike_with_buns, label: "Strike it with buns", keys: "b" },
  Command { id: Order.halt_or_walk_on, label: "Halt, or walk on", keys: "h" },
  Command { id: Order.next, label: "Go to the next landmark", keys: "right" },
  Command { id: Order.back, label: "Go back a landmark", keys: "left" },
]

var listener = shortcuts.Listener()

// This is apart from `press` so that the proofs of the page's claims needn't look inside the
// widget.
fn order_for(event: KeyEvent) -> Order? { @listener.press(event, commands) }

pub fn press(event: KeyEvent) {
  // While there's nothing to strike with, Space is left to press the button that has the focus.
  if not session.has_begun or session.outing.strikes_left() == 0 { return }
  order = order_for(event) else return
  match order {
    // A key that's held down would otherwise spend a strike on every landmark that went by.
    :strike | :strike_with_buns if event.repeat => {}
    :strike => session.strike(false)
    :strike_with_buns => session.strike(true)
    :halt_or_walk_on => session.halt_or_walk_on()
    :next => session.go_to_next()
    :back => session.go_back()
  }
}
