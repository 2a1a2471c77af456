// The player's moves, and the stage that they bring the page to. Whatever changes the game is here,
// since the procession and any held stone have to follow it.
import storage
import widgets/dialog
import ../rules/game { Move }
import ../rules/geometry { Point }
import ./current
import ./marching
import ./placing
import ./preview
import ./saves
import ./saving
import ./sounds

pub type Stage = walking | reckoning | surveying

table stage_for(is_reckoning: Bool, is_over: Bool) -> Stage {
  true  | _     => :reckoning
  false | true  => :surveying
  false | false => :walking
}

// After the years pass, the page dwells on what became of the last walk until the player goes on.
var is_reckoning = false

pub live stage = stage_for(@is_reckoning, current.game.is_over())
pub live can_set_stone = @stage == :walking and current.walk.can_set_stone()

pub live can_take_back =
  @stage == :walking and not placing.is_choosing and not current.walk.strikes.is_empty()

live other_tabs = storage.watch(saves.shared_key, on.outside_change: follow_other_tab())

fn follow_other_tab() {
  saving.catch_up()
  if saving.records.progress(current.parish).moves != current.moves { take_up(current.parish) }
}

task follow_address {
  restart on current.parish_in_address

  if current.parish_in_address != current.parish { take_up(current.parish_in_address) }
}

// Goes on with a parish's game from wherever it was left.
fn take_up(parish: Int) {
  placing.end()
  current.load(parish)
  marching.return_to_last_move()
  @is_reckoning = false
}

// If the game has gone on in another tab, this only catches up with it, and returns false.
fn make(move: Move) -> Bool {
  is_made = current.record(current.moves, current.moves + [move])
  if not is_made { take_up(current.parish) }
  is_made
}

// Strikes whatever is in hand. If that's a held stone, the same move sets it.
pub fn strike_or_set_stone(with_buns: Bool) {
  stop = preview.stop_in_hand else return
  if not preview.can_strike(with_buns) { return }
  if placing.place is some(at) { set_stone(at, with_buns) } else { strike(stop, with_buns) }
}

fn strike(stop: Int, with_buns: Bool) {
  if not make(:strike(stop, with_buns)) { return }
  marching.follow_strike()
  sounds.thwack()
}

fn set_stone(at: Point, with_buns: Bool) {
  placing.end()
  if not make(:set_stone(at.x, at.y, with_buns)) { return }
  marching.return_to_last_move()
  sounds.thwack()
}

// The first press on a landmark sends the procession there, and the second strikes it.
pub fn press_stop(stop: Int) {
  if placing.is_choosing { return }
  if preview.stop_in_hand == stop and not marching.is_strolling {
    strike_or_set_stone(false)
  } else {
    marching.make_for(stop)
  }
}

pub fn choose_stone() {
  if not @can_set_stone { return }
  marching.wait_for_stone()
  placing.begin(marching.place())
}

pub fn take_back() {
  if @can_take_back and make(:take_back) { marching.return_to_last_move() }
}

pub fn pass_years() {
  if marching.phase != :homeward(true) or not make(:pass_years) { return }
  marching.return_to_last_move()
  @is_reckoning = true
  sounds.toll()
}

pub fn close_reckoning() { @is_reckoning = false }

// Returns false if the player thought better of it, or the game has since gone on in another tab.
pub fn start_again() -> ignorable Bool {
  seen = current.moves
  question = "Start {current.land.name_of(:home)} again?"
  detail = "This game's walks will be forgotten."
  is_sure =
    await dialog.confirm(question, detail: detail, accept: "Start again", is_destructive: true)
  if not is_sure { return false }
  is_started = current.record(seen, [])
  take_up(current.parish)
  is_started
}
