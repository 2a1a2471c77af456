// The game that's being played, and all that the player can do to it.
import storage
import widgets/dialog
import ../rules/children { Child }
import ../rules/game { Move }
import ../rules/geometry { Point }
import ../rules/route
import ../rules/walk { Strike }
import ./current
import ./outlook
import ./placing
import ./procession { Procession }
import ./saves
import ./saving
import ./sounds

pub type Stage = walking | reckoning | surveying

table stage_for(is_reckoning: Bool, is_over: Bool) -> Stage {
  true  | _     => :reckoning
  false | true  => :surveying
  false | false => :walking
}

live other_tabs = storage.watch(saves.shared_key, on.outside_change: follow_other_tab())

// After the years pass, the page dwells on what became of the last walk until the player goes on.
var is_reckoning = false

// The walk that's shown. If a stone could go where it's being held, this has it as a stop.
pub live outing = placing.trial?.walk else current.walk

pub var party = resumed_party()

pub live stage = stage_for(@is_reckoning, current.game.is_over())

pub live in_hand = if placing.is_choosing {
  placing.trial?.stop
} else {
  @party.stop_in_hand(@outing)
}

pub live has_begun = @party.heading != :gathering or placing.is_choosing
pub live is_strolling = @party.heading == :strolling
pub live is_homeward = @party.heading == :homeward and not placing.is_choosing
pub live is_home = @party.is_home(@outing)
pub live can_go_back = procession.can_visit(@outing, @party.previous_stop(@outing))
pub live is_past_striking = @is_homeward and not @can_go_back
pub live can_set_stone = @stage == :walking and current.walk.can_set_stone()

pub live can_take_back =
  @stage == :walking and not placing.is_choosing and not @outing.strikes.is_empty()

pub live hoped_for_border = outlook.hoped_for_border(@outing, @in_hand, @is_homeward)

// The strike that was made at the stop in hand, or else a plain one that might be.
pub live strike_in_hand = @in_hand.map(stop => {
  @outing.strikes.first_where(it => it.stop == stop) else Strike { stop }
})

pub live spot_in_hand = @strike_in_hand.map(it => @outing.spot(it))

pub fn is_away(child: Child) -> Bool {
  spot = @spot_in_hand else return false
  not spot.witnesses.any(witness => witness.name == child.name)
}

task follow_address {
  restart on current.parish_in_address

  if current.parish_in_address != current.parish { take_up(current.parish_in_address) }
}

fn follow_other_tab() {
  saving.catch_up()
  if saving.records.progress(current.parish).moves != current.moves { take_up(current.parish) }
}

// Goes on with a parish's game from wherever it was left.
fn take_up(number: Int) {
  placing.end()
  current.load(number)
  @party = resumed_party()
  @is_reckoning = false
}

// Where the game's last move leaves the procession. If that took back a strike, it's at that stop.
fn resumed_party() -> Procession {
  if current.stop_taken_back() is some(stop) { return procession.halted_at(@outing, stop) }
  Procession(@outing)
}

// Makes `made` the game's moves. A frozen tab misses what the others save, so if the game has gone
// on from `seen` elsewhere, this only catches up with it, and returns false.
fn save(seen: [Move], made: [Move]) -> Bool {
  is_accepted = current.record(seen, made)
  if not is_accepted { take_up(current.parish) }
  is_accepted
}

fn make(move: Move) -> Bool { save(current.moves, current.moves + [move]) }

task keep_walking {
  run while not placing.is_choosing and @party.is_moving(@outing)

  var last_frame = await Window.next_frame()
  loop {
    now = await Window.next_frame()

    // A hidden tab gets no frames, so a long gap counts as a short one.
    @party.advance(@outing, min(now - last_frame, 100.0) / 1000.0)
    last_frame = now
  }
}

pub fn can_strike(with_buns: Bool) -> Bool {
  @outing.allows(Strike { stop: @in_hand else return false, with_buns })
}

// Strikes whatever is in hand. If that's a held stone, the same move sets it.
pub fn strike_or_set_stone(with_buns: Bool) {
  stop = @in_hand else return
  if not can_strike(with_buns) { return }
  if placing.place is some(at) { set_stone(at, with_buns) } else { strike(stop, with_buns) }
}

fn strike(stop: Int, with_buns: Bool) {
  if not make(:strike(stop, with_buns)) { return }
  @party.follow_strike(@outing)
  sounds.thwack()
}

fn set_stone(at: Point, with_buns: Bool) {
  placing.end()
  if not make(:set_stone(at.x, at.y, with_buns)) { return }
  @party = resumed_party()
  sounds.thwack()
}

pub fn take_back() {
  if @can_take_back and make(:take_back) { @party = resumed_party() }
}

pub fn choose_stone() {
  if not @can_set_stone { return }
  @party.wait_for_stone()
  placing.begin(route.position(current.walk.border, max(@party.along, 0.0)).rounded())
}

// The first press on a landmark sends the procession there, and the second strikes it.
pub fn press_stop(stop: Int) {
  if placing.is_choosing { return }
  if @in_hand == stop and not @is_strolling { return strike_or_set_stone(false) }
  @party.make_for(@outing, stop)
}

pub fn halt() {
  if @is_strolling { halt_or_walk_on() }
}

pub fn halt_or_walk_on() { @party.halt_or_walk_on() }
pub fn go_to_next() { @party.make_for_next(@outing) }
pub fn go_back() { @party.make_for(@outing, @party.previous_stop(@outing)) }

pub fn pass_years() {
  if not @is_home or not make(:pass_years) { return }
  @party = Procession {}
  @is_reckoning = true
  sounds.toll()
}

pub fn close_reckoning() { @is_reckoning = false }

// Returns false if the player thought better of it, or the game has since gone on in another tab.
pub fn start_again() -> ignorable Bool {
  seen = current.moves
  question = "Start {current.land.name_of(:home)} again?"
  detail = "This game's walks will be forgotten."
  is_sure =
    await dialog.confirm(question, detail: detail, accept: "Start again", is_destructive: true)
  if not is_sure or not save(seen, []) { return false }
  take_up(current.parish)
  true
}
