// Two tabs play in two parishes while storage fills and empties, beside a plain model of what each
// should show. Every game strikes stops 0, 1, 2 and so on, so its number of strikes says it all.
import random { Rng }
import test_tabs { BrowserTab }
import ../player { choose_parish, is_warned, open_parish, open_yarnbury, start_again, strike }

with test_tabs

const parishes = [6, 3]

type Which = first | second

type Step =
  | strike(Which)
  | take_back(Which)
  | start_again(Which)
  | change_parish(Which)
  | reload(Which)
  | fill_storage
  | make_room

fn draw_step(edit rng: Rng) -> Step {
  which = Which.all[rng.below(2)]
  match rng.below(12) {
    0 => :start_again(which)
    1 | 2 => :change_parish(which)
    3 => :reload(which)
    4 => :fill_storage
    5 => :make_room
    6 => :take_back(which)
    else => :strike(which)
  }
}

// `times_saved` counts a parish's saves. An unsaved game has the count that it was played from.
data ModelGame { strikes: Int = 0, times_saved: Int = 0 }
data ModelTab { parish: Int, unsaved: Map<Int, ModelGame> = Map() }
data Model { tabs: List<ModelTab>, saved: Map<Int, ModelGame> = Map(), is_full: Bool = false }

fn Model.saved_in(self, parish: Int) -> ModelGame { @saved.get(parish) else ModelGame {} }

fn Model.shown(self, which: Which) -> ModelGame {
  tab = @tabs[Int(which)]
  tab.unsaved.get(tab.parish) else @saved_in(tab.parish)
}

// If there's room, a move saves each of the tab's games that nobody else has saved meanwhile.
fn Model.play(edit self, which: Which, strikes: Int) {
  game = ModelGame { ..@shown(which), strikes }
  edit tab = @tabs[Int(which)]
  tab.unsaved[tab.parish] = game
  if @is_full { return }
  for parish, unsaved in copy tab.unsaved {
    if unsaved.times_saved == (@saved.get(parish)?.times_saved else 0) {
      @saved[parish] = ModelGame { ..unsaved, times_saved: unsaved.times_saved + 1 }
      _ = tab.unsaved.swap_remove(parish)
    }
  }
}

fn take_step(tabs: [BrowserTab], edit model: Model, step: Step) {
  match step {
    :strike(which) => if model.shown(which).strikes < 8 {
      stop = model.shown(which).strikes
      strike(tabs[Int(which)], stop)
      model.play(which, stop + 1)
    }
    :take_back(which) => {
      tabs[Int(which)].press("u")
      if model.shown(which).strikes > 0 { model.play(which, model.shown(which).strikes - 1) }
    }
    :start_again(which) => if model.shown(which).strikes > 0 {
      start_again(tabs[Int(which)])
      model.play(which, 0)
    }
    :change_parish(which) => {
      edit tab = model.tabs[Int(which)]
      tab.parish = if tab.parish == parishes[0] { parishes[1] } else { parishes[0] }
      choose_parish(tabs[Int(which)], tab.parish)
    }
    :reload(which) => {
      tabs[Int(which)].reload()
      model.tabs[Int(which)].unsaved = Map()
    }
    :fill_storage | :make_room => {
      model.is_full = step == :fill_storage
      for tab in tabs { tab.set_storage_full(model.is_full) }
    }
  }
}

fn shows(tab: BrowserTab, game: ModelGame) -> Bool {
  tab.is_visible("{(8 - game.strikes).with_noun("strike", "strikes")} left")
}

// The first tab starts in parish 6, and the second in parish 3.
fn expect_as_modelled(steps: [Step]) {
  tabs = [open_yarnbury(), open_parish(3)]
  var model = Model { tabs: parishes.map(parish => ModelTab { parish }) }
  for step in steps {
    take_step(tabs, edit model, step)
    for which in Which.all {
      expect shows(tabs[Int(which)], model.shown(which))
      expect is_warned(tabs[Int(which)]) == not model.tabs[Int(which)].unsaved.is_empty()
    }
  }

  for parish in parishes {
    tabs[0].visit("/?parish={parish}")
    expect shows(tabs[0], model.saved_in(parish))
  }
}

const failed_save: List<Step> = [:fill_storage, :strike(:first), :make_room]

// A run takes seconds, so there are a few long ones.
test "whatever follows a failed save, each parish is saved as if it were the only one" {
  set_time_limit(4m)
  var rng = random.new(each(0..10))
  expect_as_modelled(failed_save + List.filled_by(24, _ => draw_step(edit rng)))
}

test "a game that can't be saved over another tab's doesn't stop a different parish from saving" {
  set_time_limit(2m)
  rival: List<Step> = [:change_parish(:second), :strike(:second)]
  expect_as_modelled(failed_save + rival + [:change_parish(:first), :strike(:first)])
}

test "an unsaved game doesn't come back over a fresh start, even one that has been played alike" {
  set_time_limit(2m)
  rival: List<Step> = [:change_parish(:second), :start_again(:second), :strike(:second)]
  expect_as_modelled([Step.strike(:first)] + failed_save + rival + [:strike(:first)])
}
