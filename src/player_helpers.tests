// Helpers for tests that press keys and read the screen. A Session runs the view with no terminal.
//
// To wait as a player would, with the clock running and every tick drawn, wait on the Player. To
// skip ahead without drawing, wait on its `state`.
import extra/term_ui as ui
import extra/tui { Frame }
import ./app { App }
import ./view
import ./wait_helpers { Ticking, wait, wait_until }

pub data Player { state: App, session: ui.Session }

pub Player is Ticking {
  fn pass_tick(edit self) { @run_clock(app.tick) }
}

// A player who has sat down at this game, and pressed these keys.
pub fn Player.new(take state: App, keys: Str = "", size: (Int, Int) = (80, 24)) -> Player {
  var player = Player { state, session: ui.Session.new(size) }
  _ = player.render()
  player.press(keys)
  player
}

// The view takes in any keys and timers as it's drawn.
fn Player.render(edit self) -> Frame {
  Player { state, session } = edit self
  session.render((edit provider) => with ui.View = edit provider { view.show(edit state) })
}

pub fn Player.press(edit self, keys: Str) {
  @session.send_keys(keys)
  _ = @render()
}

pub fn Player.resize(edit self, size: (Int, Int)) {
  @session.resize(size)
  _ = @render()
}

pub fn Player.run_clock(edit self, time: Duration) {
  @session.advance(time)
  _ = @render()
}

pub fn Player.screen(self) -> Text {
  var onlooker = copy self
  onlooker.render().text()
}

pub fn Player.advice(self) -> Text { @screen().lines()[22] }

pub fn Player.delight(self) -> Int { @state.day.visit.mood.delight }

// How a meter looks with this many of its twenty cells filled.
pub fn meter(filled: Int) -> Text { "█".repeat(filled) + "░".repeat(20 - filled) }

pub fn Player.wait_to_see(edit self, text: Str) {
  wait_until(edit self, now => now.screen().contains(text))
}

// Presses the keys `lead` ticks before the hand next closes, and returns the screen once it has.
pub fn Player.dodge(edit self, keys: Str, lead: Size) -> Text {
  wait_until(edit @state, now => now.day.visit.reach.hand.pose == :lunging(lead))
  @press(keys)
  wait(edit self, lead)
  @screen()
}

// Lets the hand catch the cones, twists out of it, and returns the screen.
pub fn Player.twist_free(edit self) -> Text {
  wait_until(edit @state, now => now.day.visit.is_held())
  @press(" ")
  wait(edit self, 1)
  @screen()
}
