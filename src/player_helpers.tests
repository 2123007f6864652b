// Helpers for tests that press keys and read the screen. A Session runs the view with no terminal.
//
// To wait as a player would, with the clock running and every tick drawn, wait on the Player. To
// skip ahead without drawing, wait on its `state`.
import extra/term_ui as ui
import extra/tui { Frame, Style }
import ./app { App }
import ./view
import ./wait_helpers { Ticking, wait, wait_until }

pub data Player { state: App, session: ui.Session }

pub Player is Ticking {
  fn pass_tick(edit self) { @run_clock(app.tick) }
}

// A player who has sat down at this game, and pressed these keys.
pub fn Player.new(take state: App, keys: Str = "", size: (Int, Int) = (80, 24)) -> Player {
  var player = Player { state, session: ui.Session.new(size) }
  _ = player.render()
  player.press(keys)
  player
}

// The view takes in any keys and timers as it's drawn.
fn Player.render(edit self) -> Frame {
  Player { state, session } = edit self
  session.render((edit provider) => with ui.View = edit provider { view.show(edit state) })
}

pub fn Player.press(edit self, keys: Str) {
  @session.send_keys(keys)
  _ = @render()
}

pub fn Player.resize(edit self, size: (Int, Int)) {
  @session.resize(size)
  _ = @render()
}

pub fn Player.run_clock(edit self, time: Duration) {
  @session.advance(time)
  _ = @render()
}

pub fn Player.frame(self) -> Frame {
  var onlooker = copy self
  onlooker.render()
}

pub fn Player.screen(self) -> Text { @frame().text() }

// The style of the first place on this row that shows the text.
pub fn Player.style_of(self, row: Int, text: Str) -> Style {
  run = @frame().runs()[row].first_where(run => run.text.contains(text))
  run?.style else panic("row {row} doesn't show {text}")
}

pub fn Player.advice(self) -> Text { @screen().lines()[22] }

pub fn Player.delight(self) -> Int { @state.day.visit.mood.delight }

// How a meter looks with this many of its twenty cells filled.
pub fn meter(filled: Int) -> Text { "█".repeat(filled) + "░".repeat(20 - filled) }

pub fn Player.wait_to_see(edit self, text: Str) {
  wait_until(edit self, now => now.screen().contains(text))
}

// Presses the keys `lead` ticks before the hand next closes, and returns the screen once it has.
pub fn Player.dodge(edit self, keys: Str, lead: Size) -> Text {
  wait_until(edit @state, now => now.day.visit.reach.hand.pose == :lunging(lead))
  @press(keys)
  wait(edit self, lead)
  @screen()
}

// Lets the hand catch the cones, twists out of it, and returns the screen.
pub fn Player.twist_free(edit self) -> Text {
  wait_until(edit @state, now => now.day.visit.is_held())
  @press(" ")
  wait(edit self, 1)
  @screen()
}

// Twists spare cones off, and fetches more, until the paddle has one and the stack has this many.
// The paddle has to be out of reach.
pub fn Player.waste_cones(edit self, down_to: Int) {
  while @state.day.visit.cones.on_ground.size < 19 - down_to {
    before = @state.day.visit.cones.on_paddle
    @press(if before > 1 { " " } else { "c" })
    wait_until(edit @state, now => now.day.visit.cones.on_paddle != before)
  }
}

// Dodges with each key in turn. The first few are close shaves.
pub fn Player.dodge_each(edit self, keys: Str, close_shaves: Int) {
  for i, key in keys.char_list() {
    _ = @dodge("{key}", lead: if i < close_shaves { 1 } else { 5 })
  }
}
