// What the screen shows, and what each key does.
import extra/term_ui as ui
import extra/tui { Frame, Key }
import ./app { App, Command }
import ./cards
import ./hud

fn command_for(key: Key) -> Command? {
  match key {
    :up | :char('w') => :move(:swing(:up))
    :down | :char('s') => :move(:swing(:down))
    :left | :char('a') => :move(:swing(:back))
    :right | :char('d') => :move(:swing(:forward))
    :char('f') => :move(:flip)
    :char(' ') => :move(:twist)
    :char('c') => :move(:fetch_cone)
    :char('n') => :move(:fetch_napkin)
    :char('p' | '?') => :pause
    :tab => :swap
    :enter => :proceed
    else => none
  }
}

// This runs again after every key or timer, so change the state only inside a handler.
pub fn show(edit state: App) {
  ui.with_size((columns, rows) => {
    // The game waits while it can't be seen, and takes no key but Q.
    is_visible = columns >= hud.columns and rows >= hud.rows
    ui.intercept_keys(event => {
      :key(typed, :plain) = event else return false

      // Caps Lock shouldn't cost anyone an ice cream.
      key: Key = if typed is :char(letter) { :char(letter.lower_ascii()) } else { typed }
      if key is :char('q') { ui.quit() }
      if is_visible and command_for(key) is some(command) { state.obey(command) }
      true
    })

    if not is_visible {
      return ui.text("Make the window at least {hud.columns} by {hud.rows}, or press Q to quit.")
    }

    if ui.every("tick", app.tick) { state.tick() }
    ui.canvas((edit frame) => draw_centered(edit frame, state))
  })
}

fn draw_centered(edit frame: Frame, state: App) {
  var screen = Frame.new((hud.columns, hud.rows))
  hud.draw(edit screen, state.day, has_captions: state.screen is :playing)
  match state.screen {
    :title => cards.draw_title(edit screen)
    :paused => cards.draw_pause(edit screen, state.day.visit.mood)
    :playing => if state.day.phase is :closed(_) {
      cards.draw_takings(edit screen, state.day, state.best)
    }
  }

  left = max(frame.columns - hud.columns, 0) / 2
  top = max(frame.rows - hud.rows, 0) / 2
  frame.put_frame(left, top, screen)
}
