// Helpers for tests that let time pass, in a visit, a day or a whole game. Every wait has a limit,
// so a test fails instead of hanging if what it's waiting for never happens.
import ./app { App }
import ./day { Day }
import ./visit { Visit }

pub trait Ticking { pass_tick(edit self) }

pub Visit is Ticking {
  fn pass_tick(edit self) { @tick() }
}

pub Day is Ticking {
  fn pass_tick(edit self) { @tick() }
}

pub App is Ticking {
  fn pass_tick(edit self) { @tick() }
}

// Limits, in ticks. Most things happen within twenty seconds.
const usual_limit = 500
pub const whole_turn = 5000
pub const whole_day = 20_000

pub fn wait<T: Ticking>(edit state: T, ticks: Int) {
  for _ in 0..ticks { state.pass_tick() }
}

pub fn wait_until<T: Ticking>(edit state: T, is_done: fn(T) -> Bool, limit: Int = usual_limit) {
  _ = steps_until(edit state, is_done, (edit now) => now.pass_tick(), limit)
}

// Waits in the same way, but calls `act` before each tick.
pub fn play_until<T: Ticking>(
  edit state: T,
  is_done: fn(T) -> Bool,
  act: fn(edit T),
  limit: Int = usual_limit,
) {
  _ = steps_until(edit state, is_done, (edit now) => {
    act(edit now)
    now.pass_tick()
  }, limit)
}

// For steps that aren't plain ticks, or that have to be counted. Returns how many it took.
pub fn steps_until<T>(
  edit state: T,
  is_done: fn(T) -> Bool,
  step: fn(edit T),
  limit: Int = usual_limit,
) -> Int {
  for steps in 0..limit {
    if is_done(state) { return steps }
    step(edit state)
  }

  panic("it never happened")
}
