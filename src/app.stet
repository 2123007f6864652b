// What the player can ask for, and the state that outlasts a day. This module knows nothing about
// the screen.
import random
import ./customers { Customer }
import ./day { Day }
import ./line { has_swapped }
import ./visit { Move }

pub const tick = 40ms

// `proceed` is whatever comes next, such as opening the stall or serving the scoop.
pub type Command = move(Move) | proceed | swap | pause

pub type Screen = title | playing | paused

pub type App {
  pub readonly day: Day,
  pub readonly screen: Screen = :title,
  // The most tips from an earlier day since the program started.
  pub readonly best: Int? = none,
  rng: random.Rng,
}
  // The best is never forgotten or lowered.
  claim every method {
    if old @best is some(before) { @best is some(now) and now >= before }
  }

pub fn App.new(seed: Int) -> App {
  claim result.day.line.guests.map(guest => guest.customer) == Customer.all

  App { day: Day.new(seed), rng: random.new(seed) }
}

pub fn App.tick(edit self) {
  claim never panics
  claim terminates

  // The day gets one tick, and stands still behind the title or a pause.
  claim identical(@day, if @screen is :playing { day_after_tick(old @day) } else { old @day })
  claim @screen == old @screen and @best == old @best

  if @screen is :playing { @day.tick() }
}

// Only for the claim on `tick`, which can't call a method that edits.
fn day_after_tick(take day: Day) -> Day {
  day.tick()
  day
}

pub fn App.obey(edit self, command: Command) {
  claim never panics
  claim terminates

  // **The takings stay up.** Until Enter begins another day, a key leaves no mark on this one, so
  // it can't hurry them or be remembered. Only a tick brings them up.
  claim if (old @day).phase is :closed(_) {
    begins_day(old self, command) or identical(@day, old @day)
  } else {
    @day.phase is not :closed(_)
  }

  // A day's tips are weighed against the best as the next day begins, and at no other time.
  claim if begins_day(old self, command) {
    @best == max(old @best else 0, (old @day).tips()) and @day.receipts.is_empty()
  } else {
    @best == old @best and @day.receipts == (old @day).receipts
  }

  // A new day forgets all that anyone watched.
  claim if begins_day(old self, command) {
    every guest in @day.line.guests { guest.watched.is_empty() }
  }

  // Short of beginning another day, no key scores, or moves the hand or a cone. Only Tab touches
  // the line, and it brings the other customer up just as they would start.
  claim if (old @day).phase is not :closed(_) {
    (before, after) = ((old @day).visit, @day.visit)
    after.cones == before.cones
      and if command is :swap and tab_works(old self) {
        has_swapped((old @day).line, @day.line)
          and after.mood == @day.line.at_stall().mood()
          and after.reach.hand.at == before.reach.hand.at
      } else {
        @day.line == (old @day).line and after.mood == before.mood and after.reach == before.reach
      }
  }

  claim if command is :swap and not tab_works(old self) { identical(self, old self) }

  // Enter always gets the game going.
  claim if command is :proceed { @screen is :playing }
  claim if command is :proceed and old @screen is :playing and (old @day).phase is :greeting(_) {
    @day.phase is :teasing
  }

  if @screen is not :playing {
    if command is :proceed or (command is :pause and @screen is :paused) { @screen = :playing }
    return
  }

  match command {
    :move(move) => @day.play(move)
    :proceed => @proceed()
    :swap => @day.swap()
    :pause => @screen = :paused
  }
}

// It takes Enter, with no pause to end, once the takings have been up for two seconds.
spec fn begins_day(app: App, command: Command) -> Bool {
  command is :proceed and app.screen is :playing and app.day.phase is :closed(ticks) and ticks >= 50
}

// The game is waiting for Enter to begin a turn, for someone who isn't last and doesn't insist.
spec fn tab_works(app: App) -> Bool {
  app.screen is :playing
    and app.day.phase is :greeting(_)
    and app.day.line.turn < 5
    and not app.day.line.is_insisting()
}

// **Pressing Tab twice leaves the game as it was,** from any state.
pub fn two_swaps_cancel(start: App) -> ProofOnly<Bool> {
  claim result

  var app = start
  app.obey(:swap)
  app.obey(:swap)
  proof_only(identical(app, start))
}

fn App.proceed(edit self) {
  match @day.phase {
    :greeting(_) => @day.begin_teasing()
    :teasing => @day.play(:offer)
    :farewell(_) => {}
    :closed(_) => if @day.is_over() {
      @best = max(@best else 0, @day.tips())
      @day = Day.new(@rng.below(Int.max_value()), is_shuffled: true)
    }
  }
}
