// Helpers for tests that play out a day by the player's commands.
import ./app { App, Command, game_with }
import ./customers { Customer }
import ./day { day_with }
import ./line { line_with }
import ./paddle { Direction }
import ./tricks { Trick }
import ./visit { Visit }
import ./wait_helpers { play_until, wait, wait_until, whole_day, whole_turn }

// The first day, once the stall is open. Everyone's favorite is Ding dong, except perhaps Todd's or
// Granny's. It's built and not drawn, so it doesn't depend on any seed.
pub fn first_day(
  todds_favorite: Trick = :ding_dong,
  grannys_favorite: Trick = :ding_dong,
  rhythm: u8 = 0,
) -> App {
  favorites = [grannys_favorite, todds_favorite, :ding_dong, :ding_dong, :ding_dong, :ding_dong]
  game_with(day_with(line_with(favorites, rhythm)))
}

pub fn begin(edit game: App) {
  if game.day.phase is :greeting(_) { game.obey(:proceed) }
}

// Begins each turn at once, and gives the commands that `seller` picks before each tick.
pub fn sell_until(edit game: App, seller: fn(Visit) -> List<Command>, is_done: fn(App) -> Bool) {
  play_until(edit game, is_done, (edit now) => {
    begin(edit now)
    for command in seller(now.day.visit) { now.obey(command) }
  }, whole_day)
}

// Dodges the next lunge and swings back to the middle. Returns the customer's delight.
pub fn perform(edit game: App, trick: Trick) -> Int {
  (out, home): (Direction, Direction) = match trick {
    :nose_tickler => (:forward, :back)
    :sky_high => (:up, :down)
    :limbo => (:down, :up)
    else => panic("that isn't a plain dodge")
  }

  begin(edit game)
  wait_until(edit game, now => now.day.visit.reach.hand.pose is :lunging(5))
  game.obey(:move(:swing(out)))
  wait(edit game, 5)
  game.obey(:move(:swing(home)))
  expect game.day.visit.mood.tricks.last() == trick
  game.day.visit.mood.delight
}

pub fn draw_back(edit game: App) {
  begin(edit game)
  for _ in 0..3 { game.obey(:move(:swing(:back))) }
}

// Waits until the next customer is at the stall, or it has closed. Returns the last one's tip.
pub fn see_off(edit game: App) -> Int {
  wait_until(edit game, now => now.day.phase is :greeting(_) | :closed(_), whole_turn)
  game.day.receipts.last()?.tip else panic("nobody has had a turn")
}

pub fn serve(edit game: App) -> Int {
  begin(edit game)
  game.obey(:proceed)
  tip = see_off(edit game)
  expect game.day.receipts.last()?.ending == :served
  tip
}

// The patience that the customer would be served with, if the scoop were offered now.
fn patience_if_offered(game: App) -> Int {
  var trial = copy game
  trial.obey(:proceed)
  wait_until(edit trial, now => now.day.phase is :farewell(_))
  trial.day.visit.mood.patience
}

// Stays out of reach until an offer would have them served with this much patience left.
pub fn hold_back(edit game: App, patience: Int) {
  draw_back(edit game)
  wait_until(edit game, now => patience_if_offered(now) == patience, whole_turn)
}

pub fn serve_with(edit game: App, patience: Int) -> Int {
  hold_back(edit game, patience)
  serve(edit game)
}

// Granny has had a Nose tickler, and been served at 20 in a turn of 259 ticks.
pub fn after_tickling_granny() -> App {
  var game = first_day()
  expect perform(edit game, :nose_tickler) == 20
  expect serve_with(edit game, patience: 750 - 259) == 8
  game
}

// This customer's turn has just begun, and everyone before them was served at once.
pub fn turn_of(customer: Customer) -> App {
  var game = App.new(1)
  game.obey(:proceed)
  sell_until(edit game, _ => [:proceed], now => now.day.visit.customer == customer)
  begin(edit game)
  game
}
