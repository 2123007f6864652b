import random
import ./customers { Customer }
import ./game_helpers { first_day, see_off, serve, turn_of }
import ./geometry { Point }
import ./player_helpers { Player, meter }
import ./tricks { Trick }
import ./visit { Visit }
import ./wait_helpers { play_until, steps_until, wait, wait_until }

test "the screen shows the customer, the cones and the keys" {
  var player = Player.new(turn_of(:granny))
  screen = player.screen()
  expect screen.contains("1/6 Granny Nermin  reacts in 800 ms") and screen.contains("Tip now ₺4")
  expect screen.contains("stack 18") and screen.contains("paddle 2") and screen.contains("Q quit")
}

// Runs the clock in steps that are much finer than a tick, and returns how long it took.
fn time_until(edit player: Player, is_done: fn(Visit) -> Bool) -> Duration {
  10ms * steps_until(
    edit player,
    now => is_done(now.state.day.visit),
    (edit now) => now.run_clock(10ms),
    limit: 200,
  )
}

test "by the clock, a customer takes as long to react as the screen says" {
  (customer, delay) = each(
    (Customer.granny, 800ms),
    (Customer.tourist, 680ms),
    (Customer.child, 560ms),
    (Customer.banker, 480ms),
    (Customer.critic, 400ms),
    (Customer.keeper, 320ms),
  )
  var player = Player.new(turn_of(customer))
  expect player.screen().contains("{customer.title}  reacts in {delay.ms()} ms")
  start = player.state.day.visit.paddle.tip
  player.press("w")
  _ = time_until(edit player, now => now.paddle.tip != start)
  moved = player.state.day.visit.paddle.tip
  expect time_until(edit player, now => now.reach.hand.target?.tip == moved) == delay
}

test "keys don't hurry the clock" {
  var player = Player.new(turn_of(:granny))
  for _ in 0..25 {
    player.press("wsx")
    wait(edit player, 1)
  }

  expect player.state.day.visit.mood.patience == Customer.granny.patience - 25
}

test "each dodge key earns its trick" {
  (keys, title) = each(
    ("\x1b[A", "Sky high"),
    ("\x1b[B", "Limbo"),
    ("\x1b[D", "Reel in"),
    ("\x1b[C", "Nose tickler"),
    ("w", "Sky high"),
    ("s", "Limbo"),
    ("a", "Reel in"),
    ("D", "Nose tickler"),
    ("f", "Somersault"),
  )
  var player = Player.new(turn_of(:granny))
  wait_until(edit player, now => now.state.day.visit.reach.hand.pose is :lunging(_))
  player.press(keys)
  wait(edit player, 10)
  expect player.screen().contains("✓{title}")
}

test "C, N, Space and Enter fetch, wrap, twist and serve" {
  var player = Player.new(turn_of(:granny))
  expect player.screen().contains("♥Just a napkin")
  player.press("cn")
  wait_until(edit player, now => now.state.day.visit.is_held())
  player.press(" ")
  wait(edit player, 1)
  expect player.screen().contains("✓Just a napkin") and player.screen().contains("paddle 3")
  player.press("\r")
  wait_until(edit player, now => now.state.day.phase is :farewell(_))
  expect player.screen().contains("Tip jar ₺13") and player.screen().contains("hands 3")
}

test "the game waits while the window is too small" {
  var player = Player.new(turn_of(:granny))
  player.resize(each((79, 24), (80, 23)))
  expect player.screen().contains("at least 80 by 24")
  before = player.state.day.visit
  wait(edit player, 50)
  expect player.state.day.visit == before
  player.resize((120, 40))
  wait(edit player, 5)
  expect player.state.day.visit != before and player.screen().contains("Granny")
}

test "the game's keys do nothing while the window is too small" {
  var player = Player.new(turn_of(:granny))
  player.resize((79, 24))
  before = player.state.day.visit
  player.press(each("w", "f", " ", "c", "n", "p", "\r"))
  expect player.state.day.visit == before and player.state.screen is :playing
  player.resize((80, 24))
  player.press("f")
  expect player.state.day.visit.paddle.is_flipped
}

test "the title card comes first, and Enter opens the stall" {
  var player = Player.new(App.new(1))
  player.press("pwf c\t")
  expect player.screen().contains("ALMOST YOUR ICE CREAM")
  expect player.screen().contains("The next in line watches")
  player.press("\r")
  expect player.screen().contains("Be gentle, dear.")
}

test "a pause lists the tricks, and nothing moves during it" {
  var player = Player.new(turn_of(:granny))
  wait(edit player, 10)
  player.press(each("p", "?"))
  before = player.state.day.visit
  player.press("wf c")
  wait(edit player, 20)
  screen = player.screen()
  expect Trick.all.all(trick => screen.contains(trick.recipe))
  player.press(each("p", "\r"))
  expect player.state.day.visit == before and not player.screen().contains("PAUSED")
}

test "the counts and the meters follow the play" {
  var player = Player.new(turn_of(:banker))
  player.press(" ")
  wait_until(edit player.state, now => now.day.visit.is_held())
  player.press(" ")
  wait(edit player, 1)
  screen = player.screen()
  for count in ["stack 12", "paddle 0", "hands 7", "ground 1"] {
    expect screen.contains("█{count}█")
  }

  expect player.state.day.visit.mood.delight == 28
  expect screen.contains("Delight {meter(6)}") and screen.contains("Tip now ₺28")
  wait_until(edit player.state, now => now.day.visit.mood.patience == 65)
  later = player.screen()
  expect later.contains("Patience {meter(4)}")
  expect later.contains("█hands 6█") and later.contains("█ground 2█")
}

test "a whole day of random keys can be played and drawn" (seed: u32) {
  set_time_limit(120s)
  var player = Player.new(turn_of(:granny)), rng = random.new(seed)
  keys = ["w", "s", "a", "d", "d", "f", " ", " ", "c", "n", "p", "\r", "\t"]
  while player.state.day.phase is not :closed(_) {
    player.press(keys[rng.below(keys.size)])
    wait(edit player.state, rng.below(40))
  }

  expect player.screen().contains("Q quit")
}

test "Q quits at any size" {
  var player = Player.new(App.new(1), size: each((80, 24), (1, 1), (0, 0)))
  player.press(each("q", "Q"))
  expect player.session.has_quit()
}

test "a Dunce cap is taken back by a paddle that has been flipped upright, bare or not" {
  (keys, on_paddle, on_ground) = each((" f", 1, 1), ("f", 2, 0))
  var player = Player.new(first_day(), "\r{keys}")
  expect player.twist_free().contains("Dunce cap! +16")
  player.let_paddle_stop()
  player.press("fd")
  screen = player.let_cone_go()
  expect screen.contains("Take-back! +16") and player.delight() == 42
  expect screen.contains("paddle {on_paddle}") and screen.contains("ground {on_ground}")
  expect serve(edit player.state) == 16
}

test "a cone is taken back at its mouth, and not from below its point" {
  (keys, delight, on_ground) = each(("fssd", 26, 2), ("fd", 42, 1))
  var player = Player.new(first_day(), "\r w")
  expect player.twist_free().contains("Scoop thief! +16")
  player.let_paddle_stop()
  player.press(keys)
  screen = player.let_cone_go()
  expect screen.contains("Take-back! +16") == (delight == 42)
  expect player.delight() == delight and screen.contains("ground {on_ground}")
}

test "an offer picks up a Dunce cap, for no points" {
  var player = Player.new(first_day(), "\rdf")
  expect player.twist_free().contains("Dunce cap! +16")
  player.let_paddle_stop()
  player.press("\r")
  screen = player.let_cone_go()
  expect screen.contains("paddle 2") and screen.contains("ground 0")
  expect screen.contains("Dunce cap! +16") and not screen.contains("Take-back!")
  expect see_off(edit player.state) == 10 and player.state.day.receipts[0].ending is :served
  expect player.state.day.receipts[0].different_tricks == 1
}

test "nudging an offer forward leaves it standing, whenever and however often" {
  (first, last) = each((0, 0), (12, 12), (13, 13), (0, 500))
  var player = Player.new(first_day(), "\r\r"), ticks = 0
  play_until(
    edit player,
    now => now.state.day.phase is not :teasing,
    (edit now) => {
      if first <= ticks <= last { now.press("\x1b[C") }
      ticks += 1
    },
  )

  expect player.screen().contains("Served! Tip ₺4")
}

test "a swing back still withdraws an offer" {
  var player = Player.new(first_day(), "\r\r\x1b[D")
  player.wait_to_see("Snatched! Half tip ₺2")
  expect see_off(edit player.state) == 2
}

test "an offer gets its cues, and a dodge at NOW! is a False promise" {
  var player = Player.new(first_day(grannys_favorite: :false_promise), "\r\r")
  player.wait_to_see("ready")
  player.wait_to_see("NOW!")
  expect player.screen().contains("Hold still to serve, or dodge the lunge for a False promise.")
  player.press("w")
  player.wait_to_see("False promise! +28")
  player.press("\r")
  expect player.screen().contains("Hold still, and let them take it.")
}

test "an offer that's left standing gives both choices, and is served with no TWIST!" {
  var player = Player.new(first_day(grannys_favorite: :false_promise), "\r\r")
  play_until(
    edit player,
    now => now.state.day.phase is not :teasing,
    (edit now) => {
      screen = now.screen()
      expect screen.contains("Hold still to serve, or dodge") and not screen.contains("TWIST!")
    },
  )

  expect player.screen().contains("Served! Tip ₺4") and not player.screen().contains("TWIST!")
}

test "the advice passes over a Take-back while the paddle is full" {
  var player = Player.new(first_day(), "\r")
  _ = player.twist_free()
  expect player.advice().starts_with("Take-back")
  player.press("cc")
  player.wait_to_see("paddle 3")
  expect player.state.day.visit.cones.in_hand == 1
  play_until(
    edit player,
    now => now.state.day.visit.cones.in_hand == 0,
    (edit now) => { expect now.advice().starts_with("♥ Ding dong") },
  )
}

test "the advice passes over a favorite Empty cone once the day has just one cone" {
  var player = Player.new(first_day(grannys_favorite: :empty_cone), "\raa")
  for (in_stack, advice) in [(1, "♥ Empty cone"), (0, "Sky high")] {
    while player.state.day.visit.cones.on_ground.size < 19 - in_stack {
      before = player.state.day.visit.cones.on_paddle
      player.press(if before > 1 { " " } else { "c" })
      wait_until(edit player.state, now => now.day.visit.cones.on_paddle != before)
    }

    player.press("dd")
    screen = player.screen()
    expect screen.contains("stack {in_stack}█") and screen.contains("paddle 1")
    expect player.advice().starts_with(advice)
    player.press("aa")
  }
}

test "the advice passes over a Sky high from the top row" {
  var player = Player.new(first_day(), "\raw")
  expect player.dodge("a", lead: 10).contains("Ding dong! +28")
  player.press("d")
  expect player.advice().starts_with("Limbo")
  player.press("s")
  expect player.advice().starts_with("Sky high")
}

test "a cone that's caught as it passes the middle row is drawn back along that row" {
  var player = Player.new(first_day(), "\r")
  player.wait_to_see("NOW!")
  player.press("w")
  expect player.dodge("ss", lead: 2).contains("TWIST!")
  expect player.twist_free().contains("Empty cone! +12")
  player.let_paddle_stop()
  expect player.state.day.visit.paddle.tip == Point { x: 37, y: 16 }
  player.press("d")
  expect player.let_cone_go().contains("Take-back! +16") and player.delight() == 38
}
