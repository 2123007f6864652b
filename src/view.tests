// The screen, the keys, the clock and the window. Each other subject has a view_*.tests of its own.
import random
import extra/tui { Style }
import ./customers { Customer }
import ./game_helpers { first_day, turn_of }
import ./player_helpers { Player, meter }
import ./tricks { Trick }
import ./visit { Visit }
import ./wait_helpers { steps_until, wait, wait_until }

// Runs the clock in steps that are much finer than a tick, and returns how long it took.
fn time_until(edit player: Player, is_done: fn(Visit) -> Bool) -> Duration {
  10ms * steps_until(
    edit player,
    now => is_done(now.state.day.visit),
    (edit now) => now.run_clock(10ms),
    limit: 200,
  )
}

// ## What the screen shows

test "the title card comes first, and Enter opens the stall" {
  var player = Player.new(App.new(1))
  player.press("pwf c\t")
  expect player.screen().contains("ALMOST YOUR ICE CREAM")
  expect player.screen().contains("The next in line watches")
  player.press("\r")
  expect player.screen().contains("Be gentle, dear.")
}

test "the screen shows the customer, the cones and the keys" {
  var player = Player.new(turn_of(:granny))
  screen = player.screen()
  expect screen.contains("1/6 Granny Nermin  reacts in 800 ms") and screen.contains("Tip now ₺4")
  expect screen.contains("stack 18") and screen.contains("paddle 2") and screen.contains("Q quit")
}

test "the counts and the meters follow the play" {
  var player = Player.new(turn_of(:banker))
  player.press(" ")
  wait_until(edit player.state, now => now.day.visit.is_held())
  player.press(" ")
  wait(edit player, 1)
  screen = player.screen()
  for count in ["stack 12", "paddle 0", "hands 7", "ground 1"] {
    expect screen.contains("█{count}█")
  }

  expect player.state.day.visit.mood.delight == 28
  expect screen.contains("Delight {meter(6)}") and screen.contains("Tip now ₺28")
  wait_until(edit player.state, now => now.day.visit.mood.patience == 65)
  later = player.screen()
  expect later.contains("Patience {meter(4)}")
  expect later.contains("█hands 6█") and later.contains("█ground 2█")
}

test "the stack's count is reversed once it's too few for the line, and no cone means no tip" {
  var player = Player.new(first_day(), "\raa")
  usual = player.style_of(16, "paddle")
  for in_stack in reverse 0..=5 {
    player.waste_cones(down_to: in_stack)
    expect player.style_of(16, "stack {in_stack}") == Style { ..usual, reverse: in_stack < 5 }
  }

  expect not usual.reverse and player.screen().contains("paddle 1")
  player.press("dd")
  expect player.twist_free().contains("Scoop thief!")
  player.wait_to_see("Out of cones! No tip")
  expect player.screen().contains("No cones? Really?") and player.screen().contains("ground 20")
}

test "a pause lists the tricks, and nothing moves during it" {
  var player = Player.new(turn_of(:granny))
  wait(edit player, 10)
  player.press(each("p", "?"))
  before = player.state.day.visit
  player.press("wf c")
  wait(edit player, 20)
  screen = player.screen()
  expect Trick.all.all(trick => screen.contains(trick.recipe))
  player.press(each("p", "\r"))
  expect player.state.day.visit == before and not player.screen().contains("PAUSED")
}

// ## The keys

test "each dodge key earns its trick" {
  (keys, title) = each(
    ("\x1b[A", "Sky high"),
    ("\x1b[B", "Limbo"),
    ("\x1b[D", "Reel in"),
    ("\x1b[C", "Nose tickler"),
    ("w", "Sky high"),
    ("s", "Limbo"),
    ("a", "Reel in"),
    ("D", "Nose tickler"),
    ("f", "Somersault"),
  )
  var player = Player.new(turn_of(:granny))
  wait_until(edit player, now => now.state.day.visit.reach.hand.pose is :lunging(_))
  player.press(keys)
  wait(edit player, 10)
  expect player.screen().contains("✓{title}")
}

test "C, N, Space and Enter fetch, wrap, twist and serve" {
  var player = Player.new(turn_of(:granny))
  expect player.screen().contains("♥Just a napkin")
  player.press("cn")
  wait_until(edit player, now => now.state.day.visit.is_held())
  player.press(" ")
  wait(edit player, 1)
  expect player.screen().contains("✓Just a napkin") and player.screen().contains("paddle 3")
  player.press("\r")
  wait_until(edit player, now => now.state.day.phase is :farewell(_))
  expect player.screen().contains("Tip jar ₺13") and player.screen().contains("hands 3")
}

test "Q quits at any size" {
  var player = Player.new(App.new(1), size: each((80, 24), (1, 1), (0, 0)))
  player.press(each("q", "Q"))
  expect player.session.has_quit()
}

test "a whole day of random keys can be played and drawn" (seed: u32) {
  set_time_limit(120s)
  var player = Player.new(turn_of(:granny)), rng = random.new(seed)
  keys = ["w", "s", "a", "d", "d", "f", " ", " ", "c", "n", "p", "\r", "\t"]
  while player.state.day.phase is not :closed(_) {
    player.press(keys[rng.below(keys.size)])
    wait(edit player.state, rng.below(40))
  }

  expect player.screen().contains("Q quit")
}

// ## The clock

test "by the clock, a customer takes as long to react as the screen says" {
  (customer, delay) = each(
    (Customer.granny, 800ms),
    (Customer.tourist, 680ms),
    (Customer.child, 560ms),
    (Customer.banker, 480ms),
    (Customer.critic, 400ms),
    (Customer.keeper, 320ms),
  )
  var player = Player.new(turn_of(customer))
  expect player.screen().contains("{customer.title}  reacts in {delay.ms()} ms")
  start = player.state.day.visit.paddle.tip
  player.press("w")
  _ = time_until(edit player, now => now.paddle.tip != start)
  moved = player.state.day.visit.paddle.tip
  expect time_until(edit player, now => now.reach.hand.target?.tip == moved) == delay
}

test "keys don't hurry the clock" {
  var player = Player.new(turn_of(:granny))
  for _ in 0..25 {
    player.press("wsx")
    wait(edit player, 1)
  }

  expect player.state.day.visit.mood.patience == Customer.granny.patience - 25
}

// ## The window

test "in a larger window, the game is drawn at its usual size, in the middle" {
  game = turn_of(:granny)
  var centered = Frame.new((120, 40))
  centered.put_frame(20, 8, Player.new(game).frame())
  expect Player.new(game, size: (120, 40)).frame().runs() == centered.runs()
}

test "the game waits while the window is too small" {
  var player = Player.new(turn_of(:granny))
  player.resize(each((79, 24), (80, 23)))
  expect player.screen().contains("at least 80 by 24")
  before = player.state.day.visit
  wait(edit player, 50)
  expect player.state.day.visit == before
  player.resize((120, 40))
  wait(edit player, 5)
  expect player.state.day.visit != before and player.screen().contains("Granny")
}

test "the game's keys do nothing while the window is too small" {
  var player = Player.new(turn_of(:granny))
  player.resize((79, 24))
  before = player.state.day.visit
  player.press(each("w", "f", " ", "c", "n", "p", "\r"))
  expect player.state.day.visit == before and player.state.screen is :playing
  player.resize((80, 24))
  player.press("f")
  expect player.state.day.visit.paddle.is_flipped
}
