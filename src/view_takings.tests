// The takings at the end of a day, as the player sees them.
import ./app { App, game_with }
import ./customers { Customer }
import ./day { closed_day_with }
import ./game_helpers { first_day, sell_until, serve, turn_of }
import ./player_helpers { Player }
import ./wait_helpers { play_until, wait, wait_until }

// The last customer has begun to leave. The stall closes early if the seller wasted the cones.
fn last_farewell(closes_early: Bool) -> App {
  var game = turn_of(:granny)
  sell_until(
    edit game,
    _ => if closes_early { [:move(:fetch_cone), :move(:twist)] } else { [:proceed] },
    now => now.day.receipts.size == Customer.all.size or now.day.visit.ending == :out_of_cones,
  )

  expect (game.day.receipts.size < Customer.all.size) == closes_early
  game
}

fn closing_time(closes_early: Bool) -> App {
  var game = last_farewell(closes_early)
  wait_until(edit game, now => now.day.phase is :closed(_))
  game
}

// Presses the keys before each tick, and expects the takings to get their prompt after the last.
fn Player.expect_prompt_after(edit self, ticks: Int, keys: Str) {
  for _ in 0..ticks {
    @press(keys)
    screen = @screen()
    expect screen.contains("CLOSING TIME") and screen.contains("╰{"─".repeat(52)}╯")
    expect not screen.contains("another day")
    wait(edit self, 1)
  }

  expect @screen().contains("Enter for another day")
}

test "the day ends with its takings, and another can begin" {
  var player = Player.new(turn_of(:granny))
  sell_until(edit player.state, _ => [:proceed], now => now.day.phase is :closed(_))
  screen = player.screen()
  expect screen.contains("Kemal the banker    served        0 tricks   ₺12")
  expect screen.contains("CLOSING TIME") and screen.contains("₺47")
  wait(edit player, 50)
  player.press("\r")
  expect player.screen().contains("Tip jar ₺0") and player.screen().contains("stack 18")
}

test "the takings say how each visit ended, who missed out, and the best day before" {
  var player = Player.new(turn_of(:granny))
  sell_until(edit player.state, _ => [:proceed], now => now.day.is_over())
  player.press("\r")
  sell_until(
    edit player.state,
    visit => match visit.customer {
      :critic => [:proceed]
      :child => []
      :keeper => [:move(:swing(:back))]
      else => [:move(:fetch_cone), :move(:twist)]
    },
    now => now.day.phase is :closed(_),
  )

  screen = player.screen()
  expect screen.contains("Madame the critic   served        0 tricks    ₺8")
  expect screen.contains("Little Elif         snatched it   0 tricks    ₺1")
  expect screen.contains("Volkan, goalkeeper  stormed off   0 tricks    ₺0")
  expect screen.contains("Kemal the banker    got no cone    1 trick    ₺0")
  expect screen.contains("Granny Nermin       no cones were left")
  expect screen.contains("Todd the tourist    no cones were left")
  expect screen.contains("Tips                best before: ₺47          ₺9")
}

test "the takings list the turns in order, and then those who were left in line" {
  var player = Player.new(first_day())
  player.press("\t")
  expect player.screen().starts_with("1/6 Todd the tourist")
  player.press("\raa")
  sell_until(
    edit player.state,
    visit => [:move(if visit.cones.on_paddle > 1 { :twist } else { :fetch_cone })],
    now => now.day.visit.cones.in_stack == 0,
  )

  expect serve(edit player.state) == 6
  screen = player.screen()
  rows = screen.lines()
  expect rows[6].contains("Todd the tourist    served        0 tricks    ₺6")
  for i, customer in [Customer.granny, :child, :banker, :critic, :keeper] {
    expect rows[7 + i].contains("{customer.title.pad_end(20)}no cones were left")
  }
}

test "the takings rank the day by its tips" {
  (low, high, rank) = each(
    (0, 59, "You could be replaced by a freezer."),
    (60, 159, "A promising apprentice."),
    (160, 259, "People stop to watch."),
    (260, 349, "The talk of the bazaar."),
    (350, 410, "A legend of Kahramanmaraş!"),
  )
  tips = each(low, high)
  screen = Player.new(game_with(closed_day_with(tips))).screen()
  expect screen.lines()[13].contains("₺{tips} ") and screen.lines()[15].contains(rank)
}

test "the takings stay up for two seconds, and no Enter before then is remembered" {
  var player = Player.new(last_farewell(closes_early: each(false, true)))
  play_until(
    edit player,
    now => now.screen().contains("CLOSING TIME"),
    (edit now) => now.press("\r"),
  )
  player.expect_prompt_after(50, keys: "\r")
  wait(edit player.state, 5000)
  expect player.screen().contains("Enter for another day")
}

test "Enter starts another day as soon as the prompt shows" {
  var player = Player.new(closing_time(closes_early: each(false, true)))
  player.expect_prompt_after(50, keys: "wf cn\r")
  player.press("\r")
  expect player.screen().contains("1/6 Madame") and player.screen().contains("Surprise me.")
}

test "a pause doesn't count toward the takings' two seconds, and Enter only ends it" {
  var player = Player.new(closing_time(closes_early: each(false, true)))
  wait(edit player, 25)
  player.press("p")
  wait(edit player, 250)
  expect player.screen().contains("PAUSED")
  player.press("\r")
  player.expect_prompt_after(25, keys: "")
  player.press("p\r")
  expect player.screen().contains("Enter for another day")
}

test "time in a window that's too small doesn't count toward the takings' two seconds" {
  var player = Player.new(closing_time(closes_early: each(false, true)))
  wait(edit player, 25)
  player.resize((79, 24))
  expect player.screen().contains("at least 80 by 24")
  wait(edit player, 250)
  player.resize((80, 24))
  player.expect_prompt_after(25, keys: "\r")
}

test "Q quits as soon as the takings are up" {
  var player = Player.new(closing_time(closes_early: each(false, true)))
  player.press("q")
  expect player.session.has_quit()
}
