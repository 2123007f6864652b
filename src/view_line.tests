// The line of customers, as the player sees it: its order, Tab, and what each has watched.
import ./game_helpers {
  after_tickling_granny, first_day, perform, see_off, sell_until, serve, serve_with, turn_of,
}
import ./player_helpers { Player, meter }
import ./wait_helpers { wait, wait_until }

test "before each turn, the screen shows the line in order, with purses and favorites" {
  var player = Player.new(first_day(todds_favorite: :nose_tickler))
  for i, entry in [
    "1 Granny Nermin       ₺40 ♥Ding dong",
    "2 Todd the tourist    ₺60 ♥Nose tickler",
    "3 Little Elif         ₺30 ♥Ding dong",
    "4 Kemal the banker   ₺100 ♥Ding dong",
    "5 Madame the critic   ₺80 ♥Ding dong",
    "6 Volkan, goalkeeper ₺100 ♥Ding dong",
  ] {
    expect player.screen().lines()[2 + i].contains(entry)
  }

  _ = serve(edit player.state)
  player.press("\t")
  screen = player.screen()
  expect screen.lines()[2].contains("2 Little Elif         ₺30 ♥Ding dong")
  expect screen.lines()[3].contains("3 Todd the tourist    ₺60 ♥Nose tickler")
  expect screen.lines()[6].contains("6 Volkan") and not screen.contains("Granny")
}

test "during a turn, the screen shows who's next, with their purse and favorite" {
  var player = Player.new(first_day(todds_favorite: :nose_tickler))
  player.press("\r")
  screen = player.screen()
  expect screen.lines()[2].starts_with("Todd the tourist") and not screen.contains("Elif")
  expect screen.lines()[3].starts_with("♥Nose tickler")
  expect screen.lines()[4].starts_with("₺60   up next")

  _ = serve(edit player.state)
  player.press("\t\r")
  expect player.screen().lines()[2].starts_with("Todd the tourist")
  last = Player.new(turn_of(:keeper))
  expect not last.screen().contains("up next")
}

test "anyone can be first on a later day, and they've watched nothing" {
  var player = Player.new(turn_of(:granny)), firsts = Set<Int>()
  for _ in 0..40 {
    // Each day is full of Somersaults, for the next to forget.
    sell_until(
      edit player.state,
      visit => if not visit.mood.tricks.is_empty() {
        [:proceed]
      } else if visit.reach.hand.pose is :lunging(5) {
        [:move(:flip)]
      } else {
        []
      },
      now => now.day.is_over(),
    )

    expect player.state.day.receipts.map(receipt => Int(receipt.customer)).sorted()
      == [0, 1, 2, 3, 4, 5]
    player.press("\r")
    (screen, visit) = (player.screen(), player.state.day.visit)
    firsts.add(Int(visit.customer))
    expect visit.mood.delight == 10 and visit.mood.patience == visit.customer.patience
    expect visit.mood.watched.is_empty() and not screen.contains("~")
    expect screen.starts_with("1/6 {visit.customer.title}") and screen.contains("paddle 2")
    if visit.customer is :keeper { expect screen.contains("reacts in 320 ms") }
  }

  expect firsts.size == 6
}

test "Tab swaps who's at the stall, until someone insists and says why" {
  var player = Player.new(after_tickling_granny())
  todd = player.screen()
  expect todd.starts_with("2/6 Todd the tourist  reacts in 680 ms") and todd.contains("Tip now ₺8")
  player.press("\t")
  elif = player.screen()
  expect elif.starts_with("2/6 Little Elif  reacts in 560 ms") and elif.contains("Tip now ₺3")
  expect elif.contains("Mine! Mine! Mine!") and elif.contains("Delight {meter(2)}")
  player.press("\t")
  expect player.screen() == todd

  player.press("\t")
  _ = serve(edit player.state)
  insisting = player.screen()
  expect insisting.starts_with("3/6 Todd") and insisting.contains("I won't go back twice!")
  player.press("\t")
  expect player.screen() == insisting
}

test "Tab is mentioned just when it works" {
  var player = Player.new(first_day())
  swapped_turn = each(0..5)
  for turn in 0..6 {
    if turn == swapped_turn { player.press("\t") }
    expect player.screen().contains("Tab") == (turn != swapped_turn + 1 and turn != 5)
    player.press("p")
    expect not player.screen().contains("Tab")
    player.press("p\r\r")
    expect not player.screen().contains("Tab")
    wait_until(edit player.state, now => now.day.phase is :farewell(_))
    expect not player.screen().contains("Tab")
    _ = see_off(edit player.state)
  }

  expect not player.screen().contains("Tab")
}

test "Tab does nothing while the window is too small" {
  var player = Player.new(first_day())
  player.resize((79, 24))
  player.press("\t")
  expect player.state.day == first_day().day
}

test "greetings, pauses and a window that's too small cost the line no patience" {
  var player = Player.new(first_day())
  wait(edit player, 50)
  expect perform(edit player.state, :nose_tickler) == 20
  player.press("p")
  wait(edit player, 50)
  player.press("p")
  player.resize((79, 24))
  wait(edit player, 50)
  player.resize((80, 24))
  expect serve_with(edit player.state, patience: 750 - 259) == 8
  wait(edit player, 50)
  expect player.state.day.visit.mood.patience == 525
}

test "a watched trick is marked until it's ticked off, and its banner says why it's worth less" {
  var player = Player.new(after_tickling_granny())
  expect player.screen().contains("~Nose tickler") and player.screen().count("~") == 1
  _ = perform(edit player.state, :nose_tickler)
  screen = player.screen()
  expect screen.contains("Nose tickler! +5 (seen from the line)")
  expect screen.contains("✓Nose tickler") and not screen.contains("~")
  _ = perform(edit player.state, :nose_tickler)
  expect player.screen().contains("Nose tickler again -5") and not player.screen().contains("seen")
  _ = perform(edit player.state, :sky_high)
  expect player.screen().contains("Sky high! +8") and not player.screen().contains("seen")
}

test "a favorite that was watched keeps its heart" {
  var player = Player.new(first_day(todds_favorite: :nose_tickler))
  for _ in 0..2 { _ = perform(edit player.state, :nose_tickler) }
  _ = serve(edit player.state)
  expect player.screen().lines()[20].contains("♥Nose tickler") and not player.screen().contains("~")
  player.press("p")
  expect player.screen().contains("♥Nose tickler  +10")
  player.press("p")
  _ = perform(edit player.state, :nose_tickler)
  expect player.screen().contains("Nose tickler! +10 ♥ (seen from the line)")
}

test "the pause card explains ~, and gives each trick's worth to this customer" {
  var player = Player.new(after_tickling_granny())
  if each(false, true) { _ = perform(edit player.state, :sky_high) }
  player.press("p")
  screen = player.screen()
  expect screen.contains("~Nose tickler   +5") and screen.contains("Sky high       +8")
  expect screen.contains("♥Ding dong     +28") and screen.contains("~ was seen from the line")
}
