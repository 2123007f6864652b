// Close shaves, as the player sees them.
import ./game_helpers { first_day, see_off, serve }
import ./player_helpers { Player }
import ./wait_helpers { wait }

test "a dodge on either of the last two ticks pays six more, and the screen says why" {
  (lead, points, tip) = each((1, 16, 10), (2, 16, 10), (3, 10, 8))
  var player = Player.new(first_day(), "\r")
  screen = player.dodge("d", lead)
  expect screen.contains("Nose tickler! +{points}") and screen.contains("✓Nose tickler")
  expect screen.contains("Close shave!") == (lead < 3) and player.delight() == 10 + points
  expect serve(edit player.state) == tip and player.state.day.receipts[0].different_tricks == 1
}

test "a close shave is named for how far the cone had got" {
  (start, keys, lead, banner) = each(
    ("", "f", 1, "Somersault! +16"),
    ("wa", "a", 1, "Reel in! +14"),
    ("wa", "a", 3, "Ding dong! +28"),
  )
  var player = Player.new(first_day(), "\r{start}")
  screen = player.dodge(keys, lead)
  expect screen.contains(banner) and screen.contains("Close shave!") == (lead == 1)
}

test "a close shave's six points aren't doubled for a favorite, or halved for a watched trick" {
  var player = Player.new(first_day(grannys_favorite: :sky_high), "\r")
  expect player.dodge("w", lead: 1).contains("Sky high! +22 ♥") and player.delight() == 32
  expect serve(edit player.state) == 12
  expect player.delight() == 16 and player.screen().contains("~Sky high")
  player.press("p")
  expect player.screen().contains("~Sky high       +4")
  player.press("p\r")
  screen = player.dodge("w", lead: 1)
  expect screen.contains("Close shave!  Sky high! +10 (seen from the line)")
  expect player.delight() == 26 and serve(edit player.state) == 15
}

test "a close shave's banner gives just the points that there was room for" {
  var player = Player.new(first_day(), "\rwa")
  expect player.dodge("a", lead: 5).contains("Ding dong! +28")
  player.press("ddsf")
  expect player.twist_free().contains("Dunce cap! +16")
  player.press("d")
  wait(edit player, 1)
  expect player.screen().contains("Take-back! +16") and not player.screen().contains("Close shave!")
  expect player.dodge("d", lead: 5).contains("Nose tickler! +10")
  expect player.dodge("f", lead: 5).contains("Somersault! +10") and player.delight() == 90
  expect player.dodge("s", lead: 1).contains("Close shave!  Limbo! +10") and player.delight() == 100
}

test "a repeat can be a close shave, and still costs a point" {
  var player = Player.new(first_day(), "\r")
  _ = player.dodge("f", lead: 5)
  expect player.dodge("f", lead: 1).contains("Close shave!  Somersault again -1")
  expect player.delight() == 19
}

test "a catch is no close shave, however late the swing or the twist" {
  var swung = Player.new(first_day(), "\r"), twisted = Player.new(first_day(), "\r")
  _ = swung.dodge("", lead: 1)
  swung.press("d")
  wait(edit swung, 1)
  expect swung.state.day.visit.is_held()
  for screen in [swung.twist_free(), twisted.dodge(" ", lead: 1)] {
    expect screen.contains("Empty cone! +12") and not screen.contains("Close shave!")
  }
}

test "an offer at the last tick is no close shave" {
  var player = Player.new(first_day(), "\r")
  screen = player.dodge("\r", lead: 1)
  expect not player.state.day.visit.is_held() and player.state.day.phase is :teasing
  expect not screen.lines()[2].contains("!") and not screen.contains("Close shave!")
  expect see_off(edit player.state) == 4 and player.state.day.receipts[0].ending is :served
}

test "Close shave! stays up for just as long as its banner, and hides no words" {
  var player = Player.new(first_day(), "\r\r")
  _ = player.dodge("w", lead: 1)
  _ = serve(edit player.state)
  player.press("\r\r")
  _ = player.dodge("w", lead: 1)

  // Todd has about the longest banner, and the next in line's sign is up.
  for _ in 0..36 {
    rows = player.screen().lines().map(row => "{row}")
    expect rows[2].starts_with("Little Elif       ") and rows[4].contains("But you promised!")
    expect rows[2].contains(" Close shave!  False promise! +13 (seen from the line)")
    wait(edit player, 1)
  }

  expect not player.screen().contains("Close shave!") and not player.screen().contains("promise!")
}

test "the pause card explains close shaves, and its worths leave the six out" {
  var player = Player.new(first_day(), "\r")
  _ = player.dodge("d", lead: 1)
  player.press("p")
  screen = player.screen()
  expect screen.contains("│  A close shave, a dodge in the last 80 ms, adds up to 6 more.      │")
  expect screen.contains("✓Nose tickler  +10") and screen.contains("·Limbo          +8")
  expect screen.contains("Points are for this customer") and not screen.contains("Close shave!")
}
