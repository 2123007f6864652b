// Offering the scoop, as the player sees it.
import ./game_helpers { first_day, see_off, serve }
import ./player_helpers { Player }
import ./wait_helpers { play_until }

test "nudging an offer forward leaves it standing, whenever and however often" {
  (first, last) = each((0, 0), (12, 12), (13, 13), (0, 500))
  var player = Player.new(first_day(), "\r\r"), ticks = 0
  play_until(
    edit player,
    now => now.state.day.phase is not :teasing,
    (edit now) => {
      if first <= ticks <= last { now.press("\x1b[C") }
      ticks += 1
    },
  )

  expect player.screen().contains("Served! Tip ₺4")
}

test "a swing back still withdraws an offer" {
  var player = Player.new(first_day(), "\r\r\x1b[D")
  player.wait_to_see("Snatched! Half tip ₺2")
  expect see_off(edit player.state) == 2
}

test "a twist withdraws an offer, even with no cone to spare" {
  var player = Player.new(first_day(), "\r ")
  player.wait_to_see("paddle 1")
  player.press("\r ")
  player.wait_to_see("TWIST!")
  expect player.screen().contains("paddle 1")
  expect player.advice() == "Caught! Space twists free, and Enter gives in gracefully."
  player.wait_to_see("Snatched! Half tip ₺2")
  expect player.screen().contains("Too slow! It's mine!")
}

test "an offer gets its cues, and a dodge at NOW! is a False promise" {
  var player = Player.new(first_day(grannys_favorite: :false_promise), "\r\r")
  player.wait_to_see("ready")
  player.wait_to_see("NOW!")
  expect player.screen().contains("Hold still to serve, or dodge the lunge for a False promise.")
  player.press("w")
  player.wait_to_see("False promise! +28")
  player.press("\r")
  expect player.screen().contains("Hold still, and let them take it.")
}

test "an offer that's left standing gives both choices, and is served with no TWIST!" {
  var player = Player.new(first_day(grannys_favorite: :false_promise), "\r\r")
  play_until(
    edit player,
    now => now.state.day.phase is not :teasing,
    (edit now) => {
      screen = now.screen()
      expect screen.contains("Hold still to serve, or dodge") and not screen.contains("TWIST!")
    },
  )

  expect player.screen().contains("Served! Tip ₺4") and not player.screen().contains("TWIST!")
}
