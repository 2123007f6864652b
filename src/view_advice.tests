// The advice, as the player sees it.
import ./game_helpers { first_day }
import ./player_helpers { Player }
import ./wait_helpers { play_until, wait_until }

test "the advice passes over a Take-back while the paddle is full" {
  var player = Player.new(first_day(), "\r")
  _ = player.twist_free()
  expect player.advice().starts_with("Take-back")
  player.press("cc")
  player.wait_to_see("paddle 3")
  expect player.state.day.visit.cones.in_hand == 1
  play_until(
    edit player,
    now => now.state.day.visit.cones.in_hand == 0,
    (edit now) => { expect now.advice().starts_with("♥ Ding dong") },
  )
}

test "the advice passes over a favorite Empty cone once the day has just one cone" {
  var player = Player.new(first_day(grannys_favorite: :empty_cone), "\raa")
  for (in_stack, advice) in [(1, "♥ Empty cone"), (0, "Sky high")] {
    while player.state.day.visit.cones.on_ground.size < 19 - in_stack {
      before = player.state.day.visit.cones.on_paddle
      player.press(if before > 1 { " " } else { "c" })
      wait_until(edit player.state, now => now.day.visit.cones.on_paddle != before)
    }

    player.press("dd")
    screen = player.screen()
    expect screen.contains("stack {in_stack}█") and screen.contains("paddle 1")
    expect player.advice().starts_with(advice)
    player.press("aa")
  }
}

test "the advice passes over a Sky high from the top row" {
  var player = Player.new(first_day(), "\raw")
  expect player.dodge("a", lead: 10).contains("Ding dong! +28")
  player.press("d")
  expect player.advice().starts_with("Limbo")
  player.press("s")
  expect player.advice().starts_with("Sky high")
}
