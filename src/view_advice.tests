// The advice, as the player sees it.
import ./game_helpers { first_day }
import ./player_helpers { Player }
import ./wait_helpers { play_until, wait, wait_until }

test "the advice passes over a Take-back while the paddle is full" {
  var player = Player.new(first_day(), "\r")
  _ = player.twist_free()
  expect player.advice().starts_with("Take-back")
  player.press("cc")
  player.wait_to_see("paddle 3")
  expect player.state.day.visit.cones.in_hand is :cone(_)
  play_until(
    edit player,
    now => now.state.day.visit.cones.in_hand is :nothing,
    (edit now) => { expect now.advice().starts_with("♥ Ding dong") },
  )
}

test "the advice passes over a favorite Empty cone once the day has just one cone" {
  var player = Player.new(first_day(grannys_favorite: :empty_cone), "\raa")
  for (in_stack, advice) in [(1, "♥ Empty cone"), (0, "Sky high")] {
    player.waste_cones(down_to: in_stack)
    player.press("dd")
    screen = player.screen()
    expect screen.contains("stack {in_stack}█") and screen.contains("paddle 1")
    expect player.advice().starts_with(advice)
    player.press("aa")
  }
}

test "the advice passes over a Sky high from the top row" {
  var player = Player.new(first_day(), "\raw")
  expect player.dodge("a", lead: 10).contains("Ding dong! +28")
  player.press("d")
  expect player.advice().starts_with("Limbo")
  player.press("s")
  expect player.advice().starts_with("Sky high")
}

test "at full delight the advice is to serve, however little patience is left, until they're annoyed" {
  var player = Player.new(first_day(grannys_favorite: :sky_high), "\r")
  player.dodge_each("wsdaf", close_shaves: 5)
  expect player.twist_free().contains("Dunce cap! +8") and player.delight() == 100
  player.press("a")
  wait_until(edit player, now => now.state.day.visit.cones.in_hand is :nothing)
  expect player.advice() == "They couldn't be happier. Enter serves the scoop."

  for patience in [100, 99, 0] {
    wait_until(edit player.state, now => now.day.visit.mood.patience == patience)
    expect player.advice() == "They couldn't be happier. Enter serves the scoop."
  }

  wait(edit player, 1)
  expect player.advice() == "The tip is melting away. Enter serves the scoop!"
  expect player.delight() == 100
}
