// Picking an empty cone up again, as the player sees it.
import ./game_helpers { first_day, see_off, serve }
import ./geometry { Point }
import ./player_helpers { Player }
import ./wait_helpers { wait_until }

fn Player.let_paddle_stop(edit self) {
  wait_until(
    edit self,
    now => now.state.day.visit.paddle.tip == now.state.day.visit.paddle.station(),
  )
}

// Waits until the hand has let go of the empty cone, one way or the other, and returns the screen.
fn Player.let_cone_go(edit self) -> Text {
  wait_until(edit self, now => now.state.day.visit.cones.in_hand is :nothing)
  @screen()
}

test "a Dunce cap is taken back by a paddle that has been flipped upright, bare or not" {
  (keys, on_paddle, on_ground) = each((" f", 1, 1), ("f", 2, 0))
  var player = Player.new(first_day(), "\r{keys}")
  expect player.twist_free().contains("Dunce cap! +16")
  player.let_paddle_stop()
  player.press("fd")
  screen = player.let_cone_go()
  expect screen.contains("Take-back! +16") and player.delight() == 42
  expect screen.contains("paddle {on_paddle}") and screen.contains("ground {on_ground}")
  expect serve(edit player.state) == 16
}

test "a cone is taken back at its mouth, and not from below its point" {
  (keys, delight, on_ground) = each(("fssd", 26, 2), ("fd", 42, 1))
  var player = Player.new(first_day(), "\r w")
  expect player.twist_free().contains("Scoop thief! +16")
  player.let_paddle_stop()
  player.press(keys)
  screen = player.let_cone_go()
  expect screen.contains("Take-back! +16") == (delight == 42)
  expect player.delight() == delight and screen.contains("ground {on_ground}")
}

test "an offer picks up a Dunce cap, for no points" {
  var player = Player.new(first_day(), "\rdf")
  expect player.twist_free().contains("Dunce cap! +16")
  player.let_paddle_stop()
  player.press("\r")
  screen = player.let_cone_go()
  expect screen.contains("paddle 2") and screen.contains("ground 0")
  expect screen.contains("Dunce cap! +16") and not screen.contains("Take-back!")
  expect see_off(edit player.state) == 10 and player.state.day.receipts[0].ending is :served
  expect player.state.day.receipts[0].different_tricks == 1
}

test "a cone that's caught as it passes the middle row is drawn back along that row" {
  var player = Player.new(first_day(), "\r")
  player.wait_to_see("NOW!")
  player.press("w")
  expect player.dodge("ss", lead: 2).contains("TWIST!")
  expect player.twist_free().contains("Empty cone! +12")
  player.let_paddle_stop()
  expect player.state.day.visit.paddle.tip == Point { x: 37, y: 16 }
  player.press("d")
  expect player.let_cone_go().contains("Take-back! +16") and player.delight() == 38
}
