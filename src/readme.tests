// The walk through one customer in README.md. If either changes, so should the other.
import ./captions { Cue, cue }
import ./game_helpers { first_day }
import ./player_helpers { Player }
import ./app { App }
import ./tricks { Trick }
import ./wait_helpers { wait, wait_until }

fn Player.expect_to_see(self, texts: [Str]) {
  screen = @screen()
  for text in texts { expect screen.contains(text) }
}

fn Player.wait_for_cue(edit self, awaited: Cue, text: Str) {
  wait_until(edit @state, now => cue(now.day.visit) == awaited)
  @expect_to_see([text])
}

test "the game opens as README.md says" {
  var player = Player.new(App.new(each(0..5)))
  player.expect_to_see(["ALMOST YOUR ICE CREAM"])
  player.press("\r")
  player.expect_to_see(["1/6 Granny Nermin", "Be gentle, dear.", "♥"])
}

test "the first turn goes as README.md says, whatever her favorite, and however quick the player" {
  favorite = each(Trick.all)

  // The player takes this many ticks over each key. NOW! lasts for ten.
  (rhythm, lag): (u8, Int) = each((0, 0), (1, 7), (2, 8), (3, 9))
  var player = Player.new(first_day(grannys_favorite: favorite, rhythm: rhythm), "\r")
  player.wait_for_cue(:ready, "ready")
  player.wait_for_cue(:dodge, "NOW!")
  _ = player.dodge("w", lead: 10 - lag)
  player.expect_to_see(["Whoa, up there!", "Sky high!"])

  player.wait_for_cue(:twist, "TWIST!")
  wait(edit player.state, lag)
  _ = player.twist_free()
  player.expect_to_see(["Got it! ...It's empty?", "Empty cone!"])

  wait(edit player.state, lag)
  player.press("\r")
  player.expect_to_see(["Hold still to serve, or dodge the lunge for a False promise."])
  wait_until(edit player.state, now => now.day.phase is :farewell(_))
  (usual, after_close_shave) = match favorite {
    :sky_high => (15, 17)
    :empty_cone => (16, 19)
    else => (12, 14)
  }

  player.expect_to_see(["Served! Tip ₺{if lag >= 8 { after_close_shave } else { usual }}\n"])
  wait_until(edit player.state, now => now.day.phase is :greeting(_))
  player.expect_to_see(["2/6 Todd the tourist"])
}
